// The stack limits how deep one call's trees can be. A build for the browser has the least room, so
// test/browser.sh runs these as JavaScript and as Wasm.
import treestream { Tree }
import ./watch { Watch }

const browser_levels = 1000

test "a page that's as deep as a browser has room for arrives" {
  var page: Tree<Text> = :leaf("r")
  for _ in 1..browser_levels { page = :node("r", [page]) }
  expect Watch.new([page]).is_complete()
}
