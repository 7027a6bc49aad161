expect holes_in<Text>([:leaf("title"), :node("list", [])]).is_empty()

test "holes are listed from left to right, whether or not they're covered" {
  page: List<Tree<Text>> = [
    :hole("title"),
    :node("main", [:boundary([Node { value: "wait" }], [:hole("post")]), :hole("links")]),
  ]

  expect holes_in(page) == ["title", "post", "links"]
}
