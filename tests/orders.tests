// Whatever order a random tree's holes are filled in, the receiver shows what the model does.
import ./generator { random_script }
import ./runner { Run, try_every_order, try_random_order }

test "every order of filling up to five holes shows what the model does" {
  for seed in 0..1000 {
    script = random_script(u32(seed), 5)
    try_every_order(Run.new(script))
  }
}

test "many fills in a random order, some sharing a message, show what the model does" (
  seed: u32,
  order: u32,
) {
  try_random_order(random_script(seed, 80), order)
}

test "a tree that's deeper than JSON can nest shows what the model does" (seed: u32, order: u32) {
  try_random_order(random_script(seed, 8, max_chain: 300), order)
}
