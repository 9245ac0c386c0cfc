import ./batch

test "a sample has the calls that were asked for, and depends only on its seed" (
  calls: u8,
  seed: Int,
) {
  file = build(calls, seed)
  expect batch.read(file).calls.size == calls
  expect file == build(calls, seed)
}

expect build(3, 1) != build(3, 2)
