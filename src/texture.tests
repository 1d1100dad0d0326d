import ./sketch { strip_of }

// A stitch of thread 0, with more of it at these places around it.
fn patch(places: [Int]) -> Patch {
  Patch { thread: 0, around: List.filled_by(8, i => if places.has(i) { 0 } else { none }) }
}

test "a straight line may be turned upright, but not slanted, bent or ended" {
  line = Texture(strip_of("a"))
  expect line.has(patch([2, 6])) and line.has(patch([0, 4]))
  expect not line.has(patch([1, 5])) and not line.has(patch([2, 4])) and not line.has(patch([2]))
}

test "a hook may be flipped" {
  hook = Texture(strip_of("..a. aa.."))
  expect hook.has(patch([1, 6])) and hook.has(patch([7, 2]))
}
