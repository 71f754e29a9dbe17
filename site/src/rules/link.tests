import ./samples { Seed }

test "a drawing reads back from its link, and from no shorter part of it" (seed: Seed) {
  text = link_text(seed.drawing())
  expect read_link(text) == seed.drawing()
  for size in 0..text.size { expect read_link(text.first_bytes(size)) is none }
}
