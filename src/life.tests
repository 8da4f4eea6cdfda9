expect level_of(1) == 0
expect level_of(1024) == 10 * 256
expect level_of(1536) == 10 * 256 + 128
expect life_at(level_of(lasting)) == lasting

test "a level loses less than one part in 256" (life: Life) {
  rounded = life_at(level_of(life))
  expect rounded <= life
  expect (life - rounded) * 256 < life
}

test "a higher level is never a shorter life" {
  for level in 0..lasting_level { expect life_at(level) <= life_at(level + 1) }
}
