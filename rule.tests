test "Life is B3/S23, however it's spelled" {
  expect Rule.parse(each("B3/S23", "b3/s23", "B3S23", " B33/S32\n")) == Rule.life()
  expect Rule.new([3], [2, 3]) == Rule.life()
}

test "a rule may have no births, or no survivors" {
  text = each("B2/S", "B/S012345678", "B/S")
  expect "{Rule.parse(text)}" == text
}

test "a rule that brings empty space to life is refused" {
  expect Rule.parse(each("B0/S", "B30/S23", "B012345678/S8")) fails :births_in_empty_space
  expect Rule.new([3, 0], []) fails :births_in_empty_space
}

test "a count that no cell can have is refused" {
  expect Rule.parse(each("B9/S23", "B3/S239")) fails :impossible_count
  expect Rule.new([each(-1, 9, 16, 64)], []) fails :impossible_count
}

// Taking one of these for a nearby rule would run the wrong automaton, or the wrong plane.
test "other notations are refused" {
  text = each("", "B3", "S23", "23/3", "B3//S23", "B2-a/S12", "B2/S34H", "B3/S23:T9,9", "B2/S/3")
  expect Rule.parse(text) fails :malformed
}

test "a rule's text reads back as the same rule" (birth: u8, survival: u16) {
  rule = Rule { birth: u16(birth) << 1, survival: survival % 512 }
  expect Rule.parse("{rule}") == rule
}
