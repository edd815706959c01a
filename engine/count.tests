test "a count is exact up to the largest Int, and too large from then on" {
  largest = Count.of(Int.max_value() - 1).plus(Count.of(1))
  expect largest.number() == Int.max_value()

  over = largest.plus(Count.of(1))
  expect over.number() is none
  expect over.plus(each(Count.of(0), largest, over)).number() is none
}
