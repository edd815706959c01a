test "lines end in LF, CRLF or CR, and blank ones are counted but not given" {
  lines =
    Lines("a\r\n\r\n \t\n b \nc\rd\n\r\r\ne").map(line => "{line.number}:{line.bytes.utf8_lossy()}")
  expect lines == ["1:a", "4:b", "5:c", "6:d", "9:e"]
}

fn line_of(text: Str) -> Line { Line { number: 7, bytes: text.bytes } }

test "a tag needs no space after it, but isn't the start of a word" {
  expect line_of(each("#G 12", "#G12", "#G\t 12")).after_tag("#G") == "12".bytes
  expect line_of("#RB3/S23").after_rule_tag("#R") == "B3/S23".bytes
  expect line_of("#RB/S").after_rule_tag("#R") == "B/S".bytes
}

test "other comments have no tag" {
  expect line_of(each("#Generated in 2020", "#Go", "#Gun: 30", "#C #G 1")).after_tag("#G") is none
}

test "a count is digits, and has to fit in an Int" {
  line = line_of("")
  expect line.count("0009223372036854775807", :generation) == Int.max_value()
  expect line.count("9223372036854775808", :generation) fails TooLarge.generation
}

test "anything else in a count's place is its line's fault" {
  word = each("", "-1", "+1", "1 2", "1e3", "99999999999999999999x")
  expect line_of("").count(word, :generation) fails MalformedText { line: 7 }
}

test "a text's rule may have survival first" {
  (text, rule) = each(
    ("23/3", "B3/S23"),
    (" 23/36 ", "B36/S23"),
    ("/2", "B2/S"),
    ("012/", "B/S012"),
    ("b36s23", "B36/S23"),
    ("B3/S23", "B3/S23"),
  )
  expect "{rule_of(text)}" == rule
}

test "it's refused for the same reasons as any other" {
  expect rule_of("23/03") fails :births_in_empty_space
  expect rule_of("239/3") fails :impossible_count
  expect rule_of([0xff]) fails :malformed

  text = each("", "23", "23/3/4", "23/3/", "23/B3", "23/3S", "23 / 3", "B3/S23:T9,9", "LifeHistory")
  expect rule_of(text) fails :malformed
}
