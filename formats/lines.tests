test "lines end in LF, CRLF or CR, and blank ones are counted but not given" {
  lines =
    Lines("a\r\n\r\n \t\n b \nc\rd\n\r\r\ne").map(line => "{line.number}:{line.bytes.utf8_lossy()}")
  expect lines == ["1:a", "4:b", "5:c", "6:d", "9:e"]
}

fn seventh_line() -> Line { Line { number: 7, bytes: "".bytes } }

test "a count is digits, and has to fit in an Int" {
  line = seventh_line()
  expect line.count("0009223372036854775807", :generation) == Int.max_value()
  expect line.count("9223372036854775808", :generation) fails TooLarge.generation
}

test "anything else in a count's place is its line's fault" {
  word = each("", "-1", "+1", "1 2", "1e3", "99999999999999999999x")
  expect seventh_line().count(word, :generation) fails MalformedText { line: 7 }
}
