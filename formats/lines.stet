// What reading RLE and reading macrocell have in common: lines, numbers and rules.

import ../limits { TooLarge }
import ../rule { Rule, RuleError }

// A text is neither sound RLE nor sound macrocell. Lines are counted from 1.
pub data MalformedText { line: Int }

MalformedText is Shown {
  fn text(self) -> Text { "the pattern's text is malformed at line {@line}" }
}

// A line that isn't blank, without the whitespace around it.
pub data Line { number: Int, bytes: [u8] }

const line_ends = ascii_set("\r\n")

// A text's lines, apart from blank ones. Each ends in LF, CRLF or CR.
pub type Lines { rest: [u8], passed: Size = 0, text_size: Size }
  // Each line has at least one byte, so counting them can't overflow.
  claim @passed + @rest.size <= @text_size

pub fn Lines.new(text: [u8]) -> Lines { Lines { rest: text, text_size: text.size } }

pub Lines is Iterator {
  fn next(edit self) -> Line? {
    while not @rest.is_empty() {
      end = @rest.find_in(line_ends) else @rest.size
      (bytes, rest) = (@rest[..end].trim(), @rest[end..])
      @rest = rest.strip_prefix("\r\n") else rest[min(1, rest.size)..]
      @passed += 1

      if not bytes.is_empty() { return Line { number: @passed, bytes } }
    }

    none
  }
}

pub fn Line.fault(self) -> MalformedText { MalformedText { line: @number } }

pub fn Line.is_comment(self) -> Bool { @bytes.starts_with("#") }

const digits = ascii_set("0123456789")
const rule_letters = ascii_set("BSbs")

// Returns what follows a tag such as #G, if the line starts with it. The space between them may be
// left out, as in #G7, but a longer word such as #Gen2 or #Généré is just a comment.
pub fn Line.after_tag(self, tag: Str) -> [u8]? {
  from self

  rest = try @bytes.strip_prefix(tag)
  if rest.first() is some('a'..='z' | 'A'..='Z' | 0x80..=0xff) { none } else { rest.trim() }
}

// The same, for a tag that gives a rule. A rule may start with a letter, so #RB3/S23 has one,
// though
// #Rev2 is still a comment.
pub fn Line.after_rule_tag(self, tag: Str) -> [u8]? {
  from self

  rest = try @bytes.strip_prefix(tag)
  if starts_as_rule(rest) { rest.trim() } else { @after_tag(tag) }
}

fn starts_as_rule(bytes: [u8]) -> Bool {
  bytes.get(bytes.skip(0, rule_letters)) is some('0'..='9' | '/')
}

// Reads a part of the line that should be a number with no sign.
pub fn Line.count(self, word: [u8], too_large: TooLarge) -> Int fails MalformedText | TooLarge {
  claim if succeeds { result >= 0 }

  if not is_digits(word) { fail @fault() }
  word.parse_digits(10) else fail too_large
}

// Reads a part of the line that should be a number, which may be negative.
pub fn Line.coordinate(self, word: [u8]) -> Int fails MalformedText | TooLarge {
  if not is_digits(word.strip_prefix("-") else word) { fail @fault() }
  word.to_int() else fail TooLarge.coordinate
}

fn is_digits(word: [u8]) -> Bool { not word.is_empty() and word.skip(0, digits) == word.size }

// Reads a rule as `Rule.parse` does, or in the older form 23/3, which has survival first.
pub fn rule_of(bytes: [u8]) -> Rule fails RuleError {
  text = bytes.trim().utf8() else fail RuleError.malformed
  if text.cut('/') is (survival, some(birth)) and survival.skip(0, digits) == survival.size {
    return Rule.parse("B{birth}/S{survival}")
  }

  Rule.parse(text)
}
