// Which of an RLE's lines gives its rule.

import hashlife { Rule, RuleError, Universe }
import ./samples { outcome_of }

// This is HighLife's replicator. After 12 generations it has 24 cells, and in Life it has 32.
fn replicator(first_line: Str, header_end: Str = "") -> Text {
  "{first_line}\nx = 5, y = 5{header_end}\n2b3o$bo2bo$o3bo$o2bo$3o!\n"
}

fn check_run(text: Str, rule: Str, population: Int) {
  var universe = Universe.parse(text)
  universe.jump(12)
  expect universe.rule == Rule.parse(rule) and universe.population() == population
}

test "a #r line gives the rule if the header doesn't" {
  check_run(replicator(each("#r 23/36", "#r B36/S23", "#rb36s23")), "B36/S23", 24)
  expect Universe.parse(replicator("#r 23/03")) fails RuleError.births_in_empty_space
}

test "it's only a comment if the header does" {
  check_run(replicator(each("#r 23/36", "#r 23/03", "#r"), ", rule = B3/S23"), "B3/S23", 32)
}

test "no other comment gives the rule" {
  check_run(replicator(each("#R -22 -57", "#R B36/S23", "#rev2", "#CXRLEé")), "B3/S23", 32)
}

// What may follow a rule's tag: rules, things that are refused as rules, and the rest of a word.
const endings: List<Text> = [
  " 23/36",
  "B2/S",
  "\tb1357s02468 ",
  "/3",
  " 23/03",
  " B39/S",
  " B3/S23:T9,9",
  "",
  "emark",
]

// A line may come before the header, before the cells, before the ! or after it.
type Position = Int where 0 <= it <= 3

// Returns RLE for one cell, with these #r lines.
fn rle_with(lines: [(Position, u8)], header: Str) -> Text {
  var text = ""
  for position, own in [header, "o", "!", ""] {
    for (_, choice) in lines.filter(line => line.0 == position) {
      text.add("#r{endings[choice % endings.size]}\n")
    }

    text.add("{own}\n")
  }

  text
}

test "#r lines before the end give the rule or the refusal that a macrocell's #R lines do" (
  lines: List<(Position, u8)>,
) {
  var macrocell = "[M2]\n*$\n4 0 0 0 1\n"
  for (position, choice) in lines.sorted_by(line => line.0) {
    if position < 3 { macrocell.add("#R{endings[choice % endings.size]}\n") }
  }

  expect outcome_of(rle_with(lines, "x = 1, y = 1")) == outcome_of(macrocell)
}

test "no #r lines change what RLE gives if its header has a rule" (lines: List<(Position, u8)>) {
  header = "x = 1, y = 1, rule = B34/S34"
  expect outcome_of(rle_with(lines, header)) == outcome_of(rle_with([], header))
}
