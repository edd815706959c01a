// How a text gives its rule, its generation and its corner, in either format: how a rule is
// written, which line it's taken from, and which # lines are tags and not comments.

import hashlife { Cell, MalformedText, Rule, RuleError, Universe }
import ./samples { everywhere, glider, glider_blocks, moved, outcome_of }

const bare_header = "x = 0, y = 0\n"

// Opens a text that has this rule in each of the three places where one can be given.
fn rule_from(name: [u8]) -> Rule {
  (before, after) =
    each(("x = 0, y = 0, rule = ", "\n!"), ("#r ", "\n{bare_header}!"), ("[M2]\n#R ", "\n"))
  Universe.parse(concat([before, name, after])).rule
}

test "a text's rule may have survival first" {
  (name, rule) = each(
    ("23/3", "B3/S23"),
    ("23/36", "B36/S23"),
    (" 23/36 ", "B36/S23"),
    ("/2", "B2/S"),
    ("012/", "B/S012"),
    ("b36s23", "B36/S23"),
    ("B3/S23", "B3/S23"),
  )
  expect "{rule_from(name)}" == rule
}

test "it's refused if it brings empty space to life" {
  expect rule_from("23/03") fails RuleError.births_in_empty_space
}

test "or if it counts more neighbors than a cell has" {
  expect rule_from("239/3") fails RuleError.impossible_count
}

test "other notations are malformed" {
  name = each("", "23", "23/3/4", "23/3/", "23/B3", "23/3S", "23 / 3", "B3/S23:T9,9", "LifeHistory")
  expect rule_from(name) fails RuleError.malformed
}

test "so is a rule that isn't UTF-8" { expect rule_from([0xff]) fails RuleError.malformed }

// This is HighLife's replicator. After 12 generations it has 24 cells, and in Life it has 32.
fn replicator(first_line: Str, header_end: Str = "") -> Text {
  "{first_line}\nx = 5, y = 5{header_end}\n2b3o$bo2bo$o3bo$o2bo$3o!\n"
}

fn check_run(text: Str, rule: Str, population: Int) {
  var universe = Universe.parse(text)
  universe.jump(12)
  expect universe.rule == Rule.parse(rule) and universe.population() == population
}

test "a #r line gives the rule if the header doesn't" {
  check_run(replicator(each("#r 23/36", "#r B36/S23", "#rb36s23")), "B36/S23", 24)
  expect Universe.parse(replicator("#r 23/03")) fails RuleError.births_in_empty_space
}

test "it's only a comment if the header does" {
  check_run(replicator(each("#r 23/36", "#r 23/03", "#r"), ", rule = B3/S23"), "B3/S23", 32)
}

test "no other comment gives the rule" {
  check_run(replicator(each("#R -22 -57", "#R B36/S23", "#rev2", "#CXRLEé")), "B3/S23", 32)
}

// What may follow a rule's tag: rules, things that are refused as rules, and the rest of a word.
const endings: List<Text> = [
  " 23/36",
  "B2/S",
  "\tb1357s02468 ",
  "/3",
  " 23/03",
  " B39/S",
  " B3/S23:T9,9",
  "",
  "emark",
]

// A line may come before the header, before the cells, before the ! or after it.
type Position = Int where 0 <= it <= 3

// Returns RLE for one cell, with these #r lines.
fn rle_with(lines: [(Position, u8)], header: Str) -> Text {
  var text = ""
  for position, own in [header, "o", "!", ""] {
    for (_, choice) in lines.filter(line => line.0 == position) {
      text.add("#r{endings[choice % endings.size]}\n")
    }

    text.add("{own}\n")
  }

  text
}

test "#r lines before the end give the rule or the refusal that a macrocell's #R lines do" (
  lines: List<(Position, u8)>,
) {
  var macrocell = "[M2]\n*$\n4 0 0 0 1\n"
  for (position, choice) in lines.sorted_by(line => line.0) {
    if position < 3 { macrocell.add("#R{endings[choice % endings.size]}\n") }
  }

  expect outcome_of(rle_with(lines, "x = 1, y = 1")) == outcome_of(macrocell)
}

test "no #r lines change what RLE gives if its header has a rule" (lines: List<(Position, u8)>) {
  header = "x = 1, y = 1, rule = B34/S34"
  expect outcome_of(rle_with(lines, header)) == outcome_of(rle_with([], header))
}

test "RLE's corner and generation may each be left out, and may come on any line" {
  (text, x, y, generation) = each(
    ("{bare_header}o!", 0, 0, 0),
    ("#CXRLE\n{bare_header}o!", 0, 0, 0),
    ("#CXRLE Gen=5\n{bare_header}o!", 0, 0, 5),
    ("#CXRLE Pos=3,-4\n{bare_header}o!", 3, -4, 0),
    ("#CXRLE Gen=5  Pos=3,-4\n{bare_header}o!", 3, -4, 5),
    ("#CXRLE Pos=1,1 Gen=5\n#C Wow!\n{bare_header}o\n#CXRLE Pos=3,-4\n!", 3, -4, 5),
    ("#R 1 1\n#G 5\n#P 1 1\n{bare_header}o!\n#CXRLE Pos=3,-4 Gen=x", 0, 0, 0),
  )
  universe = Universe.parse(text)
  expect universe.generation == generation and universe.cells_in(everywhere) == [Cell { x, y }]
}

test "a macrocell's last rule and generation count, but earlier ones have to be sound" {
  text = "[M2]\n#G 5\n#R B2/S\n{glider_blocks}#G 9\n#R 23/36\n#r 23/03\n"
  universe = Universe.parse(text)
  expect universe.rule == Rule.parse("B36/S23") and universe.generation == 9
  expect universe.cells_in(everywhere) == moved(hashlife.cells_of(glider), 2, 2)
  expect Universe.parse(text.replace("#G 5", "#G -5")) fails MalformedText { line: 2 }
}

fn glider_after(line: Str) -> Universe { Universe.parse("[M2]\n{line}\n{glider_blocks}") }

test "a macrocell's comment may start with G or R, in any language" {
  universe = glider_after(
    each(
      "#Generated by x",
      "#Généré par x",
      "#Gosper/Wainwright",
      "#Gen2",
      "#Generated in 2020",
      "#Go",
      "#Gun: 30",
      "#C #G 1",
      "#Règle de Conway",
      "#Rev2 of the gun",
    )
  )
  expect universe.rule == Rule.life() and universe.generation == 0
  expect universe.cells_in(everywhere) == moved(hashlife.cells_of(glider), 2, 2)
}

test "a generation or a rule needs no space before it" {
  expect glider_after("#G2").generation == 2
  expect glider_after(each("#G 12", "#G12", "#G\t 12")).generation == 12
  expect glider_after("#RB3/S23").rule == Rule.life()
  expect glider_after("#RB/S").rule == Rule.new([], [])
  expect glider_after(each("#RB36/S23", "#R23/36")).rule == Rule.parse("B36/S23")
  expect glider_after("#G-1") fails MalformedText { line: 2 }
  expect glider_after("#RB0/S23") fails RuleError.births_in_empty_space
  expect glider_after(each("#RB2-a/S12", "#RS23/B36")) fails RuleError.malformed
}

// Each tag, and a sound text that it could be the second line of.
table Tag    | tag: Str | first_line: Str | rest: Str {
  generation | "#G"     | "[M2]"          | glider_blocks
  rule       | "#R"     | "[M2]"          | glider_blocks
  rle_rule   | "#r"     | "#C"            | "x = 1, y = 1\no!"
  position   | "#CXRLE" | "#C"            | "x = 1, y = 1\no!"
}

fn Tag.text_with(self, ending: [u8]) -> List<u8> {
  concat(["{@first_line}\n{@tag}", ending, "\n{@rest}"])
}

// Few enough that they often spell the start of a rule, and some that aren't ASCII.
const symbols: List<u8> = ['B', 'S', 'b', 's', 'e', 'Z', '3', '/', ' ', '-', '=', 0x80, 0xc3, 0xff]

test "a word that starts with a tag is a comment, unless it starts as a rule does" (
  tag: Tag,
  first: u8,
  others: List<u8>,
) {
  ending = ([first] + others).map(choice => symbols[choice % symbols.size])
  if "3/ -=".has(ending[0]) { return }

  is_rule = tag is :rule | :rle_rule
    and ending.first_where(symbol => not "BSbs".has(symbol)) is some('3' | '/')
  expected = if is_rule {
    outcome_of(tag.text_with(concat([" ", ending])))
  } else {
    outcome_of("{tag.first_line}\n{tag.rest}")
  }

  expect outcome_of(tag.text_with(ending)) == expected
}
