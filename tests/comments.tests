// Comments that start as a tag does.

import hashlife { MalformedText, Rule, RuleError, Universe }
import ./samples { everywhere, glider, glider_blocks, moved, outcome_of }

fn glider_after(line: Str) -> Universe { Universe.parse("[M2]\n{line}\n{glider_blocks}") }

test "a macrocell's comment may start with G or R, in any language" {
  universe = glider_after(
    each(
      "#Generated by x",
      "#Généré par x",
      "#Gosper/Wainwright",
      "#Gen2",
      "#Règle de Conway",
      "#Rev2 of the gun",
    )
  )
  expect universe.rule == Rule.life() and universe.generation == 0
  expect universe.cells_in(everywhere) == moved(hashlife.cells_of(glider), 2, 2)
}

test "a generation or a rule needs no space before it" {
  expect glider_after("#G2").generation == 2
  expect glider_after(each("#RB36/S23", "#R23/36")).rule == Rule.parse("B36/S23")
  expect glider_after("#G-1") fails MalformedText { line: 2 }
  expect glider_after("#RB0/S23") fails RuleError.births_in_empty_space
  expect glider_after(each("#RB2-a/S12", "#RS23/B36")) fails RuleError.malformed
}

// Each tag, and a sound text that it could be the second line of.
table Tag    | tag: Str | first_line: Str | rest: Str {
  generation | "#G"     | "[M2]"          | glider_blocks
  rule       | "#R"     | "[M2]"          | glider_blocks
  rle_rule   | "#r"     | "#C"            | "x = 1, y = 1\no!"
  position   | "#CXRLE" | "#C"            | "x = 1, y = 1\no!"
}

fn Tag.text_with(self, ending: [u8]) -> List<u8> {
  concat(["{@first_line}\n{@tag}", ending, "\n{@rest}"])
}

// Few enough that they often spell the start of a rule, and some that aren't ASCII.
const symbols: List<u8> = ['B', 'S', 'b', 's', 'e', 'Z', '3', '/', ' ', '-', '=', 0x80, 0xc3, 0xff]

test "a word that starts with a tag is a comment, unless it starts as a rule does" (
  tag: Tag,
  first: u8,
  others: List<u8>,
) {
  ending = ([first] + others).map(choice => symbols[choice % symbols.size])
  if "3/ -=".has(ending[0]) { return }

  is_rule = tag is :rule | :rle_rule
    and ending.first_where(symbol => not "BSbs".has(symbol)) is some('3' | '/')
  expected = if is_rule {
    outcome_of(tag.text_with(concat([" ", ending])))
  } else {
    outcome_of("{tag.first_line}\n{tag.rest}")
  }

  expect outcome_of(tag.text_with(ending)) == expected
}
