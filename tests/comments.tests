// Comments that start as a tag does.

import hashlife { MalformedText, Rule, RuleError, Universe }
import ./samples { everywhere, glider, glider_blocks, moved }

fn glider_after(line: Str) -> Universe { Universe.parse("[M2]\n{line}\n{glider_blocks}") }

test "a macrocell's comment may start with G or R, in any language" {
  universe = glider_after(
    each(
      "#Generated by x",
      "#Généré par x",
      "#Gosper/Wainwright",
      "#Gen2",
      "#Règle de Conway",
      "#Rev2 of the gun",
    )
  )
  expect universe.rule == Rule.life() and universe.generation == 0
  expect universe.cells_in(everywhere) == moved(hashlife.cells_of(glider), 2, 2)
}

test "a generation or a rule needs no space before it" {
  expect glider_after("#G2").generation == 2
  expect glider_after(each("#RB36/S23", "#R23/36")).rule == Rule.parse("B36/S23")
  expect glider_after("#G-1") fails MalformedText { line: 2 }
  expect glider_after("#RB0/S23") fails RuleError.births_in_empty_space
  expect glider_after(each("#RB2-a/S12", "#RS23/B36")) fails RuleError.malformed
}
