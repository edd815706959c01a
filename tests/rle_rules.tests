// Which of an RLE's lines gives its rule.

import hashlife { Rule, RuleError, Universe }

// This is HighLife's replicator. After 12 generations it has 24 cells, and in Life it has 32.
fn replicator(first_line: Str, header_end: Str = "") -> Text {
  "{first_line}\nx = 5, y = 5{header_end}\n2b3o$bo2bo$o3bo$o2bo$3o!\n"
}

fn check_run(text: Str, rule: Str, population: Int) {
  var universe = Universe.parse(text)
  universe.jump(12)
  expect universe.rule == Rule.parse(rule) and universe.population() == population
}

test "a #r line gives the rule if the header doesn't" {
  check_run(replicator(each("#r 23/36", "#r B36/S23", "#rb36s23")), "B36/S23", 24)
  expect Universe.parse(replicator("#r 23/03")) fails RuleError.births_in_empty_space
}

test "it's only a comment if the header does" {
  check_run(replicator(each("#r 23/36", "#r 23/03", "#r"), ", rule = B3/S23"), "B3/S23", 32)
}

test "no other comment gives the rule" {
  check_run(replicator(each("#R -22 -57", "#R B36/S23")), "B3/S23", 32)
}
