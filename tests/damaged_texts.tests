// No text ends the program. It's read whole, or it's refused.

import hashlife { Cell, MalformedText, OutOfMemory, RuleError, TooLarge, Universe }
import ./samples { everywhere, gun, last, life }

fn line_count(text: [u8]) -> Int { text.replace("\r\n", "\n").replace("\r", "\n").lines().size }

// Returns none if the text is refused.
fn opened(text: [u8]) -> Universe? {
  Universe.parse(text, 1 << 20) catch error {
    match error {
      MalformedText(fault) => expect 1 <= fault.line <= max(line_count(text), 1)
      RuleError(_) | TooLarge(_) | OutOfMemory(_) => {}
    }

    return none
  }
}

// Returns none if it's too large, or is over a small allowance.
fn rle_of(universe: Universe) -> Text? {
  universe.to_rle(2000) catch _ { return none }
}

// Whatever has been read is a universe like any other.
fn check_usable(take universe: Universe) {
  for _ in 0..2 {
    text = universe.to_macrocell()
    expect Universe.parse(text).to_macrocell() == text

    if rle_of(universe) is some(rle) { expect Universe.parse(rle).to_macrocell() == text }

    _ = universe.view(everywhere, 8, 8)
    universe.jump(1, max_work: 2000) catch _ { return }
  }
}

fn sample_texts() -> [Text; 4] {
  var universe = life(gun), far = Universe.new(samples.flood(), [Cell { x: last, y: -1 }])
  universe.jump(100)
  far.jump(3)
  [
    universe.to_rle(),
    universe.to_macrocell(),
    far.to_macrocell(),
    "#CXRLE Pos=-{last},{last - 9} Gen={last}\nx=1,y=1,rule=23/3\n{last}o3b{last}o9$o!",
  ]
}

const scraps: List<Text> = [
  "",
  "\n",
  "\r",
  " ",
  "0",
  "1",
  "9",
  "-",
  ",",
  "=",
  "/",
  "#",
  "!",
  "$",
  "*",
  ".",
  "b",
  "o",
  "é",
  "9223372036854775807",
  "\n#G 9223372036854775807\n",
  "\n66 0 0 0 0\n",
  "\n#CXRLE Pos=",
]

// Replaces up to two bytes with a scrap.
data Damage { at: u16, length: u8, scrap: u8 }

type Damages = List<Damage> where it.size <= 3

test "a damaged text is refused, or gives a universe that works" (sample: u8, damages: Damages) {
  var text = copy sample_texts()[sample % 4].bytes
  for damage in damages {
    at = damage.at % text.size
    scrap = copy scraps[damage.scrap % scraps.size].bytes
    text.replace_range(at, min(at + damage.length % 3, text.size), scrap)
  }

  if opened(text) is some(universe) { check_usable(universe) }
}

test "so are any scraps or bytes after a sound start" (start: u8, parts: List<u8>, is_raw: Bool) {
  var text = copy ["", "[M2]\n", "x=0,y=0\n", "[M2]\n*$\n4 "][start % 4].bytes
  for part in parts {
    if is_raw { text.push(part) } else { text.extend(scraps[part % scraps.size]) }
  }

  if opened(text) is some(universe) { check_usable(universe) }
}

type Levels = List<[u8; 4]> where it.size <= 66

test "so is a macrocell that has copies of a block at each level" (
  levels: Levels,
  generation: u64,
) {
  var text = "[M2]\n#G {generation >> 1}\n**$*.......$$$$$$.....***$\n"
  for n, quarters in levels {
    numbers = quarters.map(quarter => if quarter % 3 == 1 { " 0" } else { " {n + 1}" })
    text.add("{n + 4}{numbers.join("")}\n")
  }

  if opened(text) is some(universe) { check_usable(universe) }
}

test "RLE that's cut short anywhere before its end is refused" {
  text = sample_texts()[0]
  for size in 0..text.size - 1 { expect opened(text[..size]) is none }
}

// README.md says that not every cut shows.
test "a macrocell that's cut short is refused, unless what's left is a whole block or none" {
  text = sample_texts()[1]
  (lines, whole) = (text.lines(), Universe.parse(text).population())
  for count in 4..lines.size {
    cut = lines[..count].join("\n")
    used = Set.of(lines[3..count].flat_map(line => line.words().list()[1..].map(word => "{word}")))
    is_whole_block = List.filled_by(count - 4, n => "{n + 1}").all(number => used.has(number))
    expect (opened(cut) is not none) == is_whole_block
    if is_whole_block { expect Universe.parse(cut).population() <= whole }
  }
}

test "a text that starts with a byte order mark is malformed at line 1" {
  text = each("x = 1, y = 1\no!", "#C x\nx = 1, y = 1\no!", "[M2]\n{samples.glider_blocks}")
  expect Universe.parse(text) succeeds
  expect Universe.parse(concat([[0xef, 0xbb, 0xbf], text])) fails MalformedText { line: 1 }
}
