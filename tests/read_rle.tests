import hashlife { Area, Cell, MalformedText, OutOfMemory, Rule, RuleError, TooLarge, Universe }
import ./samples { everywhere, first, glider, gun, last, moved, soup }

const header = "x = 0, y = 0\n"

fn cells_in(text: Str) -> List<Cell> { Universe.parse(text).cells_in(everywhere) }

test "RLE gives its rule, its generation and its cells" {
  text = "#N Glider\r\n#CXRLE Pos=-1,-1 Gen=7\r\nx=3,y=3,rule=23/3\r\nbo$2b\r\no$3o! The end\r\n"
  universe = Universe.parse(text)
  expect universe.rule == Rule.life() and universe.generation == 7
  expect universe.cells_in(everywhere) == moved(hashlife.cells_of(glider), -1, -1)
  expect universe.to_macrocell()
    == "[M2]\n#R B3/S23\n#G 7\n$$$$$$$*$\n$.......*$\n.*$**$\n4 0 1 2 3\n"
}

test "the gun is read from its four lines" {
  text = """
    #CXRLE Pos=0,0 Gen=0
    x = 36, y = 9, rule = B3/S23
    24bo$22bobo$12b2o6b2o12b2o$11bo3bo4b2o12b2o$2o8bo5bo3b2o$2o8bo3bob2o4b
    obo$10bo5bo7bo$11bo3bo$12b2o!
    """
  expect cells_in(text) == hashlife.cells_of(gun) and cells_in(text).size == 36
}

test "RLE with no live cells is an empty universe" {
  text = each("#CXRLE Pos=0,0 Gen=0\nx = 0, y = 0, rule = B3/S23\n!\n", "x=9,y=9\n9b8$b!")
  universe = Universe.parse(text)
  expect universe.rule == Rule.life() and universe.generation == 0 and universe.population() == 0
}

test "whitespace and comments are ignored, even within a count" {
  body = each("12bo!", "1 2\tb o !", "1\r\n\r\n2\nb\no\n!", "1\n#C 3o!\n2bo!", "012b1o$$!z")
  expect cells_in("\n{header}\n{body}") == [Cell { x: 12, y: 0 }]
}

test "a comment needn't be UTF-8" {
  expect Universe.parse(concat(["#O M", [0xfc], "ller\n{header}o!", [0xff]])).population() == 1
}

type Piece = dead(u8) | live(u8) | row(u8)
type Pieces = List<Piece> where it.size <= 60

test "any runs give the cells that a plain reader does" (corner: (Int, Int), pieces: Pieces) {
  var body = "", cells = List<Cell>(), x = i128(corner.0), y = i128(corner.1), fits = true
  for piece in pieces {
    match piece {
      :dead(more) => {
        body.add("{Int(more) + 1}b")
        x += Int(more) + 1
      }
      :live(more) => {
        body.add("{Int(more) + 1}o")
        for _ in 0..=more {
          if x <= last and y <= last {
            cells.push(Cell { x: Int(x), y: Int(y) })
          } else {
            fits = false
          }

          x += 1
        }
      }
      :row(more) => {
        body.add("{more % 40 + 1}$")
        (x, y) = (corner.0, y + more % 40 + 1)
      }
    }
  }

  text = "#CXRLE Pos={corner.0},{corner.1}\n{header}{body}!"
  if fits {
    expect cells_in(text) == cells
    expect Universe.parse(text).to_macrocell() == Universe.new(Rule.life(), cells).to_macrocell()
  } else {
    expect Universe.parse(text) fails TooLarge.coordinate
  }
}

test "a run of 10^18 cells is read at once, in little memory" {
  text = "x = 0, y = 0\n1000000000000000000o1000000000000000000$o!"
  expect Universe.parse(text, 16_000).population() == 10.pow(18) + 1

  var universe = Universe.parse(text)
  universe.jump(1)
  expect universe.population() == 3 * 10.pow(18) - 6
}

test "runs may reach both ends of an Int, and dead ones may go past them" {
  row = "{last}o{last}o2o"
  text = "#CXRLE Pos={first},{first}\n{header}{row}{last}b{last}${last}$${row}{last}$!"
  universe = Universe.parse(text)
  expect universe.bounding_box() == everywhere
  expect universe.cells_in(Area { ..everywhere, left: 5, right: 5 })
    == [Cell { x: 5, y: first }, Cell { x: 5, y: last }]
}

test "a number or a live cell that doesn't fit in an Int is too large" {
  expect Universe.parse("#CXRLE Gen=9223372036854775808\n{header}!") fails TooLarge.generation

  text = each(
    "x = 0, y = 0\n9223372036854775808o!",
    "{header}92233720368\n54775808b!",
    "x = 9223372036854775808, y = 0\n!",
    "#CXRLE Pos=0,-9223372036854775809\n{header}!",
    "#CXRLE Pos={last},0 Gen=9\n{header}2o!",
    "#CXRLE Pos=0,{last}\n{header}$o!",
    "{header}{last}b{last}b2bo!",
  )
  expect Universe.parse(text) fails TooLarge.coordinate
}

test "malformed RLE names the line at fault" {
  (text, line) = each(
    ("3o!", 1),
    ("x = 3, y = 1\n3o", 2),
    ("x = 3, y = 1\n2oz!", 2),
    ("x = 3, y = 1\n0o!", 2),
    ("", 1),
    ("#C\n\n#C\n", 3),
    ("x = 3, y = 1\r\n\r\n3o\r\n\r\n", 3),
    ("x = 3, y = 1\no\n00$\no!", 3),
    ("x = 3, y = 1\no3!", 2),
    ("x = 3, y = 1\n-3o!", 2),
    ("x = 3, y = 1\no #C\n!", 2),
    ("x = 3, y = 1\nx = 3, y = 1\no!", 2),
    ("x = 3\no!", 1),
    ("y = 3, x = 1\no!", 1),
    ("x = 3, y =\no!", 1),
    ("x = 3, y = 1 o!", 1),
    ("x = 3, y = 1, rul = B3/S23\no!", 1),
    ("#C\n#CXRLE Pos=1\n{header}o!", 2),
    ("#CXRLE Pos=1,2,3\n{header}o!", 1),
    ("#CXRLE Gen=-1\n{header}o!", 1),
    ("#CXRLE Gem=1\n{header}o!", 1),
    ("\n[M2]\n*$", 2),
  )
  expect Universe.parse(text) fails MalformedText { line }
}

test "of two faults, a #CXRLE line's comes first, then the header's, and then the earlier one" {
  (text, line) = each(
    ("x = 1, y = 1\nz\n#CXRLE Gen=x\no!", 3),
    ("x = 1\n#CXRLE Gen=x\no!", 2),
    ("#r 23/03\nx = 1\no!", 2),
    ("#r 23/03\n#C", 2),
    ("x = 1, y = 1\nz\n#r 23/03\no!", 2),
    ("x = 1, y = 1\nz!\n#CXRLE Gen=x", 2),
    ("x = 1, y = 1!\n#CXRLE Gen=x", 1),
  )
  expect Universe.parse(text) fails MalformedText { line }
}

test "so a #r line that's refused comes before later cells, and before a missing end" {
  text = each("#r 23/03\nx = 1, y = 1\nz!", "{header}3\n#r 23/03\n!", "{header}o\n#r 23/03")
  expect Universe.parse(text) fails RuleError.births_in_empty_space
}

// Each limit makes the store grow or renumber its blocks at a different point.
test "RLE is read whole within its limit, or is out of memory" {
  (cells, width) = (soup(3, 200), 200)
  var symbols =
    List.filled_by(width * (width + 1), n => u8(if n % (width + 1) < width { 'b' } else { '$' }))
  for cell in cells { symbols[cell.y * (width + 1) + cell.x] = 'o' }

  text = concat([header, symbols, "!"])
  for memory_limit in 10_000..14_000 by 250 {
    expect Universe.parse(text, memory_limit).cells_in(everywhere) == cells
  }

  memory_limit = each(100, 4000, 9000)
  expect Universe.new(Rule.life(), cells, memory_limit) fails OutOfMemory { memory_limit }
  expect Universe.parse(text, memory_limit) fails OutOfMemory { memory_limit }
}
