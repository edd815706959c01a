# hashlife
This Stet package shows what a pattern of cells becomes after billions of generations, in Conway's Game
of Life or under any similar rule. You give it live cells on an unbounded plane, and it jumps ahead to
exactly the cells that single steps would give. You can then count them, view them or save them.

It uses the Hashlife method, which stores identical square blocks once and reuses their futures, within
a memory limit that you choose. So a regular pattern goes 10^18 generations in milliseconds. A chaotic
one gains little from that, and can take longer than you'd want to wait.

## Open a pattern, jump, look and save
Make a program, and add this package to it:
```sh
stet new gun tool empty
cd gun
stet add PATH_TO_THIS_FOLDER cells/hashlife
```
Put this in src/main.stet:
```stet
import cells/hashlife { Universe }
import io

// Gosper's glider gun, as RLE. To open a file instead, pass `io.read("gun.rle")` to `parse`.
const gun = """
  x = 36, y = 9, rule = B3/S23
  24bo$22bobo$12b2o6b2o12b2o$11bo3bo4b2o12b2o$2o8bo5bo3b2o$2o8bo3bob2o4b
  obo$10bo5bo7bo$11bo3bo$12b2o!
  """

fn main() {
  var universe = Universe.parse(gun)
  universe.jump(1_000_000_000_000)

  box = universe.bounding_box() else return
  Console.print("{universe.population()} cells, as far as ({box.right}, {box.bottom})")
  Console.print("{universe.view(box, 8, 8)}")

  io.save("gun.mc", universe.to_macrocell())
  saved = Universe.parse(io.read("gun.mc"))
  Console.print("gun.mc is at generation {saved.generation}")
}
```
Allow it to write gun.mc, and run it:
```sh
stet needs src/main.stet --fix
stet run
```
It prints the gun's stream of gliders, from so far away that each pixel is billions of cells wide:
```text
166666666713 cells, as far as (250000000017, 250000000004)
OO......
.OO.....
..OO....
...OO...
....OO..
.....OO.
......OO
.......O
gun.mc is at generation 1000000000000
```
`parse` opens both of the usual formats, RLE and macrocell. Save a long run as macrocell, which stays
short for a huge, regular pattern. If a pattern isn't yours, give `jump` a `max_work`, so that it fails
instead of running on. demo/main.stet has more examples. To run it, build it in this folder with
`stet build demo/main.stet -o tmp/demo`, and then run tmp/demo.

## What's proved, and what's only tested
Stet's prover has shown these for every pattern, rule and memory limit:
- **A jump that succeeds gives exactly the cells that single steps would,** however long it is, and
  however many tries it took.
- **Discarding remembered futures changes no cell.**
- **An `add` or a `jump` that fails changes no cell,** and no generation passes.
- **The generation is counted exactly.** A jump that would take it beyond an Int is refused, and setting
  it changes no cell.
- **No rule brings empty space to life.**

Those proofs are about the cells that a universe holds. These are only tested:
- **The right cells go in,** from a list, a drawing or a text, and a damaged text doesn't cause a panic.
- **The right answers come out,** as populations, boxes, lists, views and texts. So it's only tested
  that a saved run opens as it was.
- **A jump finishes,** and a universe stays within its memory limit.

To check all of that, run `stet prove --thorough` and then `stet test --thorough --scripts`. The
[last section](#the-proofs-and-tests-in-full) says just what they cover.

## Calls
| Call | What it does |
|-|-|
| `Rule.parse("B36/S23")`, `Rule.new([3, 6], [2, 3])`, `Rule.life()` | Makes a rule from the counts of a cell's eight neighbors that cause birth and survival. Birth at 0 is refused. |
| `cells_of(drawing)` | Reads a drawing, with `O`, `o`, `*` or `#` for a live cell, and a period or a space for a dead one. |
| `Universe.new(rule, cells, memory_limit)` | Starts at generation 0 from a list of `Cell { x, y }`, where y grows downward. The limit is in bytes, and defaults to 256 MiB. |
| `Universe.parse(text, memory_limit)` | Opens an RLE or macrocell text, with its rule and its generation. It takes text or bytes, and the limit is as for `new`. |
| `add(cells)` | Brings more cells to life, so a huge pattern can be given in pieces. |
| `jump(generations, max_work)` | Advances the pattern and `generation`. `max_work` is optional, and a jump that it stops can be tried again. |
| `set_generation(generation)` | Sets `generation` to a lower or higher number, which later jumps count on from and texts give. It changes no cell, and keeps the remembered futures. |
| `population()` | Counts the live cells, in constant time. |
| `bounding_box()` | Returns the smallest `Area { left, top, right, bottom }` that has them all, edges included, or none if none is alive. |
| `cells_in(area, allowance)` | Lists an area's live cells row by row. The allowance is in bytes, and defaults to 1 GiB. |
| `each_cell(area, visit)` | Visits an area's live cells in no particular order, however many there are. |
| `view(area, max_columns, max_rows, allowance)` | Returns a `View` at the closest zoom at which the area fits. It prints as a drawing, and has `population_at(column, row)` and `is_lit(column, row)`. Each pixel is 2^`zoom` cells wide and starts at a multiple of that, so the view's own `area` may be a little larger. The allowance is as for a list. |
| `to_macrocell(allowance)`, `to_rle(allowance)` | Writes the whole pattern, with its rule and its generation. Macrocell stays short for a huge, regular pattern, so use it to save a run. The allowance is as for a list. |
| `rle_in(area, allowance)` | Writes an area's live cells as RLE. |
| `memory_limit()`, `raise_memory_limit(bytes)` | Reads or raises the limit. |

## Failures
A call that fails changes no cell, and no generation passes, so you can carry on afterward.
- **`TooLarge`:** a generation, a population, a coordinate or a number in a text doesn't fit in an
  Int. Only the call that needs that number fails. A pattern with too many cells to count can still
  jump, and be viewed and saved. `set_generation` fails only if a live cell has moved further beyond
  an Int's coordinates than the new number, since that universe's macrocell couldn't be read back.
- **`OutOfMemory`:** the pattern and the part of the jump that's under way don't fit, even with
  every remembered future discarded. Raise the limit, or try a shorter jump.
- **`TooMuchWork`:** the jump would have to work out more than `max_work` futures of blocks. Try the
  same jump again, and it carries on from where it stopped.
- **`OverAllowance`:** a list of cells, a view or a text would take more than its `allowance`. Ask for
  less, or allow more. Raising the universe's memory limit doesn't help.
- **`MalformedText`:** a text can't be read. Its `line` is the one at fault, counted from 1. If it's
  the text's rule that's refused, the failure is a `RuleError`, as from `Rule.parse`.

## The two text formats
The rest of this page is for reference, and you don't need it to get started.

A whole pattern's text reads back as the same rule, generation and cells, and those always give the
same text. A text whose first line starts with `[M2]` is macrocell, and any other is RLE. Either may
have blank lines, and its lines may end in LF, CRLF or CR. Written lines end in LF. No rule means
B3/S23, and a text's rule may also be like `23/3`, with survival first. Here's one glider in each:
```text
#CXRLE Pos=-1,-1 Gen=7              [M2]
x = 3, y = 3, rule = B3/S23         #R B3/S23
bo$2bo$3o!                          #G 7
                                    $$$$$$$*$
                                    $.......*$
                                    .*$**$
                                    4 0 1 2 3
```
**In RLE,** `#CXRLE` gives the top left corner and the generation, and either may be left out for zero.
The header's spaces and rule are optional, and its size is ignored. If it has no rule, a `#r` line
gives one, as `#R` does in macrocell. Other `#` lines are comments, and `#R` always is. Then
`b` is dead, `o` is live and `$` ends a row, each after an optional positive count, and whitespace is
ignored. `!` is required, and what follows it is ignored. What's written has the cells' bounding box,
or zeros if there are none, and the longest runs, in lines of up to 70 characters. Whether it's read or
written, its live cells have to be at an Int's coordinates, and its header's size has to fit in an Int.

**In macrocell,** `#R` gives the rule and `#G` the generation, or else it's zero. Other `#` lines are
comments, and the rest are blocks, numbered from 1. An 8 by 8 block is rows of `.` and `*`, each ended
by `$`. A larger one is `K NW NE SW SE`, which is 2^K wide, and its quarters are earlier blocks or 0
for empty. The last block is the pattern, with (0, 0) at the top left of its southeast quarter. What's
written has each distinct nonempty block once, depth first, and ends with the smallest that holds
everything and has a K of at least 4. It keeps cells that have moved beyond an Int's coordinates, but
reading one that's further beyond them than the text's generation is `TooLarge`.

**A tag needs no space after it,** as in `#G7`. But in both formats, one that's followed directly by a
letter, or by a byte outside ASCII, makes a comment, as in `#Gen2` or `#Règle`. The exception is a rule's
tag that's followed by only Bs and Ss, in either case, and then a digit or a slash, as in `#RB36/S23`.
That's read or refused as a rule.

**Not every lost line end shows.** An `[M2]` line that holds a `#` or a `$` is malformed, which catches
a macrocell whose lines have been run together. But anything that's joined onto a later comment stays
part of that comment, so a rule, a generation or cells can be lost that way with no failure.

**Not every cut in a macrocell shows.** A block that nothing uses is malformed, which catches most texts
that were cut short. But the format has no end mark, so what's left may be a sound text of another
pattern: if the cut is before the first block, just after one that uses all those before it, or inside
the last number. Save with a call that replaces a file all at once, as `io.save` does.

**A text that starts with a byte order mark is malformed at line 1,** in either format. Some editors add
one without showing it, so remove the bytes EF BB BF from the front of such a text before you open it.

**A nearly full universe's text may need a slightly larger limit to open** than it was saved from. One
that filled 16 MiB was `OutOfMemory` in 16 MiB, and opened in 18 MiB. Nothing is lost, so leave some
room if your program has one fixed limit.

## Time and memory
A regular pattern is fast however far it goes: Gosper's glider gun takes under 10 ms and about 2 MiB
to go 10^18 generations. A chaotic one gains little from remembering, and a random 1024 by 1024 soup
takes about a tenth of a second for 10,000 generations. These times are for four cores with AVX-512.
A large jump uses any cores that are idle, and its answers don't depend on the processor.

With less memory than a pattern could use, a jump gets slower, at first gently and then **steeply**.
The gun's jump takes about 100 ms in 300 KiB and a second in 256 KiB, and in 200 KiB it's too slow to
wait for. A jump only gives up if it has a `max_work`, so pass one if the pattern isn't yours. A million
is roughly half a second's worth.

Memory is only taken as it's needed. While a pattern isn't reusing its old futures, they're discarded
well below the limit, so a 2048 by 2048 soup goes a billion generations in about 32 MiB. A jump that
has a `max_work` keeps all that the limit allows.

**Short tries add up.** A jump that's given up keeps its place, however short memory is. Each try of
the same number of generations then works out up to its own `max_work` of what's left. Together they do
just what one try with a large enough `max_work` would, with the same work and in the same memory. In
between, you can read, save or copy the universe, set its generation or raise its limit. An `add`, or a
jump of another length that isn't zero, loses the place and keeps only the remembered futures. Looking
futures up isn't counted as work, so even a short try can take a few milliseconds, or more if the
tables have to be rebuilt.

The limit covers the blocks, their futures, the tables that find them, and a jump's stacks, drafts of
tiles and fingerprints of what it has discarded. The allocator adds a few MB to a large limit. It
doesn't cover what a call returns, or its scratch space: up to 24 bytes a cell for `new` and `add`, a
list of the distinct blocks along an edge for a box, a list of cells or a view, and some tens of
kilobytes for `jump`, of which up to 11 KiB is kept for the next one, and 4 KiB more if it was given
up. That for texts is given below. A copy of a universe has a limit of its own.

`set_generation` takes constant time, unless it lowers the number while a cell is beyond an Int's
coordinates. Then it takes the time and the scratch space of a bounding box.

To time it, run `stet build bench/main.stet -o tmp/bench`, and then `tmp/bench 5` for the best of five
rounds. The first five runs are a researcher's, and the others check that tuning hurts nothing else.

### Lists and views
A list or a view is whole, or it's refused. It's refused exactly when it comes to more than its
allowance, counted like this:
- **A list** takes 16 bytes a cell.
- **A view** cuts the plane into patches, and stores those with a lit pixel. At zooms 0, 1, 2 and 3, a
  patch is 32 cells wide, and takes 256, 128, 64 or 32 bytes. Beyond those it's 8 pixels wide, and
  takes 16 bytes, and 8 more for each lit pixel. Patches start at multiples of their width.
- **A view's index** adds 4 bytes for each patch that the view overlaps, lit or dark. If there are over
  2^20 of those, and under a sixteenth are lit, it adds 16 bytes for each lit one instead. So even a
  dark view can take up to 4 MiB.

The refusal comes before anything is built, and for a regular pattern it takes about a millisecond.
Neither call uses more than about twice its allowance on the way, apart from its scratch space. An
allowance that's more than the machine can spare doesn't protect you.

**Printing a view takes a byte for each pixel, lit or dark,** and the allowance doesn't cover that.

`each_cell` has no allowance, builds no list, and stops when `visit` fails. It takes time for the cells
that it finds, however large the area is.

### Texts
A random 2048 by 2048 soup is written or read in about 30 ms, in either format. The slowest text that
was tried, whose cells are trillions apart, is read at about a megabyte a second.

**Reading** takes time and scratch space for the text's length, however many cells it describes. The
scratch space is outside the memory limit. It's under 10 bytes for each byte of a soup's text, and
about 30 for the worst texts that were tried, so limit the length of one that isn't yours. That holds
for a text that's made to be slow, too. A universe that's opened from a text hashes its blocks with keys
from that text's SHA-256, so its author can't choose blocks that collide. One from `new` has fixed keys,
and `add` changes none, so cells that are chosen to collide can still make those two calls slow.

**Writing** is refused exactly when the text has more bytes than its allowance. It takes time for the
text up to there, and not for long runs or gaps. So a refusal isn't instant: RLE takes from 6 seconds
to about a minute to reach the default of 1 GiB, and a smaller allowance is refused sooner. The text
takes at most twice the allowance on the way. Besides that, there's scratch space:
- **Both formats** list the distinct blocks along the pattern's edges, as a bounding box does.
- **Macrocell** takes up to about 100 bytes for each distinct block that it has written.
- **RLE** halves a band of rows until it's 32 high. It takes about 200 bytes for each distinct block
  that an area's edges run through, and as much for each across the band that it's halving. Up to 60
  other bands wait their turn, with 64 bytes for each distinct block across them. For patterns with
  millions of distinct blocks, all of that was measured at under 100 bytes a block.

## The proofs and tests in full
### What's proved
- **A jump that succeeds gives exactly the cells that single steps would,** all over the plane, for
  every pattern, rule, length and memory limit.
- **Discarding remembered futures changes no cell,** even in the middle of a jump, and every future
  that's kept is still right.
- **An `add` or a `jump` that fails changes no cell,** and no generation passes. If you try the jump
  again and it succeeds, its cells are still exact, whatever calls came in between.
- **Setting the generation changes no cell,** and keeps the memory limit, every remembered future and
  the place of a jump that was given up. It gives exactly the number that was asked for, or fails and
  leaves the old one. Raising the number never fails. Which lower numbers are refused is only tested.
- **The generation is the number that it started at or was last set to,** plus the jumps that have
  succeeded since. A universe from `new` starts at 0. A jump reports `TooLarge` exactly when the sum
  wouldn't fit in an Int.
- A universe from `new` has the rule that it was given, and no call changes a universe's rule.
- Raising the memory limit changes no cell.
- No `Rule` brings empty space to life. `Rule.new` accepts exactly the lists of counts from 0 to 8 that
  have no birth at 0, and makes the rule that they describe. `Rule.life()` is B3/S23.
- The first step of `Universe.parse`, which checks the text, never panics, whatever its bytes. That
  the rest of the call doesn't panic is only tested.
- A text that's written has no more bytes than its allowance.
- When two blocks' populations are added, the sum is exact or is marked as too large, and never wraps
  around. That `population()` is right is only tested.

The claims about a universe are in hashlife.stet, and those about texts are there and in formats/.
engine/block.stet defines a single step, and engine/soundness.stet says which cells a store's words
stand for. The lemmas are in engine/proofs/.

### Where the proofs stop
- They're about the cells that a universe holds, however it was made. Putting cells in, and reading
  them out as a population, a box, a list, a view or a text, are only tested. So is which texts `parse`
  refuses, and that it gives a text's own rule, generation and cells.
- They're about calls that return or fail. They don't show that a call ends, that it doesn't panic
  (apart from checking a text), or that `OutOfMemory`, `TooMuchWork` and `OverAllowance` are only
  reported when they have to be.
- They trust Stet to give a plain loop's results when it uses vectors or several cores.

### What's only tested
The tests check these things:
- That `new` and `add` bring just the given cells to life, and that an `add` that succeeds keeps those
  that were alive. That rules and drawings are read rightly.
- That lists of cells, populations, bounding boxes and views match the cells, out to the ends of an Int.
- That jumps succeed, and that what's then read out matches plain steppers, a plain Hashlife and known
  far futures. Generated rules are tried on soups 100 cells wide, and six fixed ones on soups 600 wide.
  Some of those jumps run out of work or memory again and again before they finish.
- That short tries finish wherever one long try does, with no more work, and that each stops at its
  own `max_work`. test/large_retries.stet tries large soups, one in nearly the least limit that it fits.
- That a text gives the same outcome with any of the three line ends, and which `#` lines are comments.
- That a list or a view is refused exactly when it's over its allowance, and how much time and memory
  it takes. test/largest_results.stet tries results on each side of 1 GiB. That a list's sort holds
  no more than one copy of it at a time was measured by hand.
- That both formats are written as plain writers would write them, are refused only when they're over
  their allowance, and read back as the same rule, generation and cells. That a damaged text is refused
  or gives a universe that works, and how much time and memory texts take. test/large_texts.stet tries
  the soup, and RLE on each side of 1 GiB. The scratch space of large texts was measured by hand.
- That a text can't be made slow to open. engine/hashing.tests plays a stranger who picks the blocks that
  collided in another text, and test/large_texts.stet times 6.4 MB of tiles that are nearly alike.
- That `set_generation` refuses just the numbers whose macrocell couldn't be read back, and that it's
  quick. test/large_generation.stet tries a million different tiles along an edge.
- That a universe stays within its limit. The tests measure what real jumps have allocated for the
  tables, the stacks and the drafts, and add the most that the fingerprints were measured to take.
- That the example above prints what's shown, which test/readme.sh checks.
- That answers don't depend on the processor. test/processors.sh compares large jumps with single
  steps on one, two, three and eight cores, with the machine's widest vectors, without AVX-512, with
  no vectors, and as Wasm if node is installed.

### What's checked at run time
A negative jump, generation or allowance, an area whose edges are out of order, a view's size outside
2 to 2^24, a pixel outside its view and a lowered memory limit are the caller's mistakes. They're
checked at run time, and panic. So does any index or sum inside the engine that isn't proved to be in
range and turns out not to be, so no count wraps around.
