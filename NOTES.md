# Notes

## What must always hold
1. A jump gives exactly the cells that single steps would give.
2. Discarding remembered results never changes an answer.
3. A rule that brings empty space to life is refused.
4. A count that's too large to hold is reported, and never wraps around.
5. A population, a bounding box, a list, a view or a written text is whole and true, or it's refused.
6. A call that fails, even by asking for more than its allowance, doesn't end the program. It changes
   no cell, and no generation passes.
7. A universe stays within its memory limit, and short tries of a jump add up to the whole jump in it.
8. The generation is the number that it was last set to, plus the jumps that have succeeded since.
   Setting it changes no cell.
9. The same rule, generation and cells always give the same text, whatever the memory limit or history.
   A whole pattern's text reads back as them, so a resumed run gives what an unbroken one would.
10. Any text, however damaged, is read whole or refused, in time roughly in proportion to its length.
    The outcome is the same whether its lines end in LF, CRLF or CR.

## Other rules
These are the ones that neither SPEC.md nor README.md gives.

### Rules and cells
- A rule's text may be in either case, may leave out the slash, may repeat a digit and may have
  whitespace around it. Other notations, such as `B2-a/S12` and `B3/S23:T9,9`, are refused, and
  `Rule.parse` refuses `23/3` too.
- A cell that's given twice, or that's already alive, counts once.
- Cells that move beyond an Int's coordinates live on and are counted. They can't be listed or
  viewed, and while any is there, the bounding box is too large.
- A generation that doesn't fit in an Int is `TooLarge.generation`. Any other such number in a text
  that's read or written is `TooLarge.coordinate`, and so is a refusal by `set_generation`.

### Memory and work
- A limit below 3,968 bytes is refused as out of memory.
- A call runs out of memory if the store is full and over seven eighths of it is in use.
- A universe holds fewer than 2^32 blocks, so a limit above about 137 GB gains nothing.
- After a jump that has a `max_work`, nothing is discarded below the limit until a jump that has none.
- A jump that loses its place keeps the futures that it finished only as far as memory allows. One that
  runs out of memory always loses its place.
- A `max_work` of zero or less allows no work, so only a jump that's remembered whole succeeds.

### Texts
- Whitespace around a line is ignored, but a macrocell's `[M2]` has to be the text's first bytes.
  Comments may be in any encoding.
- `#CXRLE`, `#r`, `#R` and `#G` count on any line before the text's end, and if a value is given twice,
  the last one counts. An earlier one that's at fault is still refused.
- A negative generation or size, an unknown field after `#CXRLE`, and a count before `!` are malformed.
- A macrocell that's read may have empty or repeated blocks, and a last block of any size.
- Of an RLE's faults, one in a `#CXRLE` line is reported first, then one in the header, and then the
  earliest of the others. RLE that ends too soon is at fault on its last line that isn't blank. Of a
  macrocell's unused blocks, the first is at fault.
- A text's faults are reported before it can run out of memory, apart from a macrocell's cell that's
  too far out. RLE that's too large to write is reported as that, whatever the allowance.
