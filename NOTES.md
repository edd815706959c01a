# Notes

## Open questions about the spec
None.

## What must always hold
1. A jump gives exactly the cells that single steps would give.
2. Discarding remembered results never changes an answer.
3. A rule that brings empty space to life is refused.
4. A count that's too large to hold is reported, and never wraps around.
5. Populations, bounding boxes and views tell the truth about the live cells.
6. A universe stays within its memory limit.
7. A call that fails changes no cell, and no generation passes.
8. A list, a view or a written text is whole and true, or it's refused. It's never cut short.
9. Asking for a list, a view or a text that's larger than its allowance doesn't end the program, and
   leaves the universe as it was.
10. A whole pattern's text reads back as the same rule, generation and cells, so a resumed run gives
    what an unbroken one would.
11. The same rule, generation and cells always give the same text, whatever the memory limit or
    history.
12. No text, however damaged, ends the program. It's read whole, or it's refused.
13. Setting the generation changes no cell.
14. The generation is the number that it was last set to, plus the jumps that have succeeded since.
15. A text gives the same pattern, or the same failure, whether its lines end in LF, CRLF or CR.
16. Opening a text takes time roughly in proportion to its length.
17. Short tries of a jump add up to the whole jump, within the memory limit.

## Other rules
- Generations, populations and coordinates are Ints, so the largest count is 2^63 - 1.
- If the pattern itself doesn't fit in the memory limit, the call fails and changes nothing.
- Results may be discarded before memory runs short. They are if the pattern isn't reusing them,
  unless the last jump was given a `max_work`.
- A call's scratch space is outside the memory limit. That includes up to 11 KiB of a jump's stacks,
  though they're kept for the next jump, and up to 4 KiB for the place of one that was given up.
- A jump gives up for too much work only if it's given a `max_work`, however short memory is.
- A rule's text may be in either case, may leave out the slash, may repeat a digit and may have
  whitespace around it. Other notations, such as `B2-a/S12` and `B3/S23:T9,9`, are refused. So is
  `23/3`, except in an RLE or macrocell text.
- A cell that's given twice, or that's already alive, counts once.
- Cells that move beyond an Int's coordinates live on and are counted. They can't be listed or
  viewed, and while any is there, the bounding box and the whole pattern's RLE are too large.
- A limit below 3,968 bytes is refused as out of memory.
- A call runs out of memory if the store is full and over seven eighths of it is in use.
- A universe holds fewer than 2^32 blocks, so a limit above about 137 GB gains nothing.
- A jump that's given up for too much work keeps the futures that it finished, memory allowing. One
  that runs out of memory doesn't keep its place, so its next try starts again.
- A `max_work` of zero or less allows no work, so only a jump that's remembered whole succeeds.
- The generation can't be lowered to less than the distance that a live cell has moved beyond an Int's
  coordinates. Such a number is `TooLarge.coordinate`, and nothing changes.
- In a text, a generation that doesn't fit in an Int is reported as `TooLarge.generation`, and any
  other such number as `TooLarge.coordinate`. That includes the width or height of RLE that's written.
- RLE is too large if it has a live cell beyond an Int's coordinates, whatever its generation, or if a
  size in its header doesn't fit in an Int.
- A text's faults are reported before it can run out of memory, apart from a macrocell's cell that's
  too far out. RLE that's too large is reported as that, whatever the allowance.
- Whitespace around a line is ignored, but a macrocell's `[M2]` has to be the text's first bytes.
  Comments may be in any encoding.
- `#CXRLE`, `#r`, `#R` and `#G` count on any line before the text's end, and if a value is given twice,
  the last one counts. An earlier one that's at fault is still refused. `#r` in macrocell is a comment.
- A negative generation or size, an unknown field after `#CXRLE`, and a count before `!` are malformed.
- RLE that ends too soon is at fault on its last line that isn't blank. Of a macrocell's unused blocks,
  the first is at fault.
- A macrocell that's read may have empty or repeated blocks, and a last block of any size.
