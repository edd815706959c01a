# Notes

## Open questions about the spec
None.

## What must always hold
1. A jump gives exactly the cells that single steps would give.
2. Discarding remembered results never changes an answer.
3. A rule that brings empty space to life is refused.
4. A count that's too large to hold is reported, and never wraps around.
5. Populations, bounding boxes and views tell the truth about the live cells.
6. A universe stays within its memory limit.
7. A call that fails changes no cell, and no generation passes.
8. A list or a view is whole and true, or it's refused. It's never cut short.
9. Asking for a list or a view that's larger than its allowance doesn't end the program, and leaves
   the universe as it was.

## Other rules
- Generations, populations and coordinates are Ints, so the largest count is 2^63 - 1.
- If the pattern itself doesn't fit in the memory limit, the call fails and changes nothing.
- Results may be discarded before memory runs short. They are if the pattern isn't reusing them,
  unless the last jump was given a `max_work`.
- A call's scratch space is outside the memory limit. That includes up to 11 KiB of a jump's stacks,
  though they're kept for the next jump.
- A jump gives up for too much work only if it's given a `max_work`, however short memory is.
- A rule's text may be in either case, may leave out the slash, may repeat a digit and may have
  whitespace around it. Other notations, such as `23/3`, `B2-a/S12` and `B3/S23:T9,9`, are refused.
- A cell that's given twice, or that's already alive, counts once.
- Cells that move beyond an Int's coordinates live on and are counted. They can't be listed or
  viewed, and while any is there, the bounding box is reported as too large.
- A limit below 3,968 bytes is refused as out of memory.
- A call runs out of memory if the store is full and over seven eighths of it is in use.
- A universe holds fewer than 2^32 blocks, so a limit above about 137 GB gains nothing.
- A jump that's given up for too much work keeps the futures that it finished, memory allowing.
