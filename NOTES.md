# Notes

## Open questions about the spec
- **How large a count can be held?** The spec doesn't say. Generations, populations and
  coordinates are all Ints, so the answer here is 2^63 - 1.
- **What if the pattern itself doesn't fit in the memory limit?** Discarding results can't help
  then. The call fails, and leaves the universe as it was.
- **May results be discarded before memory runs short?** The spec doesn't forbid it, and it changes
  no answer. To save memory, they are if the pattern isn't reusing them, unless the last jump was
  given a `max_work`.
- **Does the memory limit cover a call's scratch space?** The spec doesn't say, and here it doesn't.
  Even taking one block at a time, the longest jump needs up to 11 KiB of stacks, which is more than
  the smallest limit. That much counts as scratch space, though it's kept for the next jump.
- **Should a jump give up by itself when memory is far too short?** The spec doesn't say, and here
  it only does if it's given a `max_work`. Without one, a glider in 12 KiB or the gun in 200 KiB
  neither fails nor gets to generation 10^18 in a time that anyone would wait. A default limit on
  work would end that, but would also refuse long jumps that do finish.
- **Should a list of cells or a view be refused if it's too large for the machine?** The spec doesn't
  say, and here it isn't, so the program ends. `cells_in` of the gun's whole box at generation 10^12
  would need terabytes. Holding results to the memory limit would give those calls a new failure.

## What must always hold
1. A jump gives exactly the cells that single steps would give.
2. Discarding remembered results never changes an answer.
3. A rule that brings empty space to life is refused.
4. A count that's too large to hold is reported, and never wraps around.
5. Populations, bounding boxes and views tell the truth about the live cells.
6. A universe stays within its memory limit.
7. A call that fails changes no cell, and no generation passes.

## Other rules
- A rule's text may be in either case, may leave out the slash, may repeat a digit and may have
  whitespace around it. Other notations, such as `23/3`, `B2-a/S12` and `B3/S23:T9,9`, are refused.
- A cell that's given twice, or that's already alive, counts once.
- Cells that move beyond an Int's coordinates live on and are counted. They can't be listed or
  viewed, and while any is there, the bounding box is reported as too large.
- A limit below 3,968 bytes is refused as out of memory.
- A call runs out of memory if the store is full and over seven eighths of it is in use.
- A universe holds fewer than 2^32 blocks, so a limit above about 137 GB gains nothing.
- A jump that's given up for too much work keeps the futures that it finished, memory allowing.
