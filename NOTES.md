# Notes

## Open questions about the spec
- **How large a count can be held?** The spec doesn't say. Generations, populations and
  coordinates are all Ints, so the answer here is 2^63 - 1.
- **What if the pattern itself doesn't fit in the memory limit?** Discarding results can't help
  then. The call fails, and leaves the universe as it was.

## What must always hold
1. A jump gives exactly the cells that single steps would give.
2. Discarding remembered results never changes an answer.
3. A rule that brings empty space to life is refused.
4. A count that's too large to hold is reported, and never wraps around.
5. Populations, bounding boxes and views tell the truth about the live cells.
6. A universe stays within its memory limit.
7. A call that fails changes no cell, and no generation passes.
