# Reviews
Each review says what was so at its commit. Bugs 1 to 4 have since been fixed, RLE's `#r` line is now
read, and the owner has settled that `set_generation` may refuse a number. The other gaps remain.

## 2027-01-07, at b0364dd
All of this was tried through a caller that isn't committed.
- **Against an independent Hashlife,** about 800 runs of adds, jumps, sets and reopenings, under fixed
  and random rules, with cells at and beyond the ends of an Int. Every population, box, list, view and
  text matched, and was given at its exact allowance and refused a byte below it.
- **Texts:** odd comments, line ends and rules, one text inside another, every cut of a saved run, and
  10 MB of awkward RLE.
- **Time and memory:** guns, puffers, fractals and soups up to 8192 wide, with different limits and
  `max_work`, and the process's peak memory as a limit is raised.

### Bugs, worst first
**1. A macrocell that has lost its LFs opens as an empty universe, with no failure.**
- Input: `Universe.parse("[M2]\r#R B36/S23\r#G 9\r$$...*$....*$..***$\r4 0 0 0 1\r")`, which has CR
  line ends. Spaces in their place do the same, as when a text is pasted into a one-line field.
- Right answer: five cells under B36/S23 at generation 9, or `MalformedText`. A text is "read whole, or
  it's refused" (NOTES.md, rule 12), and RLE with CR line ends is refused.
- What it did: it succeeded, with no cells, B3/S23 and generation 0. So did the gun's whole macrocell
  at generation 10^12, which has 166,666,666,713 cells. If only the first LF is lost, as in
  `"[M2] #R B36/S23\n$$...*$....*$..***$\n4 0 0 0 1\n"`, the cells open under the wrong rule, B3/S23.

**2. Trying a jump again after `TooMuchWork` can go on without finishing, where one try is quick.**
- Input: under B3/S23, call the same `jump(generations, max_work)` on one universe until it succeeds.
  The soups are `soup(width)` from bench/main.stet.

  | Pattern | Limit | Generations | One long try | `max_work` | Not finished after |
  |-|-|-|-|-|-|
  | Soup, 8192 wide | the default | 10^9 | 8 s | 1,000,000 | 200 tries, 96 s |
  | Soup, 2048 wide | 32 MiB | 10^9 | 0.5 s | 100,000 | 1,500 tries, 64 s |
  | Gosper's gun | 512 KiB | 10^18 | 19 ms | 10,000 | 20,000 tries, 168 s |

- Right answer: it finishes in a few tries. README.md says that "another try can carry on from there",
  and that "many short tries add up to a whole jump". NOTES.md adds "memory allowing", but the same
  limit is enough for one long try, and even for shorter ones: the gun finishes in one try of 30,000,
  in 25 tries of 1,000 or in 241 tries of 100.
- What it did: every try failed with `TooMuchWork`, so a caller can't tell that it's getting nowhere.
  A plain `jump` afterward gave the right population.

**3. Some comments make a sound macrocell unreadable.**
- Input: `"[M2]\n#Généré par x\n$$...*$....*$..***$\n4 0 0 0 1\n"`, or the same with the comment
  `#Règle de Conway`, `#Gosper/Wainwright` or `#Rev2 of the gun`.
- Right answer: the glider, as with `#Generated by x`. NOTES.md says that a tag that only begins a
  longer word is a comment, and that comments may be in any encoding.
- What it did: `MalformedText` at line 2 for those that start with `#G`, and `RuleError.malformed` for
  those that start with `#R`.

### Known gaps, for the owner to decide
- **A macrocell that's cut short may open as another pattern.** The gun's at generation 10^12 has 15,443
  bytes, and 100 of its cuts open wrongly. Its first 14,534 bytes give 91,625,969,013 cells. Its first
  15,429, which lack only the last line, give the right population and generation, but every cell is
  moved by 2^37 in x and y. A comment that gave the number of blocks would let the package catch this
  in its own texts, but would change what's written.
- **Printing a view is outside its allowance.** A 20,000 by 20,000 view of one glider is given in an
  allowance of 2 MiB, and prints as 400 MB. The largest view would print as 2^48 bytes.
- **A limit that's too tight makes a jump run on, and not fail.** In 200 KiB, the gun's jump of 10^18
  isn't done in a million futures, ten times what it needs in 300 KiB. Only `max_work` stops it.
- **`set_generation` can refuse a number,** which is NOTES.md's open question. A glider that has flown
  100 cells past the largest Int can be set to 100, but not to 99 or 0. Nothing is lost.

## 2027-01-07, a second review, at 4bc170f
The code hasn't changed since the review above, so its bugs are still open. This one looked elsewhere,
through a caller that took the package by `stet add` and isn't committed.
- **Tight limits:** about 79,000 runs of adds, jumps, raises and reopenings, starting from limits of
  3,968 bytes to 8 MB. None panicked, and each ended with the macrocell that the calls which succeeded
  give in 1 GiB.
- **Known answers:** about 200 soups under B1357/S1357, which makes eight copies of a pattern in 2^k
  generations, for k up to 61, with a save and a `set_generation` on the way. Every population and box
  was right.
- **Changing one argument:** about 2,000 runs under fixed and random rules, with and without `max_work`,
  gave the same populations in much the same times. Lists, views and RLE of areas of about 4,000
  far-future patterns each came or were refused in under a second.
- **Several callers:** eight tasks that jumped copies of one universe at once, a jump past its task's
  deadline, and one after another was stopped by a CPU limit, all gave a lone caller's text. Wasm gave
  the native answers for the longest jump, with limits up to the largest Int.
- **Texts:** other programs' `#` lines, a byte order mark, and texts built to be slow.

### Bugs
**4. A valid text can be built to take minutes to read, where one of its length takes 0.2 s.**
- Input: `Universe.parse` of RLE with two rows of cells, in the default limit. After the header
  `x = 0, y = 0`, it has n copies of `bboobbooobbboboboobboobbbobobbbb`, then `4$`, then each number
  from 0 to n - 1 as 32 symbols, lowest bit first with `o` for a 1, and then `!`.

  | n | Length | With `4$` | With `5$` in its place |
  |-|-|-|-|
  | 25,000 | 1.6 MB | 2.2 s | 22 ms |
  | 50,000 | 3.2 MB | 8.7 s | 37 ms |
  | 100,000 | 6.4 MB | 33 s | 89 ms |
  | 200,000 | 12.8 MB | 204 s | 168 ms |

- Right answer: about the time that it takes with `5$`. README.md says that reading "takes time and
  scratch space for the text's length", and that limiting the length is how to be safe with a text
  that isn't yours. `parse` has no `max_work`.
- What it did: it gave the right population, but twice the length took four times as long or more. The
  same cells as macrocell are slow too: 1.4 s against 9 ms, for n = 25,000. It takes a text that's made
  on purpose, so it matters to a program that opens strangers' patterns.

### Known gaps, for the owner to decide
- **A nearly full universe's text may not open in the limit that it was saved from.** In 16 MiB, add
  random 1024 by 1024 soups, the nth at (1024n, 1024n). The 97th `add` was `OutOfMemory`, and the very
  same call then succeeded, with the limit unchanged. That universe's macrocell and its RLE were both
  `OutOfMemory` in 16 MiB, and the macrocell opened in 18 MiB. So nothing is lost, and NOTES.md's rule
  about seven eighths allows it, but a program with one fixed limit can save a run that it can't resume.
- **RLE that gives its rule on a `#` line runs as B3/S23, with no warning.** Older files use `#r`, as in
  `"#r 23/36\nx = 5, y = 5\n2b3o$bo2bo$o3bo$o2bo$3o!\n"`, which is HighLife's replicator. After 12
  generations it has 32 cells, and with that rule in its header it has 24. `#R B36/S23` is ignored too,
  as is an older file's position, `#R -22 -57`. README.md does say that these lines are comments.
- **RLE that starts with a UTF-8 byte order mark is malformed at line 1,** even if that line is a
  comment. Some editors add one, and their users can't see it.
