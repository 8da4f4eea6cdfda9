# Reviews

## 2027-01-08, at e640e22: no bug found

### What I tried
All of it ran in a separate program that added the package as README.md says.
- 1.8 million random writes, writes with lives and trims on 600 comparisons, against a plain model.
  Every error and trim count matched, and so did the data, tags, estimates, boundaries and counts at
  every hundredth call. The drives included the largest capacity allowed, one address, one page to a
  block and 1 to 12 groups. Lives included 1, `lasting`, both sides of a boundary and those out of
  bounds.
- The database of case 6 with lives that were exact, too short, swapped, all equal, or given for only
  some writes. The worst was all `lasting`, which copied 3.7% more than the single stream.
- A program that gives no lives, built before and after `write_with_life`. On three sizes of drive
  it had the same counts, and the same speed to within this machine's noise. The largest took 4% more
  memory.
- 86 million writes to 56 million addresses (24 s), 65,536 pages to a block, 5,000 groups, options
  that are too large, and the report of an empty drive.

### For the owner to decide
1. **Should cleaning ever replace a life that you gave?** This is the open question in NOTES.md: the
   request says that a copy keeps it, and SPEC.md says that an overdue page moves up. Take 6 blocks of
   4 pages, a capacity of 8, 2 groups and 4 ranges. Write 0 to 7 with a life of 5, and then 0, 1, 4,
   5, 0, 4, 0 and 4 in the ordinary way. Address 2 is copied at an age of 14, and its tag now says
   `lasting`, with no sign that you gave a life.
2. **Is a higher group number enough to count as moving up?** An overdue page keeps your life if the
   boundaries have shifted so that it selects a higher number, even among lives that are no longer.
   Run case 6 with a life of 1,000 for the first pass and 500 in place of 4,000. Address 2 is copied
   at an age of over 14,000. It goes from group 0, which had held lives below 1,024, to group 1, which
   now holds 512 to 1,023. That follows the request, and it cost little here: 4,464 copies in all.

### What's called proved
I made two slips in a scratch copy. Each left its function's claims proved, and failed a test.
README.md now lists both rules as only tested.
- `Drive.trim` set a range's estimate to the life that had been given for a discarded page.
- `Comparison.write` gave the drive every page as `lasting`, and so ignored its predictions.

## 2027-01-08, at 1191302: no bug found

### What I tried
I looked where the review above didn't, again from a program that added the package.
- The baseline's copies on 13 long runs, against a separate single-stream drive that searches every
  block. All matched exactly.
- 16 patterns on three drives, one at its largest capacity: rings, bursts, changing rates, rewritten
  headers, log tails and uploads. Grouping at worst added 3,082 copies to 312,320 writes. It still
  saved over 80% when records were written to ranges that had learned short lives.
- Clips of 16 to 1,000 pages, replaced whole, with trims and without. See question 1.
- NOTES.md's rule 8 on 100,000 skewed mixes of lives, just after the boundaries moved. It held each
  time, but see question 2.
- Writing a drive's own 4 KiB pages back to it, changing a copy of a comparison, printing errors and
  tags, and writing to `comparison.drive` behind its twin's back, which doesn't compile.
- README.md's example, the copies that it gives for the demo and the benchmark, and `stet release`.

### For the owner to decide
The first two use 4,096 blocks, a capacity of 229,376 and a page size of 0, as the benchmark does.
1. **Should pages that are written and replaced together stay together?** Write every address. Then
   71,680 times, write the 64 addresses from `64 * rng.below(3584)`, with `rng = random.new(1)`. The
   single stream makes no copies. The grouped drive makes 3,277,670, or 1,599,733 if each clip is
   trimmed first. Clips of 50 or 100 pages, which don't line up with blocks, cost over 20% more than
   the single stream without trims. The report shows this truly, and giving every page the same life
   brings the first case back to no copies. But README.md only warns of small or nearly full drives,
   and the worst row of its table is 11% more.
2. **Does rule 8 have to hold between moves of the boundaries?** It says that they never leave a group
   unused while another mixes lives. For each i from 0 to 4,999, write address 0 and then
   1,000 + (i mod 1,000). The last two pages have predictions of 2 and 2,000, and both are in group 0,
   while groups 1 to 4 are unused. They're only kept apart after 14,336 writes, since the boundaries
   move once for each sixteenth of the capacity. That wait is deliberate, and it cost no copies on
   three loads with bursts, so I don't count it as a bug. But neither NOTES.md nor README.md gives it.
3. **Should README.md say that the baseline isn't always the best single stream?** It chooses blocks
   as the grouped drive does, which NOTES.md requires. One that just cleans the emptiest block copied
   less on 14 of the 15 loads that I gave my model. On case 6 it makes 538,024 copies against 764,334,
   so the saving without lives would be 53% and not 67%.

### Smaller things
- An estimate can stop a little short of a steady life. After 500 lives of 100 and then 500 of 1,000,
  it's 986. After lives of 1 and then 500 of 2, it's still 1.
- If the flash is allowed but doesn't fit in memory, as with 1,024 blocks and a page size of 2^40,
  `Drive.new` ends the program and doesn't fail. README.md names this gap.
