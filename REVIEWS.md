# Reviews

## 2027-01-08, at e640e22: no bug found

### What I tried
All of it ran in a separate program that added the package as README.md says.
- 1.8 million random writes, writes with lives and trims on 600 comparisons, against a plain model.
  Every error and trim count matched, and so did the data, tags, estimates, boundaries and counts at
  every hundredth call. The drives included the largest capacity allowed, one address, one page to a
  block and 1 to 12 groups. Lives included 1, `lasting`, both sides of a boundary and those out of
  bounds.
- The database of case 6 with lives that were exact, too short, swapped, all equal, or given for only
  some writes. The worst was all `lasting`, which copied 3.7% more than the single stream.
- A program that gives no lives, built before and after `write_with_life`. On three sizes of drive
  it had the same counts, and the same speed to within this machine's noise. The largest took 4% more
  memory.
- 86 million writes to 56 million addresses (24 s), 65,536 pages to a block, 5,000 groups, options
  that are too large, and the report of an empty drive.

### For the owner to decide
1. **Should cleaning ever replace a life that you gave?** This is the open question in NOTES.md: the
   request says that a copy keeps it, and SPEC.md says that an overdue page moves up. Take 6 blocks of
   4 pages, a capacity of 8, 2 groups and 4 ranges. Write 0 to 7 with a life of 5, and then 0, 1, 4,
   5, 0, 4, 0 and 4 in the ordinary way. Address 2 is copied at an age of 14, and its tag now says
   `lasting`, with no sign that you gave a life.
2. **Is a higher group number enough to count as moving up?** An overdue page keeps your life if the
   boundaries have shifted so that it selects a higher number, even among lives that are no longer.
   Run case 6 with a life of 1,000 for the first pass and 500 in place of 4,000. Address 2 is copied
   at an age of over 14,000. It goes from group 0, which had held lives below 1,024, to group 1, which
   now holds 512 to 1,023. That follows the request, and it cost little here: 4,464 copies in all.

### What's called proved
I made two slips in a scratch copy. Each left its function's claims proved, and failed a test.
README.md now lists both rules as only tested.
- `Drive.trim` set a range's estimate to the life that had been given for a discarded page.
- `Comparison.write` gave the drive every page as `lasting`, and so ignored its predictions.
