# Notes

## Rules that must always hold
1. I read back what I last wrote to an address, unless I've trimmed it since, however wrong the
   predictions were.
2. A write to an address on the drive is never refused for lack of room, after any mix of writes and
   trims.
3. A prediction depends only on the writes and trims that came before it, unless it's a life that I
   gave with the write.
4. A longer predicted life never selects a shorter-lived group.
5. When cleaning finds that a page has outlived its prediction, it moves the page to a longer-lived
   group, if there is one. This wins over a life that I gave, and a higher group number is enough to
   count as moving up.
6. Flash writes equal my writes plus the reported copies, exactly, after any mix of writes and trims.
7. What the drive keeps for predicting doesn't grow with the drive, or with the number of writes or
   trims.
8. Each time that the boundaries move, they leave no group unused while another mixes lives that the
   histogram tells apart. That needn't hold between moves.
9. What I trimmed is gone. Until I write that address again it reads as empty, and cleaning never
   copies the discarded page or brings back an older one.
10. A trim leaves the data at every address outside its run as it was.
11. A life that I give never changes any range's estimate.
12. If I give no lives, the call that takes one makes no difference to my answers, counts or speed.
13. Every page of a sequence is written with the same prediction, and no sequence is longer than a
    block.
14. Each life that a range learns brings its estimate nearer to that life on the estimates' scale,
    unless it's there already, and never takes it past.

## Other rules that a user would notice
- A page that's overwritten by the very next write has a life of 1. Copies don't count as time.
- A page can be copied by the same call that wrote it. It keeps its prediction, but if that call also
  moved the boundaries, its group may change.
- Reads, trims, cleaning and refused writes neither end a sequence nor change its prediction, even if
  they discard or copy its pages.
- Each page of a sequence teaches its own range, and counts toward the boundaries with the prediction
  that it took. It goes to the group that this selects when the page is written.
- A page has outlived its prediction once its age is greater than the prediction, and not equal.
- A life that's exactly on a boundary belongs to the longer-lived group.
- If there are more groups than buckets in use, the spare boundaries are all `lasting`. A group
  between two of them gets no pages, and its block stays open.
- A copied page that's still within its prediction keeps it, and goes to the group that the
  prediction selects today. If the boundaries have risen, that can be a lower-numbered group.
- Groups get similar shares of the writes, and not lives that are alike. So when predictions are
  widely spread, a light sensor loop can share a group with pages that live 40 times as long.
- The estimates' scale has 256 steps for each doubling of a life. A range's first life becomes its
  estimate, and each later one moves it an eighth of the way, rounded down but at least one step. So a
  steady life of up to 512 ends up predicted exactly, and a longer one may be rounded down by less
  than one part in 256, as 1,001 is to 1,000.
- Only an overwrite or a trim teaches a range, so its estimate doesn't rise while it's idle. A loop
  that stopped a million writes ago is still predicted its old life.
- "Very little memory" is an amount that doesn't grow with the drive: two bytes for each address
  range, three numbers for the latest sequence, and nothing for each page. A page's time of writing,
  prediction and group are in its spare area on the flash, and `predictor_bytes()` leaves them out.
  So a real device would pay one spare-area read for each page that's overwritten or discarded.
- A page that outlives its prediction moves when its block is next cleaned, and no sooner.
- The baseline is this same drive with one group: the same flash, capacity, trims and choice of
  blocks to clean. So the report shows the effect of grouping alone.
- The flash never fails: no power cuts, bad blocks or wear are simulated.
- A trim skips an address that holds no data, and returns how many pages it discarded. The counts
  keep the sum of those. Its time depends on its count, and not on the drive's size.
- A trim that fails changes nothing. It's refused for the first of these that applies: its first
  address isn't on the drive, whatever the count; its count is negative; or its run goes past the
  end, when the error names the first address past the end.
- A trim takes no time on the drive's clock, programs and erases nothing, and doesn't move the
  boundaries. Its pages are dead at once, as if the next write had replaced them, and cleaning
  chooses a block accordingly.
- Each discarded page teaches its own range once, in rising order of address, the life that it would
  have had if the next write had replaced it. A skipped address teaches nothing, and nor does the
  next write to a trimmed address.
- Once a page has been discarded, the report ends with a line such as "Trims discarded 1 page."
- A life that I give is from 1 to `lasting`. It's that one page's prediction, and counts toward the
  boundaries like any other. The page teaches its range how long it really lived, as any page does.
- A write with a life is refused for a bad address, then for a wrong size, and then for a life that's
  out of bounds, with "a page can't have a life of 0". A comparison gives it to both drives.
- A copy keeps the life that I gave, unless that would break rule 5. So a page that has outlived it
  keeps it only if it now selects a longer-lived group than the page is in, or the last group. Once
  cleaning has replaced my life, the page is an ordinary one.
