# Notes

## Rules that must always hold
1. I read back what I last wrote to an address, however wrong the predictions were and whatever I
   trimmed elsewhere. If I've trimmed that address since, it reads as empty until I write it again,
   and cleaning never copies the discarded page or brings back an older one.
2. A write to an address on the drive is never refused for lack of room, after any mix of writes and
   trims.
3. A prediction depends only on the writes and trims that came before it, unless it's a life that I
   gave with the write. Such a life never changes any range's estimate.
4. A longer predicted life never selects a shorter-lived group.
5. When cleaning finds that a page has outlived its prediction, it moves the page to a longer-lived
   group, if there is one. This wins over a life that I gave, and a higher group number is enough to
   count as moving up.
6. Flash writes equal my writes plus the reported copies, exactly, after any mix of writes and trims.
7. What the drive keeps for predicting doesn't grow with the drive, or with the number of writes or
   trims.
8. Each time that the boundaries move, they leave no group unused while another mixes lives that the
   histogram tells apart. That needn't hold between moves.
9. Every page of a sequence is written with the same prediction, and no sequence is longer than a
   block.
10. Each life that a range learns brings its estimate nearer to that life on the estimates' scale,
    unless it's there already, and never takes it past.

## Other rules, which neither SPEC.md nor README.md gives
- The estimates' scale has 256 steps for each doubling of a life. A range's first life becomes its
  estimate, and each later one moves it an eighth of the way, rounded down but at least one step. So a
  steady life of up to 512 ends up predicted exactly, and a longer one may be rounded down, as 1,001
  is to 1,000.
- The next write to a trimmed address teaches its range nothing.
- A page of a sequence counts toward the boundaries with the prediction that it took, and not with
  its range's estimate.
- A life that's exactly on a boundary belongs to the longer-lived group.
- If there are more groups than buckets in use, the spare boundaries are all `lasting`. A group
  between two of them gets no pages, and its block stays open.
- A page has outlived its prediction once its age is greater than the prediction, and not equal.
- A copied page that's still within its prediction can go to a lower-numbered group, if the
  boundaries have risen.
- A page can be copied by the same call that wrote it. It keeps its prediction, but if that call also
  moved the boundaries, its group may change.
- Once cleaning has replaced a life that I gave, the page is an ordinary one.
- A life that's out of bounds is refused with a message such as "a page can't have a life of 0".
- A trim whose first address isn't on the drive is refused even if its count is 0. If its run goes
  past the end, the error names the first address past the end.
- A trim's time depends on its count, and not on the drive's size.
