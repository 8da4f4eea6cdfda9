# Notes

## Open questions about the spec
- **How little is "very little memory"?** Taken to mean an amount that doesn't grow with the drive:
  two bytes for each address range, and nothing for each page. The time of a page's write is kept
  on the flash, in the page's spare area, so a real device would pay one spare-area read for each
  overwrite.
- **When does a page that outlives its prediction move?** When its block is next cleaned. Moving it
  sooner would add copies, which is what the package is there to avoid.
- **Which single-stream drive is the baseline?** This same drive with one group: the same flash,
  capacity and choice of blocks to clean. So the report shows the effect of grouping alone.
- **Does the flash fail?** The spec names no power cuts, bad blocks or wear, so none is simulated.

## Rules that must always hold
1. I read back what I last wrote to an address, however wrong the predictions were.
2. A write to an address on the drive is never refused for lack of room.
3. A prediction depends only on the writes that came before it.
4. A longer predicted life never selects a shorter-lived group.
5. When cleaning finds that a page has outlived its prediction, it moves the page to a longer-lived
   group, if there is one.
6. Flash writes equal my writes plus the reported copies, exactly.
7. The predictor's memory doesn't grow with the drive, or with the number of writes.

## Other rules that a user would notice
- A page that's overwritten by the very next write has a life of 1. Copies don't count as time.
- A page can be copied by the same call that wrote it. It keeps its prediction, but if that call also
  moved the boundaries, its group may change.
- A page has outlived its prediction once its age is greater than the prediction, and not equal.
- A life that's exactly on a boundary belongs to the longer-lived group.
- Two boundaries may be equal. The group between them then gets no pages, and its block stays open.
- A copied page that's still within its prediction keeps it, and goes to the group that the
  prediction selects today. If the boundaries have risen, that can be a lower-numbered group.
