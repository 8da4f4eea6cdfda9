# Notes

## Open questions about the spec
- **Should groups get similar shares of the writes, or lives that are alike?** They get similar
  shares. So when predictions are widely spread, a light sensor loop can share a group with pages
  that live 40 times as long. With a tenth of the writes in a loop and the rest random, splitting at
  the widest differences in life copied 8% less, but it needs more work each time the boundaries move.
- **Should a range's estimate rise while none of its pages is overwritten?** It doesn't, since only an
  overwrite teaches it. A loop that stopped a million writes ago is still predicted its old life, so
  records that are first written there start in a short-lived group.
- **How little is "very little memory"?** Taken to mean an amount that doesn't grow with the drive:
  two bytes for each address range, and nothing for each page. A page's time of writing, prediction
  and group are kept on the flash, in its spare area, and `predictor_bytes()` leaves them out. So a
  real device would pay one spare-area read for each overwrite.
- **When does a page that outlives its prediction move?** When its block is next cleaned. Moving it
  sooner would add copies, which is what the package is there to avoid.
- **Which single-stream drive is the baseline?** This same drive with one group: the same flash,
  capacity and choice of blocks to clean. So the report shows the effect of grouping alone.
- **Does the flash fail?** The spec names no power cuts, bad blocks or wear, so none is simulated.

## Rules that must always hold
1. I read back what I last wrote to an address, however wrong the predictions were.
2. A write to an address on the drive is never refused for lack of room.
3. A prediction depends only on the writes that came before it.
4. A longer predicted life never selects a shorter-lived group.
5. When cleaning finds that a page has outlived its prediction, it moves the page to a longer-lived
   group, if there is one.
6. Flash writes equal my writes plus the reported copies, exactly.
7. The predictor's memory doesn't grow with the drive, or with the number of writes.
8. The boundaries never leave a group unused while another mixes lives that the histogram tells apart.

## Other rules that a user would notice
- A page that's overwritten by the very next write has a life of 1. Copies don't count as time.
- A page can be copied by the same call that wrote it. It keeps its prediction, but if that call also
  moved the boundaries, its group may change.
- A page has outlived its prediction once its age is greater than the prediction, and not equal.
- A life that's exactly on a boundary belongs to the longer-lived group.
- If there are more groups than buckets in use, the spare boundaries are all `lasting`. A group
  between two of them gets no pages, and its block stays open.
- A copied page that's still within its prediction keeps it, and goes to the group that the
  prediction selects today. If the boundaries have risen, that can be a lower-numbered group.
