# Notes

## Open questions
- **What is the workshop's jump limit?** SPEC.md gives no number. It's 10 mm unless `--jump-limit` says otherwise.
- **How large can a panel be?** The format reaches 3,276.7 mm each way from the origin, so about 6.5 m across.
- **Does the machine tie off when it cuts, and sew down each sequin that it drops?** We take it that it does, and add no lock or tack stitches.
- **How much thread does the workshop's cloth take up?** The allowances in the estimate are guesses, and should be compared with a real spool.

## Rules that must always hold
1. The needle never leaves the hoop, even in the middle of a jump.
2. A long move is made of short steps that add up to it exactly, so a design never drifts.
3. Every sequin is dropped once, in its own place, across all the files of a split.
4. A jump longer than the workshop's limit always has a thread cut before it, however many steps it takes.
5. A split sews every stitch of the design once, in its own color.
6. Every hoop position after the first can be lined up with marks that are already on the cloth.
7. A file reads back as it was written, and a damaged one is refused.
