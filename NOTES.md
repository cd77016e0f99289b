# Notes

## Open questions
- **What is the spread of three legs?** Taken as the widest angle between any two of them. Three
  nearly flat legs can stay under 120 degrees that way, and then only their ratings refuse them.
- **Is "nothing is printed for it" about the cut sheet?** Taken so. The reason for a refusal goes
  to standard error, and the other bridles still get their sheet.
- **Whose rating is a leg's?** Each kind of stock has a working load limit, and a leg is as strong
  as its weakest piece. No safety factor is added, and beams have no rating.
- **Is the stock shared by the whole show?** Taken so. Bridles are served in the file's order, so an
  early one may take pieces that a later one can't do without.
- **May a leg hang slack?** Taken as yes. It's marked on the sheet, and the others carry the load.

## Rules that must always hold
1. The pieces for a leg add up to its needed length, within the tolerance.
2. No piece is used more times than the stock holds, over the whole show.
3. A bridle whose legs spread past 120 degrees is refused, and nothing is printed for it.
4. No leg carries more than its weakest piece is rated for.
5. The upward pulls of the legs add up to the load.
6. No tension is below zero.
7. The apex and the tensions on the sheet are those of the bridle as built from its pieces.
