# Notes

## Open questions
- **How far may the apex hang from where it's wanted?** Taken as any distance, since the tolerance
  is on the legs, and the sheet says how far. With beams 1 m apart and 12 m up, a tolerance of 50 mm
  can move it 501 mm and put the whole load on one beam, even when closer pieces are in stock. The
  alternative is a limit on that distance, or choosing the closest pieces before the fewest.
- **What is the spread of three legs?** Taken as the widest angle between any two of them. Three
  nearly flat legs can stay under 120 degrees that way, and then only their ratings refuse them.
  With a 5 m reach and a 1 m drop, the spread is 116 degrees and each leg carries 1.7 times the
  load. The alternative is to refuse any leg that leans more than 60 degrees from upright.
- **Is "nothing is printed for it" about the cut sheet?** Taken so. The reason for a refusal goes
  to standard error, and the other bridles still get their sheet.
- **Whose rating is a leg's?** Each kind of stock has a working load limit, and a leg is as strong
  as its weakest piece. No safety factor is added, and beams have no rating.
- **Is the stock shared by the whole show?** Taken so. Bridles are served in the file's order, so an
  early one may take pieces that a later one can't do without.
- **May a leg hang slack?** Taken as yes. It's marked on the sheet, and the others carry the load.
  It needs no strength, so a piece rated for 10 kg can go in a 1000 kg bridle with 1 mm to spare,
  and real steel stretches more than that. The alternative is to refuse it, or set a least rating.
- **Should the rounded apex count toward 120 degrees?** Taken so, since it's the point on the sheet.
  Legs of 1500 and 2500 mm on beams 3500 mm apart spread exactly 120 degrees, and yet are refused as
  "just past" it. The alternative is to judge only the exact apex.
- **How hard should it look for pieces that pass as built?** It tries only those listed below, so an
  odd mix of long and short legs that would pass can be missed. If one of those searches gives up,
  the refusal names the fault of the pieces that were tried, and doesn't say that it gave up.

## Rules that must always hold
1. The pieces for a leg add up to its needed length, within the tolerance.
2. No piece is used more times than the stock holds, over the whole show.
3. A bridle whose legs spread past 120 degrees is refused, and nothing is printed for it.
4. No leg carries more than its weakest piece is rated for.
5. The upward pulls of the legs add up to the load.
6. No tension is below zero.
7. The apex and the tensions on the sheet are those of the bridle as built from its pieces.
8. The sheet lists exactly the planned pieces, and its pull list is their total.
9. A bridle is only refused for a reason that's true of it.

## Other rules
- A bridle has to pass both as drawn and as built, so its pieces are rated for both tensions.
- A bridle gets the fewest pieces, and of those the closest lengths. Between pieces of one length,
  it gets the weakest that's strong enough. Every leg has at least one piece.
- If the best pieces fail as built, stronger ones are tried, then ones that leave no leg short, then
  ones that make every leg long, and then closer and closer ones. If the closest that can be found
  fail too, the bridle is refused for their fault.
- If a bridle's legs compete for scarce pieces, the search stops after 20 million steps, and then
  tries making the legs one at a time, in each order. It uses the best pieces that it has found, or
  refuses the bridle and says that it gave up. Legs that don't compete get their pieces however many
  steps it takes.
- A bridle is refused if its apex can't be worked out to a thousandth of a millimeter.
- A refused bridle takes no stock. If all are refused, standard output is empty.
- Exactly 120 degrees is allowed, unless rounding the built apex to a millimeter takes it past that.
  A tension that equals the rating is allowed.
- The apex has to be below all of its beam points.
- Seen from above, the apex has to be between its beam points. It's refused if it would swing by
  more than the tolerance, or by more than 1 mm if the tolerance is 0.
- A bridle is refused if, seen from above, its two beam points are within 2 mm of each other, or its
  three are within 2 mm of one line. Only the steel's stretch would then decide the tensions.
- Tensions are rounded up to a whole kilogram, unless they're only a milligram over one. Each upward
  pull is rounded up or down, so that they add up to the load.
- A mistake anywhere in the rig file means that no sheet is printed. That includes a name that's
  defined twice, and a file with no bridle.
