# Notes

## Open questions
None.

## Rules that must always hold
1. The pieces for a leg add up to its needed length, within the tolerance.
2. No piece is used more times than the stock holds, over the whole show.
3. A bridle whose legs spread past 120 degrees is refused, and nothing is printed for it.
4. No leg carries more than its weakest piece is rated for, or is rated for less than its share of
   the load.
5. The upward pulls of the legs add up to the load, and no tension is below zero.
6. No leg of a three-leg bridle on the sheet carries more than the load.
7. No apex on the sheet hangs farther from where it's wanted than the limit.
8. No beam carries more than its rating, over the whole show.
9. Every leg goes to a spot on its beam, to the nearest millimeter. A leg to a named spot goes to
   that spot, wherever the apex is.
10. No bridle is hung from spots that are within the limit of one place or one line.
11. No leg has a piece while its bridle leaves a weaker one of that length that would do.
12. The apex and the tensions on the sheet are those of the bridle as built from its pieces.
13. The sheet lists exactly the planned pieces, and its pull list is their total. A beam's section
    lists exactly its legs on the sheet, and its total is their sum.
14. A bridle is only refused for a reason that's true of it. If free pieces would hang a soundly
    drawn bridle, any refusal says that the search gave up, or that other pieces might pass.
15. A comment never drops part of a word, so `2000#` is never read as 2000 kg.

## Other rules
- **Mistakes.** A mistake anywhere in the rig file means that no sheet is printed. That includes a
  name that's defined twice, a file with no bridle, and one name given twice in a bridle, even a
  straight beam's.
- **Spots.** A leg's spot is found exactly, and only then is each coordinate rounded to the nearest
  millimeter, halves upward (-2.5 to -2). So the line through a two-leg apex starts from the
  unrounded spot. A spot never moves to suit the stock or a rating.
- **Named spots.** A named spot's distance may be as much as its beam's rounded length. The line
  through a two-leg apex starts from its rounded coordinates, as from a point's. Two names for one
  place aren't a mistake, but the bridle is refused. An "overload" refusal names the beam, and any
  other names the spot.
- **Swinging.** Seen from above, an apex has to be between its spots, or under a dead hang's. It's
  refused if it would swing by more than the tolerance, or by more than 1 mm if the tolerance is 0.
- **Nearly in line.** Three spots' distance from a line is that of the middle one from the line
  through the two that are farthest apart.
- **Exactly at a limit.** A rating may equal a tension or a share, a leg of three may carry exactly
  the load, and the "mm away" may equal the apex's limit. Exactly 120 degrees is allowed, unless
  rounding the built apex to a millimeter takes it past that. So legs of 1500 and 2500 mm on beams
  3500 mm apart are refused as "just past" it.
- **Rounding forces.** A share is rounded up to a kilogram. So are a tension and a sideways pull,
  unless they're only a milligram over one. An upward pull is rounded up or down, so that they add
  up to the load, and one that ends in a half may go either way. One that's within a gram of a whole
  number counts as that, in any order of the legs. A beam's rating is held against pulls that are
  rounded like this, as drawn too.
- **Choosing pieces.** Every leg has at least one piece. These are tried in turn:
  1. The fewest pieces, and of those the closest lengths. If the legs compete for scarce pieces,
     this search stops after 20 million steps, and then tries making the legs one at a time, in each
     order. It uses the best that it has found, or gives up. Legs that don't compete get their
     pieces however many steps it takes.
  2. If those fail as built, stronger ones, then ones that leave no leg short, then ones that make
     every leg long, and then closer and closer ones.
  3. If those fail too, or the first search gave up, every choice for one or two legs. This prefers
     fewer pieces, and then closer lengths.

  Each piece is then traded for the weakest of its length that's left and will do. A piece will do
  if it's rated for its leg's share, and for its tension both as drawn and as built.
- **Which fault a refusal gives.** It gives one, of the first leg that has it.
  - As drawn, the order is an apex that isn't below all its spots, the spread, spots that are nearly
    in line, swinging, being too flat, a beam's rating, and then the stock. A leg's share is only
    given if the leg could be made for its tension.
  - As built, it's the fault of the closest pieces that the retries found, even if one of them gave
    up. A leg that's over its rating comes first, and is called too flat if it's that too. Hanging
    too far away comes next to last, and overloading a beam last. With three legs, it always says
    that other pieces might pass.
  - If the first search gave up and no other choice was found, it says that the search gave up, even
    if every choice was then ruled out.
  - An "overload" refusal's total is what the earlier bridles put on the beam, plus the pulls of all
    this one's legs on it.
- **A beam's section.** Rows go by Along, and ties by the order of the bridles, and then of their
  legs. A slack leg has a row too. Along is measured to the rounded spot, so it can be a millimeter
  from a named spot's own distance.
