# Notes

## Open questions
None.

## Rules that must always hold
1. The pieces for a leg add up to its needed length, within the tolerance.
2. No piece is used more times than the stock holds, over the whole show.
3. A bridle whose legs spread past 120 degrees is refused, and nothing is printed for it.
4. No leg carries more than its weakest piece is rated for.
5. The upward pulls of the legs add up to the load.
6. No tension is below zero.
7. The apex and the tensions on the sheet are those of the bridle as built from its pieces.
8. The sheet lists exactly the planned pieces, and its pull list is their total.
9. A bridle is only refused for a reason that's true of it.
10. No apex on the sheet hangs farther from where it's wanted than the limit.
11. No leg on the sheet is rated for less than its share of the load.
12. No leg of a three-leg bridle on the sheet carries more than the load.
13. No beam carries more than its rating, over the whole show.
14. Every leg goes to a spot on its beam, to the nearest millimeter.
15. A beam's section lists exactly its legs on the sheet, and its total is their sum.
16. A leg to a named spot goes to that spot, wherever the apex is.
17. A comment never drops part of a word, so `2000#` is never read as 2000 kg.
18. No bridle is hung from spots that are within the limit of one spot or one line.
19. No leg has a piece while its bridle leaves a weaker one of that length that would do.
20. If free pieces would hang a soundly drawn bridle, any refusal says that the search gave up, or
    that other pieces might pass.

## Other rules
- A leg's spot is found exactly, and only then is each coordinate rounded to the nearest millimeter,
  halves upward (-2.5 to -2). So the line through a two-leg apex starts from the unrounded spot. But
  a named spot is used as a point is, so from there the line starts at its rounded coordinates.
- A named spot's distance may be as much as its beam's rounded length, even if that's over
  1,000,000. Any more is a mistake, since the spot would be off the beam.
- A leg to a named spot is a leg of that spot's beam, and counts toward its rating. An "overload"
  refusal names the beam, since the rating and the total are the beam's. Any other names the spot.
- The spots are a bridle's beam points under every other rule. They never move to suit the stock or
  a rating.
- Giving one name twice in a bridle is a mistake, even a straight beam's. Two names for one place
  aren't a mistake, but the bridle is refused, as it is for two points there.
- A dead hang has a spread of 0.0, and its share is the whole load.
- A beam's rating is checked as drawn, with pulls rounded as on the sheet, after the rest of the
  drawing and before the stock. It's checked again as built, and other pieces are then tried as for
  any fault. A refused bridle loads no beam.
- An "overload" refusal's total is what the earlier bridles put on the beam, plus the pulls of
  all this one's legs on it.
- In a beam's section, Along is measured to the rounded spot, so it can be a millimeter from a named
  spot's own distance. Rows go by Along, and ties by the order of the bridles, and then of their
  legs. A slack leg has a row too. Sideways is rounded up as a tension is.
- A bridle has to pass both as drawn and as built, so its pieces are rated for both tensions.
- The apex's limit is the `apex-tolerance`, or without one twice the tolerance, but at least 25 mm.
  The distance is the "mm away" on the sheet, and exactly the limit is allowed. Pieces that hang
  farther off fail as built.
- A leg's share is the load divided by the number of legs, rounded up to a kilogram. A rating that
  equals it is allowed. A refusal only gives the share if the leg could be made for its tension.
- A leg may hang slack. It's marked on the sheet, and the others carry the load.
- A three-leg bridle is too flat if a leg's tension is more than the load, as drawn or as built.
  Exactly the load is allowed. As drawn, that's checked after the drawing's shape and before the
  beams' ratings. A leg of a two-leg bridle may carry more than the load.
- The spread of three legs is the widest angle between any two of them.
- A leg is as strong as its weakest piece. No safety factor is added.
- The whole show shares one stock. Bridles are served in the file's order, so an early one may take
  pieces that a later one can't do without.
- A bridle is first tried with the fewest pieces, and of those the closest lengths. Every leg has at
  least one piece.
- However its pieces were found, each is then traded for the weakest of its length that's left and
  will do. A piece will do if it's rated for its leg's share, and for its tension both as drawn and
  as built.
- If the best pieces fail as built, stronger ones are tried, then ones that leave no leg short, then
  ones that make every leg long, and then closer and closer ones.
- If those retries fail, or the search for the best pieces gives up, one or two legs get every
  choice tried. That takes any that passes, and prefers fewer pieces and then closer lengths.
- A refusal as built names the fault of the closest pieces that the retries found, even if one of
  them gave up. With three legs, it always says that other pieces might pass.
- If the search for the best pieces gave up and no other choice was found, the refusal says that it
  gave up, even if every choice was then ruled out.
- A refusal gives one fault, of the first leg that has it. As built, a leg that's over its rating
  comes first, and is called too flat if it's that too. Hanging too far away comes next to last, and
  overloading a beam last.
- If a bridle's legs compete for scarce pieces, the search stops after 20 million steps, and then
  tries making the legs one at a time, in each order. It uses the best pieces that it has found, or
  gives up. Legs that don't compete get their pieces however many steps it takes.
- A bridle is refused if its apex can't be worked out to a thousandth of a millimeter.
- The reason for a refusal goes to standard error, and the other bridles still get their sheet. A
  refused bridle takes no stock. If all are refused, standard output is empty.
- Exactly 120 degrees is allowed, unless rounding the built apex to a millimeter takes it past that.
  So legs of 1500 and 2500 mm on beams 3500 mm apart are refused as "just past" it.
- A tension that equals the rating is allowed.
- The apex has to be below all of its beam points.
- Seen from above, the apex has to be between its beam points, or under a dead hang's. It's refused
  if it would swing by more than the tolerance, or by more than 1 mm if the tolerance is 0.
- Three spots' distance from a line is that of the middle one from the line through the two that are
  farthest apart. That's checked after the spread, and before whether the apex would swing.
- Tensions are rounded up to a whole kilogram, unless they're only a milligram over one. Each upward
  pull is rounded up or down, so that they add up to the load. But one that's a whole number, to
  within a gram, counts as exactly that, in any order of the legs.
- A mistake anywhere in the rig file means that no sheet is printed. That includes a name that's
  defined twice, and a file with no bridle.
