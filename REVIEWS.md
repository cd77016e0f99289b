# Reviews

## 2027-01-07, at b08ba51

One bug was found. It wastes strong pieces, and no sheet was unsafe for it.

### Bug: a leg takes a strong piece while a weaker one that would do is left

    tolerance 0
    stock light length 2000 count 4 rating 800
    stock heavy length 2000 count 1 rating 2000
    stock mid length 1500 count 3 rating 800
    stock short length 500 count 2 rating 800
    beam A at 0 0 10000
    beam B at 6000 0 10000
    bridle truss at 3000 0 6000 load 1000 from A B
    bridle motor at 0 0 8000 load 1500 from A

**The right answer.** NOTES.md says of a bridle, "Between pieces of one length, it gets the weakest
that's strong enough." Each leg of truss carries 625 kg, so light will do. One leg should be
`1 x light + 2 x mid`, and the other `2 x light + 2 x short`. Then motor gets heavy, and the exit
code is 0. That's what happens if the two bridle lines are swapped.

**What it did.** Leg B of truss gets `1 x light + 1 x heavy + 2 x short`, and the pull list has 2 of
light left. It then exits with 1:

    bridle: motor is refused: its leg to A would carry 1500 kg, over the rating of the pieces left for it

On random small stocks of ordinary steel in two ratings, 188 of 37,211 hung bridles took a stronger
piece like this.

### For the owner to decide

README.md or NOTES.md allows each of these, so they aren't counted as bugs.

1. **Should the retries try more mixes?** They often miss one that passes. Take `tolerance 25`,
   beams at `0 0 24000` and `2000 0 24000`, and 1000 kg at `800 0 13200`. The stock is 8 each of
   6096, 3048 and 1524 mm, 4 of 610 and 12 of 95, all rated 2000 kg. It's refused as 97 mm away,
   past the limit of 50. But 5 x 1524 + 4 x 610 + 8 x 95 and 2 x 3048 + 3 x 1524 + 2 x 95, which are
   both a little short, hang 11 mm away. Of 10,817 random two-leg bridles from that stock that were
   refused as too far away, 3,509 had pieces that pass. The refusal reads as if none do.
2. **Should a slack leg's beam be rated for its share, as its pieces are?** With beams at
   `0 0 10000` and `3000 0 10000 rating 10`, 1000 kg at `0 0 6000` is hung on legs of 4000 and
   5001 mm. The 10 kg beam is said to carry 0, with 1 mm of slack, and steel stretches more than
   that.
3. **Should a rating limit the sideways pull?** With beams at `0 0 10000 rating 500` and
   `8600 0 10000`, 1000 kg at `4300 0 7449` is hung. The 500 kg point is pulled with 980 kg, and
   843 kg sideways.
4. **Should a point that lies on a rated beam get a warning, now that spots can be named?** A dead
   hang of 2000 kg from a point on a beam rated 500 exits with 0, and that beam has no section.
5. **Should stock lines that differ only in name be searched as one?** A three-leg bridle that takes
   47 of the 50 links was given up on when the other 52 pieces had a line each, as they might with
   serial numbers. It was hung when they were counted by kind. This is rare: of about 390 searches
   that gave up and could be checked, only 2 had any pieces to find.

### What was tried

- 30,000 random files of 25 bridles, from millimeters to 100 m in size, with points, sloping beams,
  named spots and ratings. Each sheet's spots, apexes, forces, pieces, beam sections and pull list
  agreed with a separate model. Nothing panicked, and the solver never failed.
- 89,000 bridles from small stocks, against trying every way. The pieces were the fewest and the
  closest, and no shortage was false. The bug above came from these.
- Shows of 60 motors that use up a shop's stock took under 3 s each. 20,000 bridles took 4 s, and
  200 bridles from 1,400 lines of stock took 6 s and 470 MB.
- Exactly 120 degrees, exactly a beam's rating, and a spot with its own skewed beam. An odd load's
  spare kilogram goes by the order of the legs, so 1001 kg split evenly passes a 500 kg beam as the
  second leg, and not as the first.
- A byte order mark, CRLF, other scripts, keywords as names, huge numbers, a file given twice or cut
  short, a link, a folder, a full disk, and the sheet piped back in. A carriage return alone doesn't
  end a line, so a comment runs on past it.

## 2027-01-07, at b900735

A second look at the same code, so the bug and the questions above still stand. Two more bugs were
found. Each can get a sound bridle refused, and neither made a sheet unsafe.

### Bug: a leg takes strong pieces, though weak ones of the same lengths are plentiful and would do

    tolerance 100
    stock light-1500 length 1500 count 10 rating 1000
    stock light-600 length 600 count 10 rating 1000
    stock light-3000 length 3000 count 10 rating 1000
    stock heavy-1500 length 1500 count 1 rating 2000
    stock heavy-600 length 600 count 4 rating 2000
    stock link length 95 count 10 rating 1000
    beam A at 0 0 20000
    beam B at 3000 0 20000
    bridle truss at 1200 0 16300 load 1500 from A B
    bridle motor at 0 0 18500 load 1500 from A

**The right answer.** NOTES.md says, "Between pieces of one length, it gets the weakest that's strong
enough." Leg A of truss carries 947 kg as drawn and 993 kg as built, and its share is 750 kg, so
light will do. It should be `1 x light-1500 + 4 x light-600`. Then motor gets heavy-1500, and the
exit code is 0. That's what happens if the two bridle lines are swapped.

**What it did.** Leg A gets `1 x heavy-1500 + 4 x heavy-600`, which is all the heavy steel. It then
exits with 1:

    bridle: motor is refused: its leg to A would carry 1500 kg, over the rating of the pieces left for it

This breaks the same rule as the first review's bug, but it needs no shortage, so try a fix on both.
With a million of every piece, it happened to 25 legs in 38,041 hung bridles, at tolerances of 25 to
100.

### Bug: a pull of exactly a beam's rating is counted a kilogram too high, and refused

    tolerance 25
    stock steel length 3048 count 9 rating 2000
    stock sling length 610 count 12 rating 2000
    stock link length 95 count 30 rating 2000
    beam A at 0 0 20000
    beam B at 0 8000 20000 rating 225
    beam C at 8000 0 20000
    bridle m at 1100 1800 14000 load 1000 from A B C

**The right answer.** As drawn, the pulls are exactly 637.5, 225 and 137.5 kg. B's is 1800/8000 of
the load. NOTES.md says that each pull is rounded up or down, and 225 is 225 either way. README.md
says that a beam "may carry exactly its rating". So it should be hung, with 225 kg on B, as it is
with `from B A C` or `from A C B`.

**What it did.** It prints no sheet, and exits with 1:

    bridle: m is refused: it would overload beam B with 226 kg in all, past its rating of 225 kg

This isn't the odd load's spare kilogram that the first review noted, where the pull really is over
the rating. It happened to 254 of 1,680 bridles on these beams, with apexes at round coordinates, B
rated for exactly its pull, and the other two pulls ending in a half.

### For the owner to decide

README.md or NOTES.md allows both of these, so they aren't counted as bugs. Both give a sheet, and
exit with 0.

6. **Is 2 mm from a line enough for three legs?** Take beams at `0 5000 20000`, `4000 5004 20000`
   and `8000 5000 20000`, and 1000 kg at `3500 5000 12000`, with `tolerance 5`. It's hung on legs of
   8732, 8016 and 9179 mm. The middle one is marked slack, and may be rated for only 350 kg, which
   covers its share. But if that leg is 1 mm shorter than its label, it carries 877 kg. Legs to three
   nearly parallel beams have spots that are nearly in line, as these are.
7. **Should a `#` that touches a number be a mistake?** Riggers in the US write `2000#` for 2000
   pounds. In `stock s length 2000 count 1 rating 2000#`, it begins a comment, so the piece is taken
   to be rated 2000 kg, and 1500 kg is hung on what's good for 907. A beam's rating is read the same
   way.

### What was tried

- 150,000 single bridles, including ones that are nearly flat, nearly in line or nearly plumb,
  against a model in 70-digit arithmetic. It compared whether each was refused, and the reason's
  words and figures, including the angles and the reasons that aren't proved. It left out 857
  refusals for a piece's rating as drawn. Five differed, and none matters. Two were a coordinate
  that ends in a half, and two were legs that meet only in a straight line. One was a tension that
  was 0.016% off, with spots nearly in line.
- What the tickets say mustn't change, on 4,000 random shows. Files with no named spot gave the same
  output as a build of e0a9186, and files of points the same as a build of 0f03061. Named spots gave
  the same bridles and refusals as points at their coordinates.
- Shuffling the stock lines of 600 shows changed only the order in which pieces are listed.
- 200 shows of up to 200 motors that run out of stock, and 80 shows with a stock line for each steel,
  half of them with measured lengths. None took 2 s.
- Closed standard input, output and error, input that arrives in two parts, `-`, `--`, an empty path,
  a file name that isn't UTF-8, UTF-16, a Latin-1 comment, and a no-break space in a name.
