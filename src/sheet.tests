import ./fixtures { bridle_to, even_bridle, stock_of, with_ratings }
import ./rig { Beam, Bridle }

fn sheet_for(bridles: [Bridle]) -> Text {
  stock = stock_of([(1000, 9, 1500), (9000, 1, 2000), (3010, 2, 2000)])
  var beams = List<Beam>()
  for spot in bridles.flat_map(bridle => bridle.spots) { beams.push_unique(spot.beam) }
  rig = Rig { tolerance: 25, stock, beams, bridles: copy bridles }
  cut_sheet(rig, show.plan_show(rig))
}

test "shows each leg, and the stock that's used" {
  expect sheet_for([even_bridle()]) == """
    Bridle M: 1000 kg, spread 73.6 degrees
    Apex wanted at 0 0 0, hangs at 0 0 -12, 12 mm away
    Beam  Needed mm  Built mm  Tension kg  Upward kg  Rating kg  Pieces
    A          5000      5010         625        500       1500  1 x s3010 + 2 x s1000
    B          5000      5010         625        500       1500  1 x s3010 + 2 x s1000

    Pull from stock
    Piece  Length mm  Used  Left
    s1000       1000     4     5
    s3010       3010     2     0

    """
}

test "marks a slack leg" {
  expect sheet_for([bridle_to([(0, 0, 4000), (3000, 0, 4000)])]).lines()[4]
    == "B          5000      5010   (slack) 0          0       1500  1 x s3010 + 2 x s1000"
}

test "a slack leg has a row on its beam, and an unrated point has no section" {
  bridle = bridle_to([(3000, 0, 4000), (0, 0, 4000)])
  expect sheet_for([with_ratings(bridle, [1])]).split_text("\n\n").list()[1..] == [
    """
      Beam A: 0 kg down, rated 1 kg
      Bridle  Along mm  Down kg  Sideways kg  At
      M              0        0            0  3000 0 4000
      """,
    sheet_for([bridle]).split_text("\n\n").list()[1],
  ]
}

test "a dead hang has no spread" {
  expect sheet_for([bridle_to([(0, 0, 4000)])]).lines()[0]
    == "Bridle M: 1000 kg, spread 0.0 degrees"
}

test "a bridle over 120 degrees leaves no trace on the sheet" {
  wide = bridle_to([(-1740, 0, 1000), (1740, 0, 1000)])
  sound = even_bridle()
  expect sheet_for([wide]) == ""
  expect sheet_for([wide, sound, wide]) == sheet_for([sound])
}
