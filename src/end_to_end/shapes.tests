// Bridles that are too wide or too flat, or whose spots are nearly in line.
import server/scenarios { CommandResult }
import ../main { expect_run }

test "three legs that are too flat are refused, and one may carry exactly the load" with scenarios {
  input = """
    tolerance 25
    stock steel length 5292 count 3 rating 2000
    stock drop length 4000 count 1 rating 2000
    stock tail length 9860 count 2 rating 2000
    beam A at 0 0 24000
    beam B at 9000 0 24000
    beam C at 4500 7794 24000
    bridle high at 4500 2598 23000 load 500 from A B C
    bridle under at 0 0 20000 load 500 from A B C

    """
  stdout = """
    Bridle under: 500 kg, spread 66.0 degrees
    Apex wanted at 0 0 20000, hangs at 0 0 20000, 0 mm away
    Beam  Needed mm  Built mm  Tension kg  Upward kg  Rating kg  Pieces
    A          4000      4000         500        500       2000  1 x drop
    B          9849      9860   (slack) 0          0       2000  1 x tail
    C          9849      9860   (slack) 0          0       2000  1 x tail

    Pull from stock
    Piece  Length mm  Used  Left
    drop        4000     1     0
    tail        9860     2     0

    """
  stderr = "bridle: high is refused: it's too flat: its leg to A would carry 882 kg, more than the whole load\n"
  expect_run(input, CommandResult { exit_code: 1, stdout, stderr })
}

test "a leg of a two-leg bridle may carry more than the load" with scenarios {
  input = """
    tolerance 25
    stock near length 1500 count 1 rating 2000
    stock far length 4100 count 1 rating 2000
    beam A at 0 0 10000
    beam B at 4900 0 9700
    bridle lopsided at 900 0 8800 load 1000 from A B

    """
  stdout = """
    Bridle lopsided: 1000 kg, spread 114.2 degrees
    Apex wanted at 900 0 8800, hangs at 900 0 8800, 0 mm away
    Beam  Needed mm  Built mm  Tension kg  Upward kg  Rating kg  Pieces
    A          1500      1500        1070        856       2000  1 x near
    B          4100      4100         658        144       2000  1 x far

    Pull from stock
    Piece  Length mm  Used  Left
    near        1500     1     0
    far         4100     1     0

    """
  expect_run(input, CommandResult { stdout })
}

test "three spots that are nearly in line are refused" with scenarios {
  input = """
    tolerance 5
    stock c length 9179 count 1 rating 1000
    stock a length 8732 count 1 rating 1000
    stock b length 8016 count 1 rating 350
    beam A at 0 5000 20000
    beam B at 4000 5004 20000
    beam C at 8000 5000 20000
    bridle m at 3500 5000 12000 load 1000 from A B C

    """
  stderr = "bridle: m is refused: seen from above, its beam points are in one line, or nearly, so the legs' tensions can't be known\n"
  expect_run(input, CommandResult { exit_code: 1, stderr })
}

test "spots may be just over a twentieth of the longest leg from a line, and no less"
    with scenarios {
  input = """
    #Spots 500 mm apart, and 500 mm from a line. Don't write 2000# for pounds.
    tolerance 5 #mm
    stock outer length 9999 count 8 rating 2000
    stock middle length 8002 count 2 rating 2000
    beam A at 0 0 20000
    beam B at 500 0 20000
    beam C at 6000 500 20000
    beam D at 12000 0 20000
    bridle two-at-limit at 250 0 10003 load 1000 from A B
    bridle two-past at 250 0 10004 load 1000 from A B
    bridle three-at-limit at 6000 200 12003 load 1000 from A C D
    bridle three-past at 6000 200 12004 load 1000 from A C D

    """
  stdout = """
    Bridle two-past: 1000 kg, spread 2.9 degrees
    Apex wanted at 250 0 10004, hangs at 250 0 10004, 0 mm away
    Beam  Needed mm  Built mm  Tension kg  Upward kg  Rating kg  Pieces
    A          9999      9999         501        500       2000  1 x outer
    B          9999      9999         501        500       2000  1 x outer

    Bridle three-past: 1000 kg, spread 73.7 degrees
    Apex wanted at 6000 200 12004, hangs at 6000 198 12004, 2 mm away
    Beam  Needed mm  Built mm  Tension kg  Upward kg  Rating kg  Pieces
    A          9999      9999         378        302       2000  1 x outer
    C          8002      8002         397        396       2000  1 x middle
    D          9999      9999         378        302       2000  1 x outer

    Pull from stock
    Piece   Length mm  Used  Left
    outer        9999     4     4
    middle       8002     1     1

    """
  stderr = """
    bridle: two-at-limit is refused: seen from above, its beam points are in one spot, or nearly, so the legs' tensions can't be known
    bridle: three-at-limit is refused: seen from above, its beam points are in one line, or nearly, so the legs' tensions can't be known

    """
  expect_run(input, CommandResult { exit_code: 1, stdout, stderr })
}

test "legs at exactly 120 degrees are refused if rounding the apex takes them past it"
    with scenarios {
  input = """
    tolerance 5
    stock short length 1500 count 1 rating 2000
    stock long length 2500 count 1 rating 2000
    beam A at 0 0 10000
    beam B at 3500 0 10000
    bridle m at 1179 0 9069 load 500 from A B

    """
  stderr = "bridle: m is refused: built from the stock that's left, its legs spread just past 120 degrees\n"
  expect_run(input, CommandResult { exit_code: 1, stderr })
}

test "three legs that are too flat only as built might pass on other pieces" with scenarios {
  input = """
    tolerance 25
    stock steel length 2995 count 3 rating 2000
    beam A at 2828 0 11002
    beam B at -1414 2449 11002
    beam C at -1414 -2449 11002
    bridle m at 0 0 10000 load 1000 from A B C

    """
  stderr = "bridle: m is refused: built from the stock that's left, it's too flat: its leg to A would carry 1013 kg, more than the whole load, but other pieces might pass\n"
  expect_run(input, CommandResult { exit_code: 1, stderr })
}
