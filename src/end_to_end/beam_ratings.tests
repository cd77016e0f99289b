// What a beam may carry, over the whole show.
import server/scenarios { CommandResult }
import ../main { expect_run }

test "a bridle that would overload a beam is refused, and a later one may fill it" with scenarios {
  input = """
    tolerance 0
    stock s length 5000 count 4 rating 2000
    beam A from 0 0 20000 to 0 20000 20000
    beam B from 6000 0 20000 to 6000 20000 20000 rating 800
    bridle first at 3000 9000 16000 load 1000 from A B
    bridle heavy at 3000 6000 16000 load 602 from A B
    bridle last at 3000 3000 16000 load 600 from A B

    """
  stdout = """
    Bridle first: 1000 kg, spread 73.7 degrees
    Apex wanted at 3000 9000 16000, hangs at 3000 9000 16000, 0 mm away
    Beam  Needed mm  Built mm  Tension kg  Upward kg  Rating kg  Pieces
    A          5000      5000         625        500       2000  1 x s
    B          5000      5000         625        500       2000  1 x s

    Bridle last: 600 kg, spread 73.7 degrees
    Apex wanted at 3000 3000 16000, hangs at 3000 3000 16000, 0 mm away
    Beam  Needed mm  Built mm  Tension kg  Upward kg  Rating kg  Pieces
    A          5000      5000         375        300       2000  1 x s
    B          5000      5000         375        300       2000  1 x s

    Beam A: 800 kg down
    Bridle  Along mm  Down kg  Sideways kg  At
    last        3000      300          225  0 3000 20000
    first       9000      500          375  0 9000 20000

    Beam B: 800 kg down, rated 800 kg
    Bridle  Along mm  Down kg  Sideways kg  At
    last        3000      300          225  6000 3000 20000
    first       9000      500          375  6000 9000 20000

    Pull from stock
    Piece  Length mm  Used  Left
    s           5000     4     0

    """
  stderr = "bridle: heavy is refused: it would overload beam B with 801 kg in all, past its rating of 800 kg\n"
  expect_run(input, CommandResult { exit_code: 1, stdout, stderr })
}

test "pieces that would overload a beam give way to others" with scenarios {
  input = """
    tolerance 50
    stock long length 5040 count 1 rating 2000
    stock half length 2500 count 4 rating 2000
    beam A at 0 0 20000 rating 500
    beam B at 6000 0 20000 rating 500
    bridle even at 3000 0 16000 load 1000 from A B

    """
  stdout = """
    Bridle even: 1000 kg, spread 73.7 degrees
    Apex wanted at 3000 0 16000, hangs at 3000 0 16000, 0 mm away
    Beam  Needed mm  Built mm  Tension kg  Upward kg  Rating kg  Pieces
    A          5000      5000         625        500       2000  2 x half
    B          5000      5000         625        500       2000  2 x half

    Beam A: 500 kg down, rated 500 kg
    Bridle  Along mm  Down kg  Sideways kg  At
    even           0      500          375  0 0 20000

    Beam B: 500 kg down, rated 500 kg
    Bridle  Along mm  Down kg  Sideways kg  At
    even           0      500          375  6000 0 20000

    Pull from stock
    Piece  Length mm  Used  Left
    half        2500     4     0

    """
  expect_run(input, CommandResult { stdout })
}

test "legs to a beam's named spots all count toward its rating" with scenarios {
  input = """
    tolerance 0
    stock s length 5000 count 4 rating 2000
    beam A from 0 0 20000 to 0 20000 20000 rating 1500
    beam a3 on A at 3000
    beam a9 on A at 9000
    bridle first at 0 15000 15000 load 500 from A
    bridle heavy at 0 6000 16000 load 1001 from a3 a9
    bridle full at 0 6000 16000 load 1000 from a9 a3
    bridle last at 0 15000 15000 load 1 from A

    """
  stdout = """
    Bridle first: 500 kg, spread 0.0 degrees
    Apex wanted at 0 15000 15000, hangs at 0 15000 15000, 0 mm away
    Beam  Needed mm  Built mm  Tension kg  Upward kg  Rating kg  Pieces
    A          5000      5000         500        500       2000  1 x s

    Bridle full: 1000 kg, spread 73.7 degrees
    Apex wanted at 0 6000 16000, hangs at 0 6000 16000, 0 mm away
    Beam  Needed mm  Built mm  Tension kg  Upward kg  Rating kg  Pieces
    a9         5000      5000         625        500       2000  1 x s
    a3         5000      5000         625        500       2000  1 x s

    Beam A: 1500 kg down, rated 1500 kg
    Bridle  Along mm  Down kg  Sideways kg  At
    full        3000      500          375  0 3000 20000
    full        9000      500          375  0 9000 20000
    first      15000      500            0  0 15000 20000

    Pull from stock
    Piece  Length mm  Used  Left
    s           5000     3     1

    """
  stderr = """
    bridle: heavy is refused: it would overload beam A with 1501 kg in all, past its rating of 1500 kg
    bridle: last is refused: it would overload beam A with 1501 kg in all, past its rating of 1500 kg

    """
  expect_run(input, CommandResult { exit_code: 1, stdout, stderr })
}

test "a beam may carry a pull of exactly its rating, between two that end in a half"
    with scenarios {
  input = """
    tolerance 25
    stock long length 9320 count 1 rating 2000
    stock middle length 8700 count 1 rating 2000
    stock short length 6355 count 1 rating 2000
    beam A at 0 0 20000
    beam B at 0 8000 20000 rating 225
    beam C at 8000 0 20000
    bridle m at 1100 1800 14000 load 1000 from A B C

    """
  stdout = """
    Bridle m: 1000 kg, spread 77.7 degrees
    Apex wanted at 1100 1800 14000, hangs at 1095 1794 14003, 8 mm away
    Beam  Needed mm  Built mm  Tension kg  Upward kg  Rating kg  Pieces
    A          6360      6355         677        639       2000  1 x short
    B          8698      8700         326        224       2000  1 x middle
    C          9319      9320         213        137       2000  1 x long

    Beam B: 224 kg down, rated 225 kg
    Bridle  Along mm  Down kg  Sideways kg  At
    m              0      224          236  0 8000 20000

    Pull from stock
    Piece   Length mm  Used  Left
    long         9320     1     0
    middle       8700     1     0
    short        6355     1     0

    """
  expect_run(input, CommandResult { stdout })
}

test "a dead hang and legs to named spots may fill a beam's rating between them" with scenarios {
  input = """
    tolerance 0
    stock steel length 5000 count 4 rating 2000
    beam west from 0 0 20000 to 0 20000 20000 rating 1200
    beam w3 on west at 3000
    beam w9 on west at 9000
    bridle cable at 0 15000 15000 load 400 from west
    bridle heavy at 0 6000 16000 load 802 from w3 w9
    bridle truss at 0 6000 16000 load 800 from w9 w3

    """
  stdout = """
    Bridle cable: 400 kg, spread 0.0 degrees
    Apex wanted at 0 15000 15000, hangs at 0 15000 15000, 0 mm away
    Beam  Needed mm  Built mm  Tension kg  Upward kg  Rating kg  Pieces
    west       5000      5000         400        400       2000  1 x steel

    Bridle truss: 800 kg, spread 73.7 degrees
    Apex wanted at 0 6000 16000, hangs at 0 6000 16000, 0 mm away
    Beam  Needed mm  Built mm  Tension kg  Upward kg  Rating kg  Pieces
    w9         5000      5000         500        400       2000  1 x steel
    w3         5000      5000         500        400       2000  1 x steel

    Beam west: 1200 kg down, rated 1200 kg
    Bridle  Along mm  Down kg  Sideways kg  At
    truss       3000      400          300  0 3000 20000
    truss       9000      400          300  0 9000 20000
    cable      15000      400            0  0 15000 20000

    Pull from stock
    Piece  Length mm  Used  Left
    steel       5000     3     1

    """
  stderr = "bridle: heavy is refused: it would overload beam west with 1202 kg in all, past its rating of 1200 kg\n"
  expect_run(input, CommandResult { exit_code: 1, stdout, stderr })
}
