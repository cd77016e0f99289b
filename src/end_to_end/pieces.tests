// Which pieces a bridle gets, and what they have to be rated for.
import server/scenarios { CommandResult }
import ../main { expect_run }

test "a slack leg is rated for its share, or the bridle is refused" with scenarios {
  input = """
    tolerance 25
    stock steel length 4000 count 1 rating 2000
    stock cord length 5001 count 1 rating 10
    stock sling length 2510 count 2 rating 500
    beam A at 0 0 10000
    beam B at 3000 0 10000
    bridle heavy at 0 0 6000 load 1001 from A B
    bridle lighter at 0 0 6000 load 1000 from A B

    """
  stdout = """
    Bridle lighter: 1000 kg, spread 36.9 degrees
    Apex wanted at 0 0 6000, hangs at 0 0 6000, 0 mm away
    Beam  Needed mm  Built mm  Tension kg  Upward kg  Rating kg  Pieces
    A          4000      4000        1000       1000       2000  1 x steel
    B          5000      5020   (slack) 0          0        500  2 x sling

    Pull from stock
    Piece  Length mm  Used  Left
    steel       4000     1     0
    sling       2510     2     0

    """
  stderr = "bridle: heavy is refused: its leg to B has a 501 kg share of the load, over the rating of the pieces left for it\n"
  expect_run(input, CommandResult { exit_code: 1, stdout, stderr })
}

test "a leg takes light pieces that would do, though a retry asked for heavy ones" with scenarios {
  input = """
    tolerance 100
    stock light-1500 length 1500 count 10 rating 1000
    stock light-600 length 600 count 10 rating 1000
    stock light-3000 length 3000 count 10 rating 1000
    stock heavy-1500 length 1500 count 1 rating 2000
    stock heavy-600 length 600 count 4 rating 2000
    stock link length 95 count 10 rating 1000
    beam A at 0 0 20000
    beam B at 3000 0 20000
    bridle truss at 1200 0 16300 load 1502 from A B
    bridle motor at 0 0 18500 load 1500 from A

    """
  stdout = """
    Bridle truss: 1502 kg, spread 43.3 degrees
    Apex wanted at 1200 0 16300, hangs at 1095 0 16257, 113 mm away
    Beam  Needed mm  Built mm  Tension kg  Upward kg  Rating kg  Pieces
    A          3890      3900         994        954       1000  1 x light-1500 + 4 x light-600
    B          4115      4200         616        548       1000  1 x light-3000 + 2 x light-600

    Bridle motor: 1500 kg, spread 0.0 degrees
    Apex wanted at 0 0 18500, hangs at 0 0 18500, 0 mm away
    Beam  Needed mm  Built mm  Tension kg  Upward kg  Rating kg  Pieces
    A          1500      1500        1500       1500       2000  1 x heavy-1500

    Pull from stock
    Piece       Length mm  Used  Left
    light-1500       1500     1     9
    light-600         600     6     4
    light-3000       3000     1     9
    heavy-1500       1500     1     0

    """
  expect_run(input, CommandResult { stdout })
}

test "a leg takes light pieces that would do, though the legs compete for them" with scenarios {
  input = """
    tolerance 0
    stock light length 2000 count 4 rating 800
    stock heavy length 2000 count 1 rating 2000
    stock mid length 1500 count 3 rating 800
    stock short length 500 count 2 rating 800
    beam A at 0 0 10000
    beam B at 6000 0 10000
    bridle truss at 3000 0 6000 load 1000 from A B
    bridle motor at 0 0 8000 load 1500 from A

    """
  stdout = """
    Bridle truss: 1000 kg, spread 73.7 degrees
    Apex wanted at 3000 0 6000, hangs at 3000 0 6000, 0 mm away
    Beam  Needed mm  Built mm  Tension kg  Upward kg  Rating kg  Pieces
    A          5000      5000         625        500        800  1 x light + 2 x mid
    B          5000      5000         625        500        800  2 x light + 2 x short

    Bridle motor: 1500 kg, spread 0.0 degrees
    Apex wanted at 0 0 8000, hangs at 0 0 8000, 0 mm away
    Beam  Needed mm  Built mm  Tension kg  Upward kg  Rating kg  Pieces
    A          2000      2000        1500       1500       2000  1 x heavy

    Pull from stock
    Piece  Length mm  Used  Left
    light       2000     3     1
    heavy       2000     1     0
    mid         1500     2     1
    short        500     2     0

    """
  expect_run(input, CommandResult { stdout })
}

test "two legs are hung on a short and a long choice that no retry tries" with scenarios {
  input = """
    tolerance 50
    stock steel-20ft length 6096 count 1 rating 2000
    stock steel-10ft length 3048 count 3 rating 2000
    stock steel-5ft length 1524 count 2 rating 2000
    stock sling-2ft length 610 count 4 rating 2000
    stock link length 95 count 5 rating 2000
    beam A at 0 0 24000
    beam B at 2000 0 24000
    bridle truss at 400 0 19400 load 1000 from A B

    """
  stdout = """
    Bridle truss: 1000 kg, spread 24.2 degrees
    Apex wanted at 400 0 19400, hangs at 328 0 19440, 82 mm away
    Beam  Needed mm  Built mm  Tension kg  Upward kg  Rating kg  Pieces
    A          4617      4572         839        836       2000  1 x steel-10ft + 1 x steel-5ft
    B          4870      4857         175        164       2000  1 x steel-10ft + 1 x steel-5ft + 3 x link

    Pull from stock
    Piece       Length mm  Used  Left
    steel-10ft       3048     2     1
    steel-5ft        1524     2     0
    link               95     3     2

    """
  expect_run(input, CommandResult { stdout })
}

test "two legs are hung though the closest pieces hang too far away" with scenarios {
  input = """
    tolerance 50
    stock steel-20ft length 6096 count 1 rating 2000
    stock steel-10ft length 3048 count 3 rating 2000
    stock steel-5ft length 1524 count 2 rating 2000
    stock sling-2ft length 610 count 5 rating 2000
    stock link length 95 count 5 rating 2000
    beam A at 0 0 24000
    beam B at 3000 0 24000
    bridle truss at 1800 0 19100 load 1000 from A B

    """
  stdout = """
    Bridle truss: 1000 kg, spread 34.1 degrees
    Apex wanted at 1800 0 19100, hangs at 1730 0 19115, 72 mm away
    Beam  Needed mm  Built mm  Tension kg  Upward kg  Rating kg  Pieces
    A          5220      5182         450        423       2000  1 x steel-10ft + 1 x steel-5ft + 1 x sling-2ft
    B          5045      5047         596        577       2000  1 x steel-10ft + 1 x steel-5ft + 5 x link

    Pull from stock
    Piece       Length mm  Used  Left
    steel-10ft       3048     2     1
    steel-5ft        1524     2     0
    sling-2ft         610     1     4
    link               95     5     0

    """
  expect_run(input, CommandResult { stdout })
}

test "a bridle with too few pieces leaves them for a later one" with scenarios {
  input = """
    tolerance 0
    stock steel length 5000 count 1 rating 2000
    beam A at 0 0 20000
    beam B at 6000 0 20000
    bridle truss at 3000 0 16000 load 1000 from A B
    bridle cable at 0 0 15000 load 250 from A

    """
  stdout = """
    Bridle cable: 250 kg, spread 0.0 degrees
    Apex wanted at 0 0 15000, hangs at 0 0 15000, 0 mm away
    Beam  Needed mm  Built mm  Tension kg  Upward kg  Rating kg  Pieces
    A          5000      5000         250        250       2000  1 x steel

    Pull from stock
    Piece  Length mm  Used  Left
    steel       5000     1     0

    """
  stderr = "bridle: truss is refused: too few pieces of the right length and rating are left for all its legs\n"
  expect_run(input, CommandResult { exit_code: 1, stdout, stderr })
}

test "legs that are overloaded only as built get stronger pieces" with scenarios {
  input = """
    tolerance 50
    stock whole length 4950 count 2 rating 625
    stock half length 2475 count 4 rating 700
    beam A at 0 0 20000
    beam B at 6000 0 20000
    bridle truss at 3000 0 16000 load 1000 from A B

    """
  stdout = """
    Bridle truss: 1000 kg, spread 74.6 degrees
    Apex wanted at 3000 0 16000, hangs at 3000 0 16063, 63 mm away
    Beam  Needed mm  Built mm  Tension kg  Upward kg  Rating kg  Pieces
    A          5000      4950         629        500        700  2 x half
    B          5000      4950         629        500        700  2 x half

    Pull from stock
    Piece  Length mm  Used  Left
    half        2475     4     0

    """
  expect_run(input, CommandResult { stdout })
}

test "a dead hang is hung on pieces that aren't the closest, if those hang too far away"
    with scenarios {
  input = """
    tolerance 50
    apex-tolerance 48
    stock sling length 310 count 1 rating 2000
    stock link length 148 count 2 rating 2000
    beam A at 0 0 20000
    bridle cable at 48 0 19700 load 250 from A

    """
  stdout = """
    Bridle cable: 250 kg, spread 0.0 degrees
    Apex wanted at 48 0 19700, hangs at 0 0 19704, 48 mm away
    Beam  Needed mm  Built mm  Tension kg  Upward kg  Rating kg  Pieces
    A           304       296         250        250       2000  2 x link

    Pull from stock
    Piece  Length mm  Used  Left
    link         148     2     0

    """
  expect_run(input, CommandResult { stdout })
}
