// How far an apex may hang from where it's wanted.
import server/scenarios { CommandResult }
import ../main { expect_run }

test "an apex may hang exactly its apex-tolerance away, and no farther" with scenarios {
  input = """
    tolerance 50
    apex-tolerance 25
    stock steel length 5020 count 2 rating 2000
    beam A at 0 0 10000
    beam B at 6000 0 10000
    bridle over at 3000 0 6001 load 1000 from A B
    bridle equal at 3000 0 6000 load 1000 from A B

    """
  stdout = """
    Bridle equal: 1000 kg, spread 73.4 degrees
    Apex wanted at 3000 0 6000, hangs at 3000 0 5975, 25 mm away
    Beam  Needed mm  Built mm  Tension kg  Upward kg  Rating kg  Pieces
    A          5000      5020         624        500       2000  1 x steel
    B          5000      5020         624        500       2000  1 x steel

    Pull from stock
    Piece  Length mm  Used  Left
    steel       5020     2     0

    """
  stderr = "bridle: over is refused: built from the stock that's left, its apex would hang 26 mm away, past the limit of 25 mm\n"
  expect_run(input, CommandResult { exit_code: 1, stdout, stderr })
}

test "with no apex-tolerance, the limit is twice the tolerance" with scenarios {
  input = """
    tolerance 50
    stock long length 12055 count 1 rating 2000
    stock short length 12010 count 1 rating 2000
    beam A at 0 0 12000
    beam B at 1000 0 12000
    bridle narrow at 500 0 0 load 1000 from A B

    """
  stderr = "bridle: narrow is refused: built from the stock that's left, its apex would hang 500 mm away, past the limit of 100 mm\n"
  expect_run(input, CommandResult { exit_code: 1, stderr })
}

test "an apex may hang a little away even if the tolerance is 0" with scenarios {
  input = """
    tolerance 0
    stock long length 12012 count 1 rating 2000
    stock short length 12009 count 1 rating 2000
    beam A at 0 0 12000
    beam B at 1000 0 12000
    bridle exact at 468 0 0 load 1000 from A B

    """
  stdout = """
    Bridle exact: 1000 kg, spread 4.8 degrees
    Apex wanted at 468 0 0, hangs at 464 0 0, 4 mm away
    Beam  Needed mm  Built mm  Tension kg  Upward kg  Rating kg  Pieces
    A         12009     12009         537        536       2000  1 x short
    B         12012     12012         465        464       2000  1 x long

    Pull from stock
    Piece  Length mm  Used  Left
    long       12012     1     0
    short      12009     1     0

    """
  expect_run(input, CommandResult { stdout })
}

test "a narrow bridle gets exact pieces if the fewest would hang far away" with scenarios {
  input = """
    tolerance 50
    stock long length 12060 count 1 rating 2000
    stock short length 11965 count 1 rating 2000
    stock half length 6005 count 4 rating 2000
    beam A at 0 0 12000
    beam B at 1000 0 12000
    bridle narrow at 500 0 0 load 1000 from A B

    """
  stdout = """
    Bridle narrow: 1000 kg, spread 4.8 degrees
    Apex wanted at 500 0 0, hangs at 500 0 0, 0 mm away
    Beam  Needed mm  Built mm  Tension kg  Upward kg  Rating kg  Pieces
    A         12010     12010         501        500       2000  2 x half
    B         12010     12010         501        500       2000  2 x half

    Pull from stock
    Piece  Length mm  Used  Left
    half        6005     4     0

    """
  expect_run(input, CommandResult { stdout })
}
