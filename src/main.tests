// These tests run the real main on a simulated machine.
import random
import server/scenarios { CommandResult, run_command, start_command }
import ./fixtures { point, random_bridle, spot_at }
import ./placement { Target }
import ./printed
import ./rig { Beam, Bridle, Kind, Point, Rig, Tolerance, Weight }

const roof = """
  tolerance 25
  stock steel length 5000 count 3 rating 2000
  stock short length 1990 count 2 rating 2000
  beam A at -3000 0 4000
  beam B at 3000 0 4000
  beam C at 0 3000 4000

  """

const three_legs = "bridle M1 at 0 0 0 load 1000 from A B C\n"

const three_leg_sheet = """
  Bridle M1: 1000 kg, spread 73.7 degrees
  Apex wanted at 0 0 0, hangs at 0 0 0, 0 mm away
  Beam  Needed mm  Built mm  Tension kg  Upward kg  Rating kg  Pieces
  A          5000      5000         625        500       2000  1 x steel
  B          5000      5000         625        500       2000  1 x steel
  C          5000      5000   (slack) 0          0       2000  1 x steel

  Pull from stock
  Piece  Length mm  Used  Left
  steel       5000     3     0

  """

fn with_tool(scene: fn()) {
  scenarios.run(main, autostart: false, files: [("show.rig", roof + three_legs)], scene)
}

test "prints the sheet for a file or for standard input" with scenarios {
  with_tool(() => {
    expect run_command("show.rig") == CommandResult { stdout: three_leg_sheet }
    expect run_command("", input: roof + three_legs) == CommandResult { stdout: three_leg_sheet }
    expect run_command("-", input: roof + three_legs) == CommandResult { stdout: three_leg_sheet }
  })
}

test "a bridle over 120 degrees is refused, and the others are printed" with scenarios {
  with_tool(() => {
    expect run_command("", input: "{roof}bridle W at 0 0 3000 load 10 from A B\n{three_legs}")
      == CommandResult {
        exit_code: 1,
        stdout: three_leg_sheet,
        stderr: "bridle: W is refused: its legs spread 143.1 degrees, past the limit of 120\n",
      }
  })
}

fn expect_refusal(lines: Str, reason: Str) {
  expect run_command("", input: roof + lines)
    == CommandResult { exit_code: 1, stderr: "bridle: M is refused: {reason}\n" }
}

test "a refusal gives its reason, and prints no sheet" with scenarios {
  with_tool(() => {
    expect_refusal("bridle M at 0 0 2268 load 10 from A B", "its legs spread just past 120 degrees")
    expect_refusal("bridle M at 0 0 4000 load 10 from B A", "its apex isn't below beam B")
    expect_refusal(
      "beam D at 0 0 4000\nbridle M at 0 0 0 load 10 from A B D",
      "seen from above, its beam points are in one line, or nearly, so the legs' tensions can't be known",
    )
    expect_refusal(
      "bridle M at 0 3000 0 load 10 from A B",
      "its apex isn't between its beam points, and would swing to 0 0 -1000",
    )
    expect_refusal(
      "bridle M at 0 0 0 load 10 from A",
      "its apex isn't under beam A, and would swing to -3000 0 -1000",
    )
    expect_refusal(
      "beam D at 3000 0 4000 rating 499\nbridle M at 0 0 0 load 1000 from A D",
      "it would overload beam D with 500 kg in all, past its rating of 499 kg",
    )
    expect_refusal(
      "beam D at 3030 0 4000 rating 498\nbridle M at 0 0 0 load 1000 from A D",
      "built from the stock that's left, it would overload beam D with 500 kg in all, past its rating of 498 kg",
    )
    expect_refusal(
      "bridle M at 0 0 -500 load 10 from A B",
      "the stock that's left can't make the 5408 mm leg to A",
    )
    expect_refusal(
      "bridle M at 0 0 0 load 3201 from A B",
      "its leg to A would carry 2001 kg, over the rating of the pieces left for it",
    )
    expect_refusal(
      "bridle M at 0 0 -5539 load 10 from A B",
      "too few pieces of the right length and rating are left for all its legs",
    )
    expect_refusal(
      "beam D at 464 0 4000\nbridle M at -1268 0 3000 load 10 from A D",
      "built from the stock that's left, its legs spread 121.0 degrees, past the limit of 120",
    )
    expect_refusal(
      "beam D at -3000 0 9000\nbridle M at -3000 0 0 load 10 from A D",
      "seen from above, its beam points are in one spot, or nearly, so the legs' tensions can't be known",
    )
    expect_refusal(
      "bridle M at 0 0 -25 load 3204 from A B",
      "built from the stock that's left, its leg to A would carry 2003 kg, over the rating of the pieces left for it",
    )
    expect_refusal(
      "stock flat length 2995 count 3 rating 2000\nbeam D at 2828 0 1002\nbeam E at -1414 2449 1002\nbeam F at -1414 -2449 1002\nbridle M at 0 0 0 load 1000 from D E F",
      "built from the stock that's left, it's too flat: its leg to D would carry 1013 kg, more than the whole load, but other pieces might pass",
    )
    expect_refusal(
      "stock link length 25 count 2 rating 2000\nbeam D at -2940 0 4000\nbridle M at -2970 0 3960 load 10 from A D",
      "built from the stock that's left, its legs are too short to meet below the beams",
    )
  })
}

fn expect_run(input: Str, expected: CommandResult) {
  with_tool(() => { expect run_command("", input: input) == expected })
}

test "a narrow bridle gets exact pieces if the fewest would hang far away" with scenarios {
  input = """
    tolerance 50
    stock long length 12060 count 1 rating 2000
    stock short length 11965 count 1 rating 2000
    stock half length 6005 count 4 rating 2000
    beam A at 0 0 12000
    beam B at 1000 0 12000
    bridle narrow at 500 0 0 load 1000 from A B

    """
  stdout = """
    Bridle narrow: 1000 kg, spread 4.8 degrees
    Apex wanted at 500 0 0, hangs at 500 0 0, 0 mm away
    Beam  Needed mm  Built mm  Tension kg  Upward kg  Rating kg  Pieces
    A         12010     12010         501        500       2000  2 x half
    B         12010     12010         501        500       2000  2 x half

    Pull from stock
    Piece  Length mm  Used  Left
    half        6005     4     0

    """
  expect_run(input, CommandResult { stdout })
}

test "an apex may hang exactly its apex-tolerance away, and no farther" with scenarios {
  input = """
    tolerance 50
    apex-tolerance 25
    stock steel length 5020 count 2 rating 2000
    beam A at 0 0 10000
    beam B at 6000 0 10000
    bridle over at 3000 0 6001 load 1000 from A B
    bridle equal at 3000 0 6000 load 1000 from A B

    """
  stdout = """
    Bridle equal: 1000 kg, spread 73.4 degrees
    Apex wanted at 3000 0 6000, hangs at 3000 0 5975, 25 mm away
    Beam  Needed mm  Built mm  Tension kg  Upward kg  Rating kg  Pieces
    A          5000      5020         624        500       2000  1 x steel
    B          5000      5020         624        500       2000  1 x steel

    Pull from stock
    Piece  Length mm  Used  Left
    steel       5020     2     0

    """
  stderr = "bridle: over is refused: built from the stock that's left, its apex would hang 26 mm away, past the limit of 25 mm\n"
  expect_run(input, CommandResult { exit_code: 1, stdout, stderr })
}

test "with no apex-tolerance, the limit is twice the tolerance" with scenarios {
  input = """
    tolerance 50
    stock long length 12055 count 1 rating 2000
    stock short length 12010 count 1 rating 2000
    beam A at 0 0 12000
    beam B at 1000 0 12000
    bridle narrow at 500 0 0 load 1000 from A B

    """
  stderr = "bridle: narrow is refused: built from the stock that's left, its apex would hang 500 mm away, past the limit of 100 mm\n"
  expect_run(input, CommandResult { exit_code: 1, stderr })
}

test "an apex may hang a little away even if the tolerance is 0" with scenarios {
  input = """
    tolerance 0
    stock long length 12012 count 1 rating 2000
    stock short length 12009 count 1 rating 2000
    beam A at 0 0 12000
    beam B at 1000 0 12000
    bridle exact at 468 0 0 load 1000 from A B

    """
  stdout = """
    Bridle exact: 1000 kg, spread 4.8 degrees
    Apex wanted at 468 0 0, hangs at 464 0 0, 4 mm away
    Beam  Needed mm  Built mm  Tension kg  Upward kg  Rating kg  Pieces
    A         12009     12009         537        536       2000  1 x short
    B         12012     12012         465        464       2000  1 x long

    Pull from stock
    Piece  Length mm  Used  Left
    long       12012     1     0
    short      12009     1     0

    """
  expect_run(input, CommandResult { stdout })
}

test "a second apex-tolerance is a mistake" with scenarios {
  input = """
    tolerance 50
    apex-tolerance 100
    apex-tolerance 60
    stock steel length 5000 count 2 rating 2000
    beam A at 0 0 10000
    beam B at 6000 0 10000
    bridle m at 3000 0 6000 load 1000 from A B

    """
  stderr = "bridle: line 3: the apex tolerance is given twice\n"
  expect_run(input, CommandResult { exit_code: 2, stderr })
}

test "a slack leg is rated for its share, or the bridle is refused" with scenarios {
  input = """
    tolerance 25
    stock steel length 4000 count 1 rating 2000
    stock cord length 5001 count 1 rating 10
    stock sling length 2510 count 2 rating 500
    beam A at 0 0 10000
    beam B at 3000 0 10000
    bridle heavy at 0 0 6000 load 1001 from A B
    bridle lighter at 0 0 6000 load 1000 from A B

    """
  stdout = """
    Bridle lighter: 1000 kg, spread 36.9 degrees
    Apex wanted at 0 0 6000, hangs at 0 0 6000, 0 mm away
    Beam  Needed mm  Built mm  Tension kg  Upward kg  Rating kg  Pieces
    A          4000      4000        1000       1000       2000  1 x steel
    B          5000      5020   (slack) 0          0        500  2 x sling

    Pull from stock
    Piece  Length mm  Used  Left
    steel       4000     1     0
    sling       2510     2     0

    """
  stderr = "bridle: heavy is refused: its leg to B has a 501 kg share of the load, over the rating of the pieces left for it\n"
  expect_run(input, CommandResult { exit_code: 1, stdout, stderr })
}

test "three legs that are too flat are refused, and one may carry exactly the load" with scenarios {
  input = """
    tolerance 25
    stock steel length 5292 count 3 rating 2000
    stock drop length 4000 count 1 rating 2000
    stock tail length 9860 count 2 rating 2000
    beam A at 0 0 24000
    beam B at 9000 0 24000
    beam C at 4500 7794 24000
    bridle high at 4500 2598 23000 load 500 from A B C
    bridle under at 0 0 20000 load 500 from A B C

    """
  stdout = """
    Bridle under: 500 kg, spread 66.0 degrees
    Apex wanted at 0 0 20000, hangs at 0 0 20000, 0 mm away
    Beam  Needed mm  Built mm  Tension kg  Upward kg  Rating kg  Pieces
    A          4000      4000         500        500       2000  1 x drop
    B          9849      9860   (slack) 0          0       2000  1 x tail
    C          9849      9860   (slack) 0          0       2000  1 x tail

    Pull from stock
    Piece  Length mm  Used  Left
    drop        4000     1     0
    tail        9860     2     0

    """
  stderr = "bridle: high is refused: it's too flat: its leg to A would carry 882 kg, more than the whole load\n"
  expect_run(input, CommandResult { exit_code: 1, stdout, stderr })
}

test "a leg of a two-leg bridle may carry more than the load" with scenarios {
  input = """
    tolerance 25
    stock near length 1500 count 1 rating 2000
    stock far length 4100 count 1 rating 2000
    beam A at 0 0 10000
    beam B at 4900 0 9700
    bridle lopsided at 900 0 8800 load 1000 from A B

    """
  stdout = """
    Bridle lopsided: 1000 kg, spread 114.2 degrees
    Apex wanted at 900 0 8800, hangs at 900 0 8800, 0 mm away
    Beam  Needed mm  Built mm  Tension kg  Upward kg  Rating kg  Pieces
    A          1500      1500        1070        856       2000  1 x near
    B          4100      4100         658        144       2000  1 x far

    Pull from stock
    Piece  Length mm  Used  Left
    near        1500     1     0
    far         4100     1     0

    """
  expect_run(input, CommandResult { stdout })
}

test "a beam whose ends coincide from above is a mistake" with scenarios {
  input = """
    tolerance 50
    stock s length 4000 count 1 rating 2000
    beam post from 0 0 20000 to 0 0 24000
    bridle m at 0 0 16000 load 500 from post

    """
  stderr = "bridle: line 3: seen from above, the ends of beam post are in one spot\n"
  expect_run(input, CommandResult { exit_code: 2, stderr })
}

test "each beam that has a leg gets a section, with its rows in order along it" with scenarios {
  input = """
    tolerance 50
    stock s20 length 6096 count 5 rating 2000
    stock s10 length 3048 count 2 rating 2000
    stock s5 length 1524 count 2 rating 2000
    stock s2 length 610 count 4 rating 2000
    beam west from 0 0 24000 to 0 30000 24000 rating 3000
    beam middle from 9000 30000 24000 to 9000 0 24000 rating 3000
    beam east from 18000 0 24000 to 18000 30000 24000
    beam spare from 27000 0 24000 to 27000 30000 24000 rating 3000
    bridle truss at 3350 8000 18900 load 1000 from west middle
    bridle screen at 14450 12500 19100 load 750 from east middle
    bridle cable at 9000 8000 20950 load 250 from middle

    """
  stdout = """
    Bridle truss: 1000 kg, spread 81.2 degrees
    Apex wanted at 3350 8000 18900, hangs at 3339 8000 18900, 11 mm away
    Beam    Needed mm  Built mm  Tension kg  Upward kg  Rating kg  Pieces
    west         6102      6096         752        629       2000  1 x s20
    middle       7611      7620         555        371       2000  1 x s20 + 1 x s5

    Bridle screen: 750 kg, spread 83.8 degrees
    Apex wanted at 14450 12500 19100, hangs at 14409 12500 19074, 49 mm away
    Beam    Needed mm  Built mm  Tension kg  Upward kg  Rating kg  Pieces
    east         6051      6096         558        451       2000  1 x s20
    middle       7329      7316         445        299       2000  1 x s20 + 2 x s2

    Bridle cable: 250 kg, spread 0.0 degrees
    Apex wanted at 9000 8000 20950, hangs at 9000 8000 20952, 2 mm away
    Beam    Needed mm  Built mm  Tension kg  Upward kg  Rating kg  Pieces
    middle       3050      3048         250        250       2000  1 x s10

    Beam west: 629 kg down, rated 3000 kg
    Bridle  Along mm  Down kg  Sideways kg  At
    truss       8000      629          412  0 8000 24000

    Beam middle: 920 kg down, rated 3000 kg
    Bridle  Along mm  Down kg  Sideways kg  At
    screen     17500      299          329  9000 12500 24000
    truss      22000      371          412  9000 8000 24000
    cable      22000      250            0  9000 8000 24000

    Beam east: 451 kg down
    Bridle  Along mm  Down kg  Sideways kg  At
    screen     12500      451          329  18000 12500 24000

    Pull from stock
    Piece  Length mm  Used  Left
    s20         6096     4     1
    s10         3048     1     1
    s5          1524     1     1
    s2           610     2     2

    """
  expect_run(input, CommandResult { stdout })
}

test "the order of two legs on skewed beams decides their spots" with scenarios {
  input = """
    tolerance 30
    stock a length 7220 count 1 rating 2000
    stock b length 7130 count 1 rating 2000
    stock c length 6590 count 1 rating 2000
    stock d length 6500 count 1 rating 2000
    beam A from 0 0 20000 to 1000 20000 21000
    beam B from 7000 0 20000 to 12000 20000 20000
    bridle one at 4000 9000 15000 load 1000 from A B
    bridle two at 4000 9000 15000 load 1000 from B A

    """
  stdout = """
    Bridle one: 1000 kg, spread 79.0 degrees
    Apex wanted at 4000 9000 15000, hangs at 3983 9001 15000, 17 mm away
    Beam  Needed mm  Built mm  Tension kg  Upward kg  Rating kg  Pieces
    A          6509      6500         735        617       2000  1 x d
    B          7208      7220         553        383       2000  1 x a

    Bridle two: 1000 kg, spread 78.8 degrees
    Apex wanted at 4000 9000 15000, hangs at 4016 8996 14994, 18 mm away
    Beam  Needed mm  Built mm  Tension kg  Upward kg  Rating kg  Pieces
    B          7137      7130         562        394       2000  1 x b
    A          6576      6590         726        606       2000  1 x c

    Beam A: 1223 kg down
    Bridle  Along mm  Down kg  Sideways kg  At
    one         9200      617          399  459 9177 20459
    two         9902      606          400  494 9877 20494

    Beam B: 777 kg down
    Bridle  Along mm  Down kg  Sideways kg  At
    two         8004      394          400  8941 7765 20000
    one         9010      383          399  9185 8741 20000

    Pull from stock
    Piece  Length mm  Used  Left
    a           7220     1     0
    b           7130     1     0
    c           6590     1     0
    d           6500     1     0

    """
  expect_run(input, CommandResult { stdout })
}

test "two legs swap roles if the line misses the second beam, or that's a point" with scenarios {
  input = """
    tolerance 50
    stock a length 5850 count 1 rating 2000
    stock b length 5500 count 1 rating 2000
    stock c length 4800 count 1 rating 2000
    stock d length 4550 count 1 rating 2000
    beam long from 0 -20000 20000 to 0 20000 20000
    beam short from 6000 0 20000 to 6000 10000 20000
    beam eye at 6000 -3000 20000 rating 800
    bridle past at 3500 11000 16000 load 1000 from long short
    bridle mixed at 2000 -4501 16000 load 600 from long eye

    """
  stdout = """
    Bridle past: 1000 kg, spread 77.4 degrees
    Apex wanted at 3500 11000 16000, hangs at 3518 10993 16013, 23 mm away
    Beam   Needed mm  Built mm  Tension kg  Upward kg  Rating kg  Pieces
    long        5496      5500         571        414       2000  1 x b
    short       4822      4800         706        586       2000  1 x c

    Bridle mixed: 600 kg, spread 74.9 degrees
    Apex wanted at 2000 -4501 16000, hangs at 2012 -4496 15990, 16 mm away
    Beam  Needed mm  Built mm  Tension kg  Upward kg  Rating kg  Pieces
    long       4535      4550         453        399       2000  1 x d
    eye        5853      5850         294        201       2000  1 x a

    Beam long: 813 kg down
    Bridle  Along mm  Down kg  Sideways kg  At
    mixed      14749      399          214  0 -5251 20000
    past       32400      414          394  0 12400 20000

    Beam short: 586 kg down
    Bridle  Along mm  Down kg  Sideways kg  At
    past       10000      586          394  6000 10000 20000

    Beam eye: 201 kg down, rated 800 kg
    Bridle  Along mm  Down kg  Sideways kg  At
    mixed          0      201          214  6000 -3000 20000

    Pull from stock
    Piece  Length mm  Used  Left
    a           5850     1     0
    b           5500     1     0
    c           4800     1     0
    d           4550     1     0

    """
  expect_run(input, CommandResult { stdout })
}

test "three legs take their nearest spots, and an unrated point has no section" with scenarios {
  input = """
    tolerance 50
    stock a length 8000 count 1 rating 2000
    stock b length 7450 count 1 rating 2000
    stock c length 6950 count 1 rating 2000
    beam A from 0 0 20000 to 12000 0 20000 rating 2000
    beam B from 0 2000 20000 to 3000 5001 21001
    beam C at 9000 7000 20000
    bridle speakers at 5000 3500 14000 load 1400 from A B C

    """
  stdout = """
    Bridle speakers: 1400 kg, spread 64.8 degrees
    Apex wanted at 5000 3500 14000, hangs at 5040 3499 13995, 40 mm away
    Beam  Needed mm  Built mm  Tension kg  Upward kg  Rating kg  Pieces
    A          6946      6950         585        505       2000  1 x c
    B          7434      7450         657        617       2000  1 x b
    C          8016      8000         370        278       2000  1 x a

    Beam A: 505 kg down, rated 2000 kg
    Bridle    Along mm  Down kg  Sideways kg  At
    speakers      5000      505          295  5000 0 20000

    Beam B: 617 kg down
    Bridle    Along mm  Down kg  Sideways kg  At
    speakers      4360      617          224  3000 5001 21001

    Pull from stock
    Piece  Length mm  Used  Left
    a           8000     1     0
    b           7450     1     0
    c           6950     1     0

    """
  expect_run(input, CommandResult { stdout })
}

test "a bridle that would overload a beam is refused, and a later one may fill it" with scenarios {
  input = """
    tolerance 0
    stock s length 5000 count 4 rating 2000
    beam A from 0 0 20000 to 0 20000 20000
    beam B from 6000 0 20000 to 6000 20000 20000 rating 800
    bridle first at 3000 9000 16000 load 1000 from A B
    bridle heavy at 3000 6000 16000 load 602 from A B
    bridle last at 3000 3000 16000 load 600 from A B

    """
  stdout = """
    Bridle first: 1000 kg, spread 73.7 degrees
    Apex wanted at 3000 9000 16000, hangs at 3000 9000 16000, 0 mm away
    Beam  Needed mm  Built mm  Tension kg  Upward kg  Rating kg  Pieces
    A          5000      5000         625        500       2000  1 x s
    B          5000      5000         625        500       2000  1 x s

    Bridle last: 600 kg, spread 73.7 degrees
    Apex wanted at 3000 3000 16000, hangs at 3000 3000 16000, 0 mm away
    Beam  Needed mm  Built mm  Tension kg  Upward kg  Rating kg  Pieces
    A          5000      5000         375        300       2000  1 x s
    B          5000      5000         375        300       2000  1 x s

    Beam A: 800 kg down
    Bridle  Along mm  Down kg  Sideways kg  At
    last        3000      300          225  0 3000 20000
    first       9000      500          375  0 9000 20000

    Beam B: 800 kg down, rated 800 kg
    Bridle  Along mm  Down kg  Sideways kg  At
    last        3000      300          225  6000 3000 20000
    first       9000      500          375  6000 9000 20000

    Pull from stock
    Piece  Length mm  Used  Left
    s           5000     4     0

    """
  stderr = "bridle: heavy is refused: it would overload beam B with 801 kg in all, past its rating of 800 kg\n"
  expect_run(input, CommandResult { exit_code: 1, stdout, stderr })
}

test "pieces that would overload a beam give way to others" with scenarios {
  input = """
    tolerance 50
    stock long length 5040 count 1 rating 2000
    stock half length 2500 count 4 rating 2000
    beam A at 0 0 20000 rating 500
    beam B at 6000 0 20000 rating 500
    bridle even at 3000 0 16000 load 1000 from A B

    """
  stdout = """
    Bridle even: 1000 kg, spread 73.7 degrees
    Apex wanted at 3000 0 16000, hangs at 3000 0 16000, 0 mm away
    Beam  Needed mm  Built mm  Tension kg  Upward kg  Rating kg  Pieces
    A          5000      5000         625        500       2000  2 x half
    B          5000      5000         625        500       2000  2 x half

    Beam A: 500 kg down, rated 500 kg
    Bridle  Along mm  Down kg  Sideways kg  At
    even           0      500          375  0 0 20000

    Beam B: 500 kg down, rated 500 kg
    Bridle  Along mm  Down kg  Sideways kg  At
    even           0      500          375  6000 0 20000

    Pull from stock
    Piece  Length mm  Used  Left
    half        2500     4     0

    """
  expect_run(input, CommandResult { stdout })
}

test "a dead hang goes under either kind of beam, unless it would swing too far" with scenarios {
  input = """
    tolerance 50
    stock s length 4000 count 3 rating 2000
    stock light length 4010 count 1 rating 999
    beam A from 0 0 20000 to 10000 0 20000
    beam B at 0 9000 20000 rating 1000
    bridle near at 2000 50 15990 load 1000 from A
    bridle off at 4000 60 16000 load 500 from A
    bridle under at 0 9000 16000 load 1000 from B

    """
  stdout = """
    Bridle near: 1000 kg, spread 0.0 degrees
    Apex wanted at 2000 50 15990, hangs at 2000 0 16000, 51 mm away
    Beam  Needed mm  Built mm  Tension kg  Upward kg  Rating kg  Pieces
    A          4010      4000        1000       1000       2000  1 x s

    Bridle under: 1000 kg, spread 0.0 degrees
    Apex wanted at 0 9000 16000, hangs at 0 9000 16000, 0 mm away
    Beam  Needed mm  Built mm  Tension kg  Upward kg  Rating kg  Pieces
    B          4000      4000        1000       1000       2000  1 x s

    Beam A: 1000 kg down
    Bridle  Along mm  Down kg  Sideways kg  At
    near        2000     1000            0  2000 0 20000

    Beam B: 1000 kg down, rated 1000 kg
    Bridle  Along mm  Down kg  Sideways kg  At
    under          0     1000            0  0 9000 20000

    Pull from stock
    Piece  Length mm  Used  Left
    s           4000     2     1

    """
  stderr = "bridle: off is refused: its apex isn't under beam A, and would swing to 4000 0 16000\n"
  expect_run(input, CommandResult { exit_code: 1, stdout, stderr })
}

test "three legs hang from two parallel beams, with two at named spots" with scenarios {
  input = """
    tolerance 50
    stock steel-20ft length 6096 count 3 rating 2000
    stock steel-5ft length 1524 count 3 rating 2000
    beam west from 0 0 24000 to 0 30000 24000
    beam east from 9000 30000 24000 to 9000 0 24000
    beam w9 on west at 9000
    beam w15 on west at 15000
    bridle speakers at 4000 12000 18250 load 1000 from w9 w15 east

    """
  stdout = """
    Bridle speakers: 1000 kg, spread 77.0 degrees
    Apex wanted at 4000 12000 18250, hangs at 4000 12000 18250, 0 mm away
    Beam  Needed mm  Built mm  Tension kg  Upward kg  Rating kg  Pieces
    w9         7620      7620         369        278       2000  1 x steel-20ft + 1 x steel-5ft
    w15        7620      7620         369        278       2000  1 x steel-20ft + 1 x steel-5ft
    east       7620      7620         589        444       2000  1 x steel-20ft + 1 x steel-5ft

    Beam west: 556 kg down
    Bridle    Along mm  Down kg  Sideways kg  At
    speakers      9000      278          242  0 9000 24000
    speakers     15000      278          242  0 15000 24000

    Beam east: 444 kg down
    Bridle    Along mm  Down kg  Sideways kg  At
    speakers     18000      444          387  9000 12000 24000

    Pull from stock
    Piece       Length mm  Used  Left
    steel-20ft       6096     3     0
    steel-5ft        1524     3     0

    """
  expect_run(input, CommandResult { stdout })
}

test "a bridle hangs along one beam, between two named spots" with scenarios {
  input = """
    tolerance 50
    stock steel-20ft length 6096 count 1 rating 2000
    stock steel-10ft length 3048 count 1 rating 2000
    stock steel-5ft length 1524 count 3 rating 2000
    beam west from 0 0 24000 to 0 30000 24000
    beam w9 on west at 9000
    beam w15 on west at 15000
    bridle truss at 0 10650 19730 load 1000 from w15 w9
    bridle cable at 0 12000 22480 load 250 from west

    """
  stdout = """
    Bridle truss: 1000 kg, spread 66.7 degrees
    Apex wanted at 0 10650 19730, hangs at 0 10645 19734, 6 mm away
    Beam  Needed mm  Built mm  Tension kg  Upward kg  Rating kg  Pieces
    w15        6096      6096         392        274       2000  1 x steel-20ft
    w9         4578      4572         778        726       2000  1 x steel-10ft + 1 x steel-5ft

    Bridle cable: 250 kg, spread 0.0 degrees
    Apex wanted at 0 12000 22480, hangs at 0 12000 22476, 4 mm away
    Beam  Needed mm  Built mm  Tension kg  Upward kg  Rating kg  Pieces
    west       1520      1524         250        250       2000  1 x steel-5ft

    Beam west: 1250 kg down
    Bridle  Along mm  Down kg  Sideways kg  At
    truss       9000      726          280  0 9000 24000
    cable      12000      250            0  0 12000 24000
    truss      15000      274          280  0 15000 24000

    Pull from stock
    Piece       Length mm  Used  Left
    steel-20ft       6096     1     0
    steel-10ft       3048     1     0
    steel-5ft        1524     2     1

    """
  expect_run(input, CommandResult { stdout })
}

test "the other of two legs goes where the line from a named spot crosses its beam" with scenarios {
  input = """
    tolerance 50
    stock steel-20ft length 6096 count 2 rating 2000
    stock steel-5ft length 1524 count 1 rating 2000
    beam west from 0 0 24000 to 0 30000 24000
    beam east from 9000 30000 24000 to 9000 0 24000
    beam e20 on east at 20000
    bridle screen at 5550 11200 19140 load 750 from west e20

    """
  stdout = """
    Bridle screen: 750 kg, spread 87.3 degrees
    Apex wanted at 5550 11200 19140, hangs at 5536 11205 19131, 17 mm away
    Beam  Needed mm  Built mm  Tension kg  Upward kg  Rating kg  Pieces
    west       7625      7620         452        289       2000  1 x steel-20ft + 1 x steel-5ft
    e20        6080      6096         578        461       2000  1 x steel-20ft

    Beam west: 289 kg down
    Bridle  Along mm  Down kg  Sideways kg  At
    screen     13130      289          348  0 13130 24000

    Beam east: 461 kg down
    Bridle  Along mm  Down kg  Sideways kg  At
    screen     20000      461          348  9000 10000 24000

    Pull from stock
    Piece       Length mm  Used  Left
    steel-20ft       6096     2     0
    steel-5ft        1524     1     0

    """
  expect_run(input, CommandResult { stdout })
}

test "named spots on a sloping beam reach from end to end" with scenarios {
  input = """
    tolerance 50
    stock steel-10ft length 3048 count 3 rating 2000
    beam rafter from -2000 -1000 20000 to -11001 3003 23000
    beam foot on rafter at 0
    beam mid on rafter at 5149
    beam top on rafter at 10298
    beam spare on rafter at 7000
    bridle c at -11001 3003 19950 load 300 from top
    bridle b at -6500 1002 18450 load 200 from mid
    bridle a at -2000 -1000 16950 load 100 from foot

    """
  stdout = """
    Bridle c: 300 kg, spread 0.0 degrees
    Apex wanted at -11001 3003 19950, hangs at -11001 3003 19952, 2 mm away
    Beam  Needed mm  Built mm  Tension kg  Upward kg  Rating kg  Pieces
    top        3050      3048         300        300       2000  1 x steel-10ft

    Bridle b: 200 kg, spread 0.0 degrees
    Apex wanted at -6500 1002 18450, hangs at -6500 1002 18452, 2 mm away
    Beam  Needed mm  Built mm  Tension kg  Upward kg  Rating kg  Pieces
    mid        3050      3048         200        200       2000  1 x steel-10ft

    Bridle a: 100 kg, spread 0.0 degrees
    Apex wanted at -2000 -1000 16950, hangs at -2000 -1000 16952, 2 mm away
    Beam  Needed mm  Built mm  Tension kg  Upward kg  Rating kg  Pieces
    foot       3050      3048         100        100       2000  1 x steel-10ft

    Beam rafter: 600 kg down
    Bridle  Along mm  Down kg  Sideways kg  At
    a              0      100            0  -2000 -1000 20000
    b           5149      200            0  -6500 1002 21500
    c          10298      300            0  -11001 3003 23000

    Pull from stock
    Piece       Length mm  Used  Left
    steel-10ft       3048     3     0

    """
  expect_run(input, CommandResult { stdout })
}

test "a leg to a named spot doesn't slide to the apex" with scenarios {
  input = """
    tolerance 50
    stock steel-10ft length 3048 count 2 rating 2000
    beam west from 0 0 24000 to 0 30000 24000
    beam w9 on west at 9000
    bridle fixed at 0 9400 20950 load 500 from w9
    bridle free at 0 9400 20950 load 250 from west

    """
  stdout = """
    Bridle free: 250 kg, spread 0.0 degrees
    Apex wanted at 0 9400 20950, hangs at 0 9400 20952, 2 mm away
    Beam  Needed mm  Built mm  Tension kg  Upward kg  Rating kg  Pieces
    west       3050      3048         250        250       2000  1 x steel-10ft

    Beam west: 250 kg down
    Bridle  Along mm  Down kg  Sideways kg  At
    free        9400      250            0  0 9400 24000

    Pull from stock
    Piece       Length mm  Used  Left
    steel-10ft       3048     1     1

    """
  stderr =
    "bridle: fixed is refused: its apex isn't under beam w9, and would swing to 0 9000 20924\n"
  expect_run(input, CommandResult { exit_code: 1, stdout, stderr })
}

test "legs to a beam's named spots all count toward its rating" with scenarios {
  input = """
    tolerance 0
    stock s length 5000 count 4 rating 2000
    beam A from 0 0 20000 to 0 20000 20000 rating 1500
    beam a3 on A at 3000
    beam a9 on A at 9000
    bridle first at 0 15000 15000 load 500 from A
    bridle heavy at 0 6000 16000 load 1001 from a3 a9
    bridle full at 0 6000 16000 load 1000 from a9 a3
    bridle last at 0 15000 15000 load 1 from A

    """
  stdout = """
    Bridle first: 500 kg, spread 0.0 degrees
    Apex wanted at 0 15000 15000, hangs at 0 15000 15000, 0 mm away
    Beam  Needed mm  Built mm  Tension kg  Upward kg  Rating kg  Pieces
    A          5000      5000         500        500       2000  1 x s

    Bridle full: 1000 kg, spread 73.7 degrees
    Apex wanted at 0 6000 16000, hangs at 0 6000 16000, 0 mm away
    Beam  Needed mm  Built mm  Tension kg  Upward kg  Rating kg  Pieces
    a9         5000      5000         625        500       2000  1 x s
    a3         5000      5000         625        500       2000  1 x s

    Beam A: 1500 kg down, rated 1500 kg
    Bridle  Along mm  Down kg  Sideways kg  At
    full        3000      500          375  0 3000 20000
    full        9000      500          375  0 9000 20000
    first      15000      500            0  0 15000 20000

    Pull from stock
    Piece  Length mm  Used  Left
    s           5000     3     1

    """
  stderr = """
    bridle: heavy is refused: it would overload beam A with 1501 kg in all, past its rating of 1500 kg
    bridle: last is refused: it would overload beam A with 1501 kg in all, past its rating of 1500 kg

    """
  expect_run(input, CommandResult { exit_code: 1, stdout, stderr })
}

test "a bridle to two names for one place, or to three on one beam, is refused" with scenarios {
  with_tool(() => {
    beam = "beam S from -3000 -1000 4000 to 3000 1001 4500\nbeam P on S at 1000\n"
    expect_refusal(
      "{beam}beam Q on S at 1000\nbridle M at -2054 -685 0 load 10 from P Q",
      "seen from above, its beam points are in one spot, or nearly, so the legs' tensions can't be known",
    )
    expect_refusal(
      "{beam}beam Q on S at 5000\nbridle M at 0 0 0 load 10 from P S Q",
      "seen from above, its beam points are in one line, or nearly, so the legs' tensions can't be known",
    )
  })
}

test "a spot on a spot, with a taken name or before its beam's start is a mistake" with scenarios {
  west = """
    tolerance 50
    stock steel-10ft length 3048 count 2 rating 2000
    beam west from 0 0 24000 to 0 30000 24000

    """
  (lines, message) = each(
    (
      "beam w9 on west at 9000\nbeam w10 on w9 at 0\nbridle cable at 0 9000 20950 load 250 from w10\n",
      "line 5: a spot has to be on a straight beam, and w9 isn't one",
    ),
    (
      "beam west on west at 9000\nbridle cable at 0 9000 20950 load 250 from west\n",
      "line 4: beam west is defined twice",
    ),
    (
      "beam w9 on west at -1\nbridle cable at 0 0 20950 load 250 from w9\n",
      "line 4: a distance along beam west is a whole number from 0 to 30000, not -1",
    ),
  )
  expect_run(west + lines, CommandResult { exit_code: 2, stderr: "bridle: {message}\n" })
}

test "a weight in pounds is a mistake" with scenarios {
  input = """
    tolerance 5
    stock s length 2000 count 1 rating 2000#
    beam A at 0 0 10000
    bridle m at 0 0 8000 load 1500 from A

    """
  stderr = "bridle: line 2: a # can't touch the word before it: weights are in kilograms, and a comment needs a space before it\n"
  expect_run(input, CommandResult { exit_code: 2, stderr })
}

test "three spots that are nearly in line are refused" with scenarios {
  input = """
    tolerance 5
    stock c length 9179 count 1 rating 1000
    stock a length 8732 count 1 rating 1000
    stock b length 8016 count 1 rating 350
    beam A at 0 5000 20000
    beam B at 4000 5004 20000
    beam C at 8000 5000 20000
    bridle m at 3500 5000 12000 load 1000 from A B C

    """
  stderr = "bridle: m is refused: seen from above, its beam points are in one line, or nearly, so the legs' tensions can't be known\n"
  expect_run(input, CommandResult { exit_code: 1, stderr })
}

test "spots may be just over a twentieth of the longest leg from a line, and no less"
    with scenarios {
  input = """
    #Spots 500 mm apart, and 500 mm from a line. Don't write 2000# for pounds.
    tolerance 5 #mm
    stock outer length 9999 count 8 rating 2000
    stock middle length 8002 count 2 rating 2000
    beam A at 0 0 20000
    beam B at 500 0 20000
    beam C at 6000 500 20000
    beam D at 12000 0 20000
    bridle two-at-limit at 250 0 10003 load 1000 from A B
    bridle two-past at 250 0 10004 load 1000 from A B
    bridle three-at-limit at 6000 200 12003 load 1000 from A C D
    bridle three-past at 6000 200 12004 load 1000 from A C D

    """
  stdout = """
    Bridle two-past: 1000 kg, spread 2.9 degrees
    Apex wanted at 250 0 10004, hangs at 250 0 10004, 0 mm away
    Beam  Needed mm  Built mm  Tension kg  Upward kg  Rating kg  Pieces
    A          9999      9999         501        500       2000  1 x outer
    B          9999      9999         501        500       2000  1 x outer

    Bridle three-past: 1000 kg, spread 73.7 degrees
    Apex wanted at 6000 200 12004, hangs at 6000 198 12004, 2 mm away
    Beam  Needed mm  Built mm  Tension kg  Upward kg  Rating kg  Pieces
    A          9999      9999         378        302       2000  1 x outer
    C          8002      8002         397        396       2000  1 x middle
    D          9999      9999         378        302       2000  1 x outer

    Pull from stock
    Piece   Length mm  Used  Left
    outer        9999     4     4
    middle       8002     1     1

    """
  stderr = """
    bridle: two-at-limit is refused: seen from above, its beam points are in one spot, or nearly, so the legs' tensions can't be known
    bridle: three-at-limit is refused: seen from above, its beam points are in one line, or nearly, so the legs' tensions can't be known

    """
  expect_run(input, CommandResult { exit_code: 1, stdout, stderr })
}

test "a leg takes light pieces that would do, though a retry asked for heavy ones" with scenarios {
  input = """
    tolerance 100
    stock light-1500 length 1500 count 10 rating 1000
    stock light-600 length 600 count 10 rating 1000
    stock light-3000 length 3000 count 10 rating 1000
    stock heavy-1500 length 1500 count 1 rating 2000
    stock heavy-600 length 600 count 4 rating 2000
    stock link length 95 count 10 rating 1000
    beam A at 0 0 20000
    beam B at 3000 0 20000
    bridle truss at 1200 0 16300 load 1502 from A B
    bridle motor at 0 0 18500 load 1500 from A

    """
  stdout = """
    Bridle truss: 1502 kg, spread 43.3 degrees
    Apex wanted at 1200 0 16300, hangs at 1095 0 16257, 113 mm away
    Beam  Needed mm  Built mm  Tension kg  Upward kg  Rating kg  Pieces
    A          3890      3900         994        954       1000  1 x light-1500 + 4 x light-600
    B          4115      4200         616        548       1000  1 x light-3000 + 2 x light-600

    Bridle motor: 1500 kg, spread 0.0 degrees
    Apex wanted at 0 0 18500, hangs at 0 0 18500, 0 mm away
    Beam  Needed mm  Built mm  Tension kg  Upward kg  Rating kg  Pieces
    A          1500      1500        1500       1500       2000  1 x heavy-1500

    Pull from stock
    Piece       Length mm  Used  Left
    light-1500       1500     1     9
    light-600         600     6     4
    light-3000       3000     1     9
    heavy-1500       1500     1     0

    """
  expect_run(input, CommandResult { stdout })
}

test "a leg takes light pieces that would do, though the legs compete for them" with scenarios {
  input = """
    tolerance 0
    stock light length 2000 count 4 rating 800
    stock heavy length 2000 count 1 rating 2000
    stock mid length 1500 count 3 rating 800
    stock short length 500 count 2 rating 800
    beam A at 0 0 10000
    beam B at 6000 0 10000
    bridle truss at 3000 0 6000 load 1000 from A B
    bridle motor at 0 0 8000 load 1500 from A

    """
  stdout = """
    Bridle truss: 1000 kg, spread 73.7 degrees
    Apex wanted at 3000 0 6000, hangs at 3000 0 6000, 0 mm away
    Beam  Needed mm  Built mm  Tension kg  Upward kg  Rating kg  Pieces
    A          5000      5000         625        500        800  1 x light + 2 x mid
    B          5000      5000         625        500        800  2 x light + 2 x short

    Bridle motor: 1500 kg, spread 0.0 degrees
    Apex wanted at 0 0 8000, hangs at 0 0 8000, 0 mm away
    Beam  Needed mm  Built mm  Tension kg  Upward kg  Rating kg  Pieces
    A          2000      2000        1500       1500       2000  1 x heavy

    Pull from stock
    Piece  Length mm  Used  Left
    light       2000     3     1
    heavy       2000     1     0
    mid         1500     2     1
    short        500     2     0

    """
  expect_run(input, CommandResult { stdout })
}

test "two legs are hung on a short and a long choice that no retry tries" with scenarios {
  input = """
    tolerance 50
    stock steel-20ft length 6096 count 1 rating 2000
    stock steel-10ft length 3048 count 3 rating 2000
    stock steel-5ft length 1524 count 2 rating 2000
    stock sling-2ft length 610 count 4 rating 2000
    stock link length 95 count 5 rating 2000
    beam A at 0 0 24000
    beam B at 2000 0 24000
    bridle truss at 400 0 19400 load 1000 from A B

    """
  stdout = """
    Bridle truss: 1000 kg, spread 24.2 degrees
    Apex wanted at 400 0 19400, hangs at 328 0 19440, 82 mm away
    Beam  Needed mm  Built mm  Tension kg  Upward kg  Rating kg  Pieces
    A          4617      4572         839        836       2000  1 x steel-10ft + 1 x steel-5ft
    B          4870      4857         175        164       2000  1 x steel-10ft + 1 x steel-5ft + 3 x link

    Pull from stock
    Piece       Length mm  Used  Left
    steel-10ft       3048     2     1
    steel-5ft        1524     2     0
    link               95     3     2

    """
  expect_run(input, CommandResult { stdout })
}

test "two legs are hung though the closest pieces hang too far away" with scenarios {
  input = """
    tolerance 50
    stock steel-20ft length 6096 count 1 rating 2000
    stock steel-10ft length 3048 count 3 rating 2000
    stock steel-5ft length 1524 count 2 rating 2000
    stock sling-2ft length 610 count 5 rating 2000
    stock link length 95 count 5 rating 2000
    beam A at 0 0 24000
    beam B at 3000 0 24000
    bridle truss at 1800 0 19100 load 1000 from A B

    """
  stdout = """
    Bridle truss: 1000 kg, spread 34.1 degrees
    Apex wanted at 1800 0 19100, hangs at 1730 0 19115, 72 mm away
    Beam  Needed mm  Built mm  Tension kg  Upward kg  Rating kg  Pieces
    A          5220      5182         450        423       2000  1 x steel-10ft + 1 x steel-5ft + 1 x sling-2ft
    B          5045      5047         596        577       2000  1 x steel-10ft + 1 x steel-5ft + 5 x link

    Pull from stock
    Piece       Length mm  Used  Left
    steel-10ft       3048     2     1
    steel-5ft        1524     2     0
    sling-2ft         610     1     4
    link               95     5     0

    """
  expect_run(input, CommandResult { stdout })
}

test "a beam may carry a pull of exactly its rating, between two that end in a half"
    with scenarios {
  input = """
    tolerance 25
    stock long length 9320 count 1 rating 2000
    stock middle length 8700 count 1 rating 2000
    stock short length 6355 count 1 rating 2000
    beam A at 0 0 20000
    beam B at 0 8000 20000 rating 225
    beam C at 8000 0 20000
    bridle m at 1100 1800 14000 load 1000 from A B C

    """
  stdout = """
    Bridle m: 1000 kg, spread 77.7 degrees
    Apex wanted at 1100 1800 14000, hangs at 1095 1794 14003, 8 mm away
    Beam  Needed mm  Built mm  Tension kg  Upward kg  Rating kg  Pieces
    A          6360      6355         677        639       2000  1 x short
    B          8698      8700         326        224       2000  1 x middle
    C          9319      9320         213        137       2000  1 x long

    Beam B: 224 kg down, rated 225 kg
    Bridle  Along mm  Down kg  Sideways kg  At
    m              0      224          236  0 8000 20000

    Pull from stock
    Piece   Length mm  Used  Left
    long         9320     1     0
    middle       8700     1     0
    short        6355     1     0

    """
  expect_run(input, CommandResult { stdout })
}

test "input that can't be read exits with 2, and prints no sheet" with scenarios {
  with_tool(() => {
    expect run_command("x")
      == CommandResult { exit_code: 2, stderr: "bridle: \"x\": no such file or folder\n" }
    expect run_command("", input: "{roof}{three_legs}beam D") == CommandResult {
      exit_code: 2,
      stderr: "bridle: line 8: expected: beam NAME at X Y Z [rating KG], or beam NAME from X Y Z to X Y Z [rating KG], or beam NAME on BEAM at MM\n",
    }

    expect run_command("", input: "") == CommandResult {
      exit_code: 2,
      stderr: "bridle: the file needs a line like: tolerance MM\n",
    }
  })
}

test "output that's lost exits with 3" with scenarios {
  with_tool(() => {
    process = start_command("show.rig")
    process.close_output()
    expect process.wait_for_exit(1m) == 3
  })
}

// Every name is different, and the stock is in no order, with two kinds of one length.
fn random_rig(edit rng: random.Rng) -> Rig {
  var lengths: List<Int> = [6096, 3048, 1524, 762, 610, 610, 95, 33]
  rng.shuffle(edit lengths)
  stock = List.filled_by(lengths.size, at => Kind {
    name: ["steel-{at}", "鋼索{at}", "{at}"][at % 3],
    length: lengths[at],
    count: rng.below([20, 200][rng.below(2)]),
    rating: 1000 + rng.below(2000),
  })

  bridles = List.filled_by(25, at => {
    bridle = random_bridle(edit rng)
    spots = bridle.spots.map(spot => spot_at("{spot.beam.name}{at}", spot.at))

    // An apex that's close under its beams is usually too wide.
    apex = point(rng.below(5), -rng.below(5), if at % 5 == 0 { spots[1].at.z - 500 } else { -7 })
    Bridle { name: "M{at}", apex, load: bridle.load, spots }
  })

  apex_tolerance: Tolerance? = if rng.below(3) == 0 { rng.below(200) } else { none }
  beams = bridles.flat_map(bridle => bridle.spots.map(spot => spot.beam))
  Rig { tolerance: [10, 50, 400][rng.below(3)], apex_tolerance, stock, beams, bridles }
}

// Returns a named spot near `y` on a beam of `random_arena`. B2@500 is 500 mm along B2.
fn target_near(beam: Beam, y: Int) -> Target {
  if not beam.is_straight() { return :beam(beam) }

  along = min((y - beam.from.y).abs(), placement.length_of(beam))
  :spot(placement.named_spot("{beam.name}@{along}", beam, along))
}

// Names a spot in place of some of the beams, or spots on either side of the apex on the first.
fn name_spots(beams: [Beam], apex: Point, edit rng: random.Rng) -> List<Target> {
  var targets = beams.map(beam => match rng.below(2) {
    0 => Target.beam(beam)
    else => target_near(beam, apex.y)
  })

  if targets.size < 3 and rng.below(2) == 0 {
    if rng.below(4) > 0 {
      targets[0] = target_near(beams[0], apex.y - 1000 - rng.below(2000))
    }

    targets.push_unique(target_near(beams[0], apex.y + 1000 + rng.below(2000)))
  }

  targets
}

// The bridles share a few beams, which are listed in no order. Some slope, and some are points.
fn random_arena(edit rng: random.Rng, has_named_spots: Bool = false) -> Rig {
  var beams = List.filled_by(6, at => {
    from = point(5000 * at - 12_000, -9000, 9000)
    to = point(from.x + 1000 * rng.below(2), 9000, 9000 + 1500 * rng.below(2))
    rating: Weight? = if rng.below(3) == 0 { none } else { 1 + rng.below(4000) }
    ends = [(from, to), (to, from), (from, to), (from, from)][rng.below(4)]
    Beam { name: "B{at}", from: ends.0, to: ends.1, rating }
  })

  bridles = List.filled_by(25, at => {
    first = rng.below(4)
    var named = copy beams[first..first + 1 + rng.below(3)]
    x = named[0].from.x + if named.size == 1 { 0 } else { rng.below(5000) }
    apex = point(x, 3000 * rng.below(7) - 9000, rng.below(3000))
    rng.shuffle(edit named)
    targets = if has_named_spots {
      name_spots(named, apex, edit rng)
    } else {
      named.map(beam => Target.beam(beam))
    }

    Bridle {
      name: "M{at}",
      apex,
      load: 1 + rng.below(1500),
      spots: placement.find_spots(apex, targets),
    }
  })

  rng.shuffle(edit beams)
  Rig { ..random_rig(edit rng), beams, bridles }
}

fn rig_text(rig: Rig) -> Text {
  var text = "tolerance {rig.tolerance}\n"
  for kind in rig.stock {
    text.add("stock {kind.name} length {kind.length} count {kind.count} rating {kind.rating}\n")
  }

  for beam in rig.beams {
    place = if beam.from == beam.to { "at {beam.from}" } else { "from {beam.from} to {beam.to}" }
    rated = if beam.rating is some(rating) { " rating {rating}" } else { "" }
    text.add("beam {beam.name} {place}{rated}\n")
  }

  for name in Set.of(
    rig.bridles.flat_map(bridle => bridle.spots.filter_map(spot => spot.own_name))
  ) {
    (beam, some(along)) = name.cut('@') else never
    text.add("beam {name} on {beam} at {along}\n")
  }

  for bridle in rig.bridles {
    from = bridle.spots.map(spot => spot.name()).join(" ")
    text.add("bridle {bridle.name} at {bridle.apex} load {bridle.load} from {from}\n")
  }

  if rig.apex_tolerance is some(limit) { text.add("apex-tolerance {limit}\n") }
  text
}

test "a rigger who builds from the printed sheet keeps every rule" with scenarios {
  set_time_limit(120s)
  with_tool(() => {
    var rng = random.new(7), hung = 0, too_wide = 0
    for _ in 0..30 {
      rig = random_rig(edit rng)
      run = run_command("", input: rig_text(rig))
      page = printed.read(run.stdout)
      printed.expect_to_keep_rules(page, rig)
      printed.expect_to_match_plan(page, rig)

      // Each bridle is either on the sheet or refused by name, and never both.
      refused = rig.bridles.filter(bridle => not page.sections.any(it => it.name == bridle.name))
      expect run.stderr.lines().map(line => "{line.words().get(1) else ""}")
        == refused.map(bridle => bridle.name)
      expect run.exit_code == if refused.is_empty() { 0 } else { 1 }
      hung += page.sections.size
      too_wide += refused.count(bridle => printed.degrees(bridle.apex, bridle.spots) > 120.0)
    }

    expect hung > 250 and too_wide > 30
  })
}

test "a show on whole beams keeps each within its rating, and lists its legs" with scenarios {
  set_time_limit(120s)
  with_tool(() => {
    var rng = random.new(17), rows = 0, dead_hangs = 0, overloads = 0
    for _ in 0..30 {
      rig = random_arena(edit rng)
      run = run_command("", input: rig_text(rig))
      page = printed.read(run.stdout)
      printed.expect_to_keep_rules(page, rig)
      printed.expect_to_match_plan(page, rig)
      rows += page.beams.sum(beam => beam.lines.size)
      dead_hangs += page.sections.count(section => section.legs.size == 1)
      overloads += run.stderr.count("overload")
    }

    expect rows > 300 and dead_hangs > 30 and overloads > 30
  })
}

test "a show with named spots keeps each beam within its rating, and lists its legs"
    with scenarios {
  set_time_limit(120s)
  with_tool(() => {
    var rng = random.new(19), named_legs = 0, sharing = 0, overloads = 0
    for _ in 0..30 {
      rig = random_arena(edit rng, has_named_spots: true)
      run = run_command("", input: rig_text(rig))
      page = printed.read(run.stdout)
      printed.expect_to_keep_rules(page, rig)
      printed.expect_to_match_plan(page, rig)
      for section in page.sections {
        named_legs += section.legs.count(leg => leg.beam.has('@'))
        if Set.of(section.legs.map(leg => leg.beam.cut('@').0)).size < section.legs.size {
          sharing += 1
        }
      }

      overloads += run.stderr.count("overload")
    }

    expect named_legs > 150 and sharing > 30 and overloads > 30
  })
}
