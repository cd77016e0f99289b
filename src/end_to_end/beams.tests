// Where legs go on their beams, and the beams' sections of the sheet.
import server/scenarios { CommandResult }
import ../main { expect_run }

test "each beam that has a leg gets a section, with its rows in order along it" with scenarios {
  input = """
    tolerance 50
    stock s20 length 6096 count 5 rating 2000
    stock s10 length 3048 count 2 rating 2000
    stock s5 length 1524 count 2 rating 2000
    stock s2 length 610 count 4 rating 2000
    beam west from 0 0 24000 to 0 30000 24000 rating 3000
    beam middle from 9000 30000 24000 to 9000 0 24000 rating 3000
    beam east from 18000 0 24000 to 18000 30000 24000
    beam spare from 27000 0 24000 to 27000 30000 24000 rating 3000
    bridle truss at 3350 8000 18900 load 1000 from west middle
    bridle screen at 14450 12500 19100 load 750 from east middle
    bridle cable at 9000 8000 20950 load 250 from middle

    """
  stdout = """
    Bridle truss: 1000 kg, spread 81.2 degrees
    Apex wanted at 3350 8000 18900, hangs at 3339 8000 18900, 11 mm away
    Beam    Needed mm  Built mm  Tension kg  Upward kg  Rating kg  Pieces
    west         6102      6096         752        629       2000  1 x s20
    middle       7611      7620         555        371       2000  1 x s20 + 1 x s5

    Bridle screen: 750 kg, spread 83.8 degrees
    Apex wanted at 14450 12500 19100, hangs at 14409 12500 19074, 49 mm away
    Beam    Needed mm  Built mm  Tension kg  Upward kg  Rating kg  Pieces
    east         6051      6096         558        451       2000  1 x s20
    middle       7329      7316         445        299       2000  1 x s20 + 2 x s2

    Bridle cable: 250 kg, spread 0.0 degrees
    Apex wanted at 9000 8000 20950, hangs at 9000 8000 20952, 2 mm away
    Beam    Needed mm  Built mm  Tension kg  Upward kg  Rating kg  Pieces
    middle       3050      3048         250        250       2000  1 x s10

    Beam west: 629 kg down, rated 3000 kg
    Bridle  Along mm  Down kg  Sideways kg  At
    truss       8000      629          412  0 8000 24000

    Beam middle: 920 kg down, rated 3000 kg
    Bridle  Along mm  Down kg  Sideways kg  At
    screen     17500      299          329  9000 12500 24000
    truss      22000      371          412  9000 8000 24000
    cable      22000      250            0  9000 8000 24000

    Beam east: 451 kg down
    Bridle  Along mm  Down kg  Sideways kg  At
    screen     12500      451          329  18000 12500 24000

    Pull from stock
    Piece  Length mm  Used  Left
    s20         6096     4     1
    s10         3048     1     1
    s5          1524     1     1
    s2           610     2     2

    """
  expect_run(input, CommandResult { stdout })
}

test "the order of two legs on skewed beams decides their spots" with scenarios {
  input = """
    tolerance 30
    stock a length 7220 count 1 rating 2000
    stock b length 7130 count 1 rating 2000
    stock c length 6590 count 1 rating 2000
    stock d length 6500 count 1 rating 2000
    beam A from 0 0 20000 to 1000 20000 21000
    beam B from 7000 0 20000 to 12000 20000 20000
    bridle one at 4000 9000 15000 load 1000 from A B
    bridle two at 4000 9000 15000 load 1000 from B A

    """
  stdout = """
    Bridle one: 1000 kg, spread 79.0 degrees
    Apex wanted at 4000 9000 15000, hangs at 3983 9001 15000, 17 mm away
    Beam  Needed mm  Built mm  Tension kg  Upward kg  Rating kg  Pieces
    A          6509      6500         735        617       2000  1 x d
    B          7208      7220         553        383       2000  1 x a

    Bridle two: 1000 kg, spread 78.8 degrees
    Apex wanted at 4000 9000 15000, hangs at 4016 8996 14994, 18 mm away
    Beam  Needed mm  Built mm  Tension kg  Upward kg  Rating kg  Pieces
    B          7137      7130         562        394       2000  1 x b
    A          6576      6590         726        606       2000  1 x c

    Beam A: 1223 kg down
    Bridle  Along mm  Down kg  Sideways kg  At
    one         9200      617          399  459 9177 20459
    two         9902      606          400  494 9877 20494

    Beam B: 777 kg down
    Bridle  Along mm  Down kg  Sideways kg  At
    two         8004      394          400  8941 7765 20000
    one         9010      383          399  9185 8741 20000

    Pull from stock
    Piece  Length mm  Used  Left
    a           7220     1     0
    b           7130     1     0
    c           6590     1     0
    d           6500     1     0

    """
  expect_run(input, CommandResult { stdout })
}

test "two legs swap roles if the line misses the second beam, or that's a point" with scenarios {
  input = """
    tolerance 50
    stock a length 5850 count 1 rating 2000
    stock b length 5500 count 1 rating 2000
    stock c length 4800 count 1 rating 2000
    stock d length 4550 count 1 rating 2000
    beam long from 0 -20000 20000 to 0 20000 20000
    beam short from 6000 0 20000 to 6000 10000 20000
    beam eye at 6000 -3000 20000 rating 800
    bridle past at 3500 11000 16000 load 1000 from long short
    bridle mixed at 2000 -4501 16000 load 600 from long eye

    """
  stdout = """
    Bridle past: 1000 kg, spread 77.4 degrees
    Apex wanted at 3500 11000 16000, hangs at 3518 10993 16013, 23 mm away
    Beam   Needed mm  Built mm  Tension kg  Upward kg  Rating kg  Pieces
    long        5496      5500         571        414       2000  1 x b
    short       4822      4800         706        586       2000  1 x c

    Bridle mixed: 600 kg, spread 74.9 degrees
    Apex wanted at 2000 -4501 16000, hangs at 2012 -4496 15990, 16 mm away
    Beam  Needed mm  Built mm  Tension kg  Upward kg  Rating kg  Pieces
    long       4535      4550         453        399       2000  1 x d
    eye        5853      5850         294        201       2000  1 x a

    Beam long: 813 kg down
    Bridle  Along mm  Down kg  Sideways kg  At
    mixed      14749      399          214  0 -5251 20000
    past       32400      414          394  0 12400 20000

    Beam short: 586 kg down
    Bridle  Along mm  Down kg  Sideways kg  At
    past       10000      586          394  6000 10000 20000

    Beam eye: 201 kg down, rated 800 kg
    Bridle  Along mm  Down kg  Sideways kg  At
    mixed          0      201          214  6000 -3000 20000

    Pull from stock
    Piece  Length mm  Used  Left
    a           5850     1     0
    b           5500     1     0
    c           4800     1     0
    d           4550     1     0

    """
  expect_run(input, CommandResult { stdout })
}

test "three legs take their nearest spots, and an unrated point has no section" with scenarios {
  input = """
    tolerance 50
    stock a length 8000 count 1 rating 2000
    stock b length 7450 count 1 rating 2000
    stock c length 6950 count 1 rating 2000
    beam A from 0 0 20000 to 12000 0 20000 rating 2000
    beam B from 0 2000 20000 to 3000 5001 21001
    beam C at 9000 7000 20000
    bridle speakers at 5000 3500 14000 load 1400 from A B C

    """
  stdout = """
    Bridle speakers: 1400 kg, spread 64.8 degrees
    Apex wanted at 5000 3500 14000, hangs at 5040 3499 13995, 40 mm away
    Beam  Needed mm  Built mm  Tension kg  Upward kg  Rating kg  Pieces
    A          6946      6950         585        505       2000  1 x c
    B          7434      7450         657        617       2000  1 x b
    C          8016      8000         370        278       2000  1 x a

    Beam A: 505 kg down, rated 2000 kg
    Bridle    Along mm  Down kg  Sideways kg  At
    speakers      5000      505          295  5000 0 20000

    Beam B: 617 kg down
    Bridle    Along mm  Down kg  Sideways kg  At
    speakers      4360      617          224  3000 5001 21001

    Pull from stock
    Piece  Length mm  Used  Left
    a           8000     1     0
    b           7450     1     0
    c           6950     1     0

    """
  expect_run(input, CommandResult { stdout })
}

test "a dead hang goes under either kind of beam, unless it would swing too far" with scenarios {
  input = """
    tolerance 50
    stock s length 4000 count 3 rating 2000
    stock light length 4010 count 1 rating 999
    beam A from 0 0 20000 to 10000 0 20000
    beam B at 0 9000 20000 rating 1000
    bridle near at 2000 50 15990 load 1000 from A
    bridle off at 4000 60 16000 load 500 from A
    bridle under at 0 9000 16000 load 1000 from B

    """
  stdout = """
    Bridle near: 1000 kg, spread 0.0 degrees
    Apex wanted at 2000 50 15990, hangs at 2000 0 16000, 51 mm away
    Beam  Needed mm  Built mm  Tension kg  Upward kg  Rating kg  Pieces
    A          4010      4000        1000       1000       2000  1 x s

    Bridle under: 1000 kg, spread 0.0 degrees
    Apex wanted at 0 9000 16000, hangs at 0 9000 16000, 0 mm away
    Beam  Needed mm  Built mm  Tension kg  Upward kg  Rating kg  Pieces
    B          4000      4000        1000       1000       2000  1 x s

    Beam A: 1000 kg down
    Bridle  Along mm  Down kg  Sideways kg  At
    near        2000     1000            0  2000 0 20000

    Beam B: 1000 kg down, rated 1000 kg
    Bridle  Along mm  Down kg  Sideways kg  At
    under          0     1000            0  0 9000 20000

    Pull from stock
    Piece  Length mm  Used  Left
    s           4000     2     1

    """
  stderr = "bridle: off is refused: its apex isn't under beam A, and would swing to 4000 0 16000\n"
  expect_run(input, CommandResult { exit_code: 1, stdout, stderr })
}
