// Legs to named spots.
import server/scenarios { CommandResult }
import ../main { expect_refusal, expect_run, with_tool }

test "three legs hang from two parallel beams, with two at named spots" with scenarios {
  input = """
    tolerance 50
    stock steel-20ft length 6096 count 3 rating 2000
    stock steel-5ft length 1524 count 3 rating 2000
    beam west from 0 0 24000 to 0 30000 24000
    beam east from 9000 30000 24000 to 9000 0 24000
    beam w9 on west at 9000
    beam w15 on west at 15000
    bridle speakers at 4000 12000 18250 load 1000 from w9 w15 east

    """
  stdout = """
    Bridle speakers: 1000 kg, spread 77.0 degrees
    Apex wanted at 4000 12000 18250, hangs at 4000 12000 18250, 0 mm away
    Beam  Needed mm  Built mm  Tension kg  Upward kg  Rating kg  Pieces
    w9         7620      7620         369        278       2000  1 x steel-20ft + 1 x steel-5ft
    w15        7620      7620         369        278       2000  1 x steel-20ft + 1 x steel-5ft
    east       7620      7620         589        444       2000  1 x steel-20ft + 1 x steel-5ft

    Beam west: 556 kg down
    Bridle    Along mm  Down kg  Sideways kg  At
    speakers      9000      278          242  0 9000 24000
    speakers     15000      278          242  0 15000 24000

    Beam east: 444 kg down
    Bridle    Along mm  Down kg  Sideways kg  At
    speakers     18000      444          387  9000 12000 24000

    Pull from stock
    Piece       Length mm  Used  Left
    steel-20ft       6096     3     0
    steel-5ft        1524     3     0

    """
  expect_run(input, CommandResult { stdout })
}

test "a bridle hangs along one beam, between two named spots" with scenarios {
  input = """
    tolerance 50
    stock steel-20ft length 6096 count 1 rating 2000
    stock steel-10ft length 3048 count 1 rating 2000
    stock steel-5ft length 1524 count 3 rating 2000
    beam west from 0 0 24000 to 0 30000 24000
    beam w9 on west at 9000
    beam w15 on west at 15000
    bridle truss at 0 10650 19730 load 1000 from w15 w9
    bridle cable at 0 12000 22480 load 250 from west

    """
  stdout = """
    Bridle truss: 1000 kg, spread 66.7 degrees
    Apex wanted at 0 10650 19730, hangs at 0 10645 19734, 6 mm away
    Beam  Needed mm  Built mm  Tension kg  Upward kg  Rating kg  Pieces
    w15        6096      6096         392        274       2000  1 x steel-20ft
    w9         4578      4572         778        726       2000  1 x steel-10ft + 1 x steel-5ft

    Bridle cable: 250 kg, spread 0.0 degrees
    Apex wanted at 0 12000 22480, hangs at 0 12000 22476, 4 mm away
    Beam  Needed mm  Built mm  Tension kg  Upward kg  Rating kg  Pieces
    west       1520      1524         250        250       2000  1 x steel-5ft

    Beam west: 1250 kg down
    Bridle  Along mm  Down kg  Sideways kg  At
    truss       9000      726          280  0 9000 24000
    cable      12000      250            0  0 12000 24000
    truss      15000      274          280  0 15000 24000

    Pull from stock
    Piece       Length mm  Used  Left
    steel-20ft       6096     1     0
    steel-10ft       3048     1     0
    steel-5ft        1524     2     1

    """
  expect_run(input, CommandResult { stdout })
}

test "the other of two legs goes where the line from a named spot crosses its beam" with scenarios {
  input = """
    tolerance 50
    stock steel-20ft length 6096 count 2 rating 2000
    stock steel-5ft length 1524 count 1 rating 2000
    beam west from 0 0 24000 to 0 30000 24000
    beam east from 9000 30000 24000 to 9000 0 24000
    beam e20 on east at 20000
    bridle screen at 5550 11200 19140 load 750 from west e20

    """
  stdout = """
    Bridle screen: 750 kg, spread 87.3 degrees
    Apex wanted at 5550 11200 19140, hangs at 5536 11205 19131, 17 mm away
    Beam  Needed mm  Built mm  Tension kg  Upward kg  Rating kg  Pieces
    west       7625      7620         452        289       2000  1 x steel-20ft + 1 x steel-5ft
    e20        6080      6096         578        461       2000  1 x steel-20ft

    Beam west: 289 kg down
    Bridle  Along mm  Down kg  Sideways kg  At
    screen     13130      289          348  0 13130 24000

    Beam east: 461 kg down
    Bridle  Along mm  Down kg  Sideways kg  At
    screen     20000      461          348  9000 10000 24000

    Pull from stock
    Piece       Length mm  Used  Left
    steel-20ft       6096     2     0
    steel-5ft        1524     1     0

    """
  expect_run(input, CommandResult { stdout })
}

test "named spots on a sloping beam reach from end to end" with scenarios {
  input = """
    tolerance 50
    stock steel-10ft length 3048 count 3 rating 2000
    beam rafter from -2000 -1000 20000 to -11001 3003 23000
    beam foot on rafter at 0
    beam mid on rafter at 5149
    beam top on rafter at 10298
    beam spare on rafter at 7000
    bridle c at -11001 3003 19950 load 300 from top
    bridle b at -6500 1002 18450 load 200 from mid
    bridle a at -2000 -1000 16950 load 100 from foot

    """
  stdout = """
    Bridle c: 300 kg, spread 0.0 degrees
    Apex wanted at -11001 3003 19950, hangs at -11001 3003 19952, 2 mm away
    Beam  Needed mm  Built mm  Tension kg  Upward kg  Rating kg  Pieces
    top        3050      3048         300        300       2000  1 x steel-10ft

    Bridle b: 200 kg, spread 0.0 degrees
    Apex wanted at -6500 1002 18450, hangs at -6500 1002 18452, 2 mm away
    Beam  Needed mm  Built mm  Tension kg  Upward kg  Rating kg  Pieces
    mid        3050      3048         200        200       2000  1 x steel-10ft

    Bridle a: 100 kg, spread 0.0 degrees
    Apex wanted at -2000 -1000 16950, hangs at -2000 -1000 16952, 2 mm away
    Beam  Needed mm  Built mm  Tension kg  Upward kg  Rating kg  Pieces
    foot       3050      3048         100        100       2000  1 x steel-10ft

    Beam rafter: 600 kg down
    Bridle  Along mm  Down kg  Sideways kg  At
    a              0      100            0  -2000 -1000 20000
    b           5149      200            0  -6500 1002 21500
    c          10298      300            0  -11001 3003 23000

    Pull from stock
    Piece       Length mm  Used  Left
    steel-10ft       3048     3     0

    """
  expect_run(input, CommandResult { stdout })
}

test "a leg to a named spot doesn't slide to the apex" with scenarios {
  input = """
    tolerance 50
    stock steel-10ft length 3048 count 2 rating 2000
    beam west from 0 0 24000 to 0 30000 24000
    beam w9 on west at 9000
    bridle fixed at 0 9400 20950 load 500 from w9
    bridle free at 0 9400 20950 load 250 from west

    """
  stdout = """
    Bridle free: 250 kg, spread 0.0 degrees
    Apex wanted at 0 9400 20950, hangs at 0 9400 20952, 2 mm away
    Beam  Needed mm  Built mm  Tension kg  Upward kg  Rating kg  Pieces
    west       3050      3048         250        250       2000  1 x steel-10ft

    Beam west: 250 kg down
    Bridle  Along mm  Down kg  Sideways kg  At
    free        9400      250            0  0 9400 24000

    Pull from stock
    Piece       Length mm  Used  Left
    steel-10ft       3048     1     1

    """
  stderr =
    "bridle: fixed is refused: its apex isn't under beam w9, and would swing to 0 9000 20924\n"
  expect_run(input, CommandResult { exit_code: 1, stdout, stderr })
}

test "a bridle to two names for one place, or to three on one beam, is refused" with scenarios {
  with_tool(() => {
    beam = "beam S from -3000 -1000 4000 to 3000 1001 4500\nbeam P on S at 1000\n"
    expect_refusal(
      "{beam}beam Q on S at 1000\nbridle M at -2054 -685 0 load 10 from P Q",
      "seen from above, its beam points are in one spot, or nearly, so the legs' tensions can't be known",
    )
    expect_refusal(
      "{beam}beam Q on S at 5000\nbridle M at 0 0 0 load 10 from P S Q",
      "seen from above, its beam points are in one line, or nearly, so the legs' tensions can't be known",
    )
  })
}
