// These tests run the real main on a simulated machine. This file has its input, its output and the
// words of its refusals. end_to_end/ has a file for each other subject, and uses these helpers.
import server/scenarios { CommandResult, run_command, start_command, write_file }

pub const roof = """
  tolerance 25
  stock steel length 5000 count 3 rating 2000
  stock short length 1990 count 2 rating 2000
  beam A at -3000 0 4000
  beam B at 3000 0 4000
  beam C at 0 3000 4000

  """

pub const three_legs = "bridle M1 at 0 0 0 load 1000 from A B C\n"

const three_leg_sheet = """
  Bridle M1: 1000 kg, spread 73.7 degrees
  Apex wanted at 0 0 0, hangs at 0 0 0, 0 mm away
  Beam  Needed mm  Built mm  Tension kg  Upward kg  Rating kg  Pieces
  A          5000      5000         625        500       2000  1 x steel
  B          5000      5000         625        500       2000  1 x steel
  C          5000      5000   (slack) 0          0       2000  1 x steel

  Pull from stock
  Piece  Length mm  Used  Left
  steel       5000     3     0

  """

pub fn with_tool(scene: fn()) {
  scenarios.run(main, autostart: false, files: [("show.rig", roof + three_legs)], scene)
}

pub fn expect_run(input: Str, expected: CommandResult) {
  with_tool(() => { expect run_command("", input: input) == expected })
}

// Expects the bridle M in `lines` to be refused under the `roof`.
pub fn expect_refusal(lines: Str, reason: Str) {
  expect run_command("", input: roof + lines)
    == CommandResult { exit_code: 1, stderr: "bridle: M is refused: {reason}\n" }
}

test "prints the sheet for a file or for standard input" with scenarios {
  with_tool(() => {
    expect run_command("show.rig") == CommandResult { stdout: three_leg_sheet }
    expect run_command("", input: roof + three_legs) == CommandResult { stdout: three_leg_sheet }
    expect run_command("-", input: roof + three_legs) == CommandResult { stdout: three_leg_sheet }
  })
}

test "a bridle over 120 degrees is refused, and the others are printed" with scenarios {
  with_tool(() => {
    expect run_command("", input: "{roof}bridle W at 0 0 3000 load 10 from A B\n{three_legs}")
      == CommandResult {
        exit_code: 1,
        stdout: three_leg_sheet,
        stderr: "bridle: W is refused: its legs spread 143.1 degrees, past the limit of 120\n",
      }
  })
}

test "a file may have tabs and CR LF, and a bridle that's too wide takes no stock" with scenarios {
  input = """
    tolerance 50
    stock steel-20ft\tlength 6096\tcount 2\trating 2000
    stock steel-5ft\tlength 1524\tcount 1\trating 2000
    beam A at 0 0 24000
    beam B at 9000 0 24000
    bridle high at 4500 0 21500 load 500 from A B
    bridle truss at 3350 0 18900 load 900 from A B

    """
  stdout = """
    Bridle truss: 900 kg, spread 81.2 degrees
    Apex wanted at 3350 0 18900, hangs at 3339 0 18900, 11 mm away
    Beam  Needed mm  Built mm  Tension kg  Upward kg  Rating kg  Pieces
    A          6102      6096         677        566       2000  1 x steel-20ft
    B          7611      7620         499        334       2000  1 x steel-20ft + 1 x steel-5ft

    Pull from stock
    Piece       Length mm  Used  Left
    steel-20ft       6096     2     0
    steel-5ft        1524     1     0

    """
  stderr = "bridle: high is refused: its legs spread 121.9 degrees, past the limit of 120\n"
  with_tool(() => {
    write_file("show.rig", input.replace("\n", "\r\n"))
    expect run_command("show.rig") == CommandResult { exit_code: 1, stdout, stderr }
  })
}

test "output that's lost exits with 3" with scenarios {
  with_tool(() => {
    process = start_command("show.rig")
    process.close_output()
    expect process.wait_for_exit(1m) == 3
  })
}

test "a refusal gives its reason, and prints no sheet" with scenarios {
  with_tool(() => {
    expect_refusal("bridle M at 0 0 2268 load 10 from A B", "its legs spread just past 120 degrees")
    expect_refusal("bridle M at 0 0 4000 load 10 from B A", "its apex isn't below beam B")
    expect_refusal(
      "beam D at 0 0 4000\nbridle M at 0 0 0 load 10 from A B D",
      "seen from above, its beam points are in one line, or nearly, so the legs' tensions can't be known",
    )
    expect_refusal(
      "bridle M at 0 3000 0 load 10 from A B",
      "its apex isn't between its beam points, and would swing to 0 0 -1000",
    )
    expect_refusal(
      "bridle M at 0 0 0 load 10 from A",
      "its apex isn't under beam A, and would swing to -3000 0 -1000",
    )
    expect_refusal(
      "beam D at 3000 0 4000 rating 499\nbridle M at 0 0 0 load 1000 from A D",
      "it would overload beam D with 500 kg in all, past its rating of 499 kg",
    )
    expect_refusal(
      "beam D at 3030 0 4000 rating 498\nbridle M at 0 0 0 load 1000 from A D",
      "built from the stock that's left, it would overload beam D with 500 kg in all, past its rating of 498 kg",
    )
    expect_refusal(
      "bridle M at 0 0 -500 load 10 from A B",
      "the stock that's left can't make the 5408 mm leg to A",
    )
    expect_refusal(
      "bridle M at 0 0 0 load 3201 from A B",
      "its leg to A would carry 2001 kg, over the rating of the pieces left for it",
    )
    expect_refusal(
      "bridle M at 0 0 -5539 load 10 from A B",
      "too few pieces of the right length and rating are left for all its legs",
    )
    expect_refusal(
      "beam D at 464 0 4000\nbridle M at -1268 0 3000 load 10 from A D",
      "built from the stock that's left, its legs spread 121.0 degrees, past the limit of 120",
    )
    expect_refusal(
      "beam D at -3000 0 9000\nbridle M at -3000 0 0 load 10 from A D",
      "seen from above, its beam points are in one spot, or nearly, so the legs' tensions can't be known",
    )
    expect_refusal(
      "bridle M at 0 0 -25 load 3204 from A B",
      "built from the stock that's left, its leg to A would carry 2003 kg, over the rating of the pieces left for it",
    )
    expect_refusal(
      "stock flat length 2995 count 3 rating 2000\nbeam D at 2828 0 1002\nbeam E at -1414 2449 1002\nbeam F at -1414 -2449 1002\nbridle M at 0 0 0 load 1000 from D E F",
      "built from the stock that's left, it's too flat: its leg to D would carry 1013 kg, more than the whole load, but other pieces might pass",
    )
    expect_refusal(
      "stock link length 25 count 2 rating 2000\nbeam D at -2940 0 4000\nbridle M at -2970 0 3960 load 10 from A D",
      "built from the stock that's left, its legs are too short to meet below the beams",
    )
  })
}
