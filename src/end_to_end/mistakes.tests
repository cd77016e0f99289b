// A mistake in the rig file, which means that no sheet is printed.
import server/scenarios { CommandResult, run_command }
import ../main { expect_run, roof, three_legs, with_tool }

test "input that can't be read exits with 2, and prints no sheet" with scenarios {
  with_tool(() => {
    expect run_command("x")
      == CommandResult { exit_code: 2, stderr: "bridle: \"x\": no such file or folder\n" }
    expect run_command("", input: "{roof}{three_legs}beam D") == CommandResult {
      exit_code: 2,
      stderr: "bridle: line 8: expected: beam NAME at X Y Z [rating KG], or beam NAME from X Y Z to X Y Z [rating KG], or beam NAME on BEAM at MM\n",
    }

    expect run_command("", input: "") == CommandResult {
      exit_code: 2,
      stderr: "bridle: the file needs a line like: tolerance MM\n",
    }
  })
}

test "a second apex-tolerance is a mistake" with scenarios {
  input = """
    tolerance 50
    apex-tolerance 100
    apex-tolerance 60
    stock steel length 5000 count 2 rating 2000
    beam A at 0 0 10000
    beam B at 6000 0 10000
    bridle m at 3000 0 6000 load 1000 from A B

    """
  stderr = "bridle: line 3: the apex tolerance is given twice\n"
  expect_run(input, CommandResult { exit_code: 2, stderr })
}

test "a beam whose ends coincide from above is a mistake" with scenarios {
  input = """
    tolerance 50
    stock s length 4000 count 1 rating 2000
    beam post from 0 0 20000 to 0 0 24000
    bridle m at 0 0 16000 load 500 from post

    """
  stderr = "bridle: line 3: seen from above, the ends of beam post are in one spot\n"
  expect_run(input, CommandResult { exit_code: 2, stderr })
}

test "a spot on a spot, with a taken name or before its beam's start is a mistake" with scenarios {
  west = """
    tolerance 50
    stock steel-10ft length 3048 count 2 rating 2000
    beam west from 0 0 24000 to 0 30000 24000

    """
  (lines, message) = each(
    (
      "beam w9 on west at 9000\nbeam w10 on w9 at 0\nbridle cable at 0 9000 20950 load 250 from w10\n",
      "line 5: a spot has to be on a straight beam, and w9 isn't one",
    ),
    (
      "beam west on west at 9000\nbridle cable at 0 9000 20950 load 250 from west\n",
      "line 4: beam west is defined twice",
    ),
    (
      "beam w9 on west at -1\nbridle cable at 0 0 20950 load 250 from w9\n",
      "line 4: a distance along beam west is a whole number from 0 to 30000, not -1",
    ),
  )
  expect_run(west + lines, CommandResult { exit_code: 2, stderr: "bridle: {message}\n" })
}

test "a weight in pounds is a mistake" with scenarios {
  input = """
    tolerance 5
    stock s length 2000 count 1 rating 2000#
    beam A at 0 0 10000
    bridle m at 0 0 8000 load 1500 from A

    """
  stderr = "bridle: line 2: a # can't touch the word before it: weights are in kilograms, and a comment needs a space before it\n"
  expect_run(input, CommandResult { exit_code: 2, stderr })
}

test "a spot that's past the end of a sloping beam is a mistake" with scenarios {
  input = """
    tolerance 50
    stock steel length 3048 count 1 rating 2000
    beam rafter from 0 0 20000 to 12000 0 25000
    beam top on rafter at 13001
    bridle cable at 12000 0 21950 load 250 from top

    """
  stderr =
    "bridle: line 4: a distance along beam rafter is a whole number from 0 to 13000, not 13001\n"
  expect_run(input, CommandResult { exit_code: 2, stderr })
}
