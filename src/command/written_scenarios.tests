// How `play` reads a scenario, and what it prints.
import server/scenarios { CommandResult, run_command, write_file }
import ../main { one_cut_link, with_tool, expect_played }

const cheater: [u8] = embed "../../examples/cheater.txt"
const cheater_output: [u8] = embed "../../examples/cheater.out"

test "the example prints what's kept beside it" with scenarios {
  with_tool(() => {
    write_file("in", cheater)
    expect run_command("play in") == CommandResult { stdout: cheater_output.utf8_lossy() }
  })
}

test "comments and blank lines count as lines, names match exactly, and points may be extreme"
    with scenarios {
  input = """
    # Comments and blank lines count as lines.
    regions east west
    top 4

    show
    score west ann#42 -9223372036854775808  # The lowest points.
    score east ann 9223372036854775807
    score east Ann 0
    remove west anne
    settle
    """
  output = """
    At line 5:
    #  east  west  all valid scores
    Settled. Every list equals the one from all valid scores.

    At the end:
    #  east                               west                               all valid scores
    1  ann 9,223,372,036,854,775,807      ann 9,223,372,036,854,775,807      ann 9,223,372,036,854,775,807
    2  Ann 0                              Ann 0                              Ann 0
    3  ann#42 -9,223,372,036,854,775,808  ann#42 -9,223,372,036,854,775,808  ann#42 -9,223,372,036,854,775,808
    Settled. Every list equals the one from all valid scores.

    """
  with_tool(() => {
    write_file("season.txt", input)
    expect run_command("play --brief season.txt") == CommandResult { stdout: output }
  })
}

test "a brief report leaves out the rounds and the traffic" with scenarios {
  lists = """
    At the end:
    #  east    west    south          all valid scores
    1  ann 90  ann 90  mallory 9,999  ann 90
    2  bob 70  bob 70  ann 90         cy 80
    """
  full = """
    {lists}
    Not settled after 2 rounds. Lists that differ from all valid scores: 3.

    traffic   sent  copying everything    saved
    scores       6                   8    25.0%
    removals     2                   2     0.0%
    bytes      274                 134  -104.5%
    Scores: 4 recorded, 3 shared, 1 of those released after being held back.
    Messages: 7 sent, 1 lost. Restarts: 0.

    """
  brief = "{lists}\nNot settled. Lists that differ from all valid scores: 3.\n"
  with_tool(() => {
    expect run_command("play -", input: one_cut_link) == CommandResult { stdout: full }
    expect run_command("play --brief -", input: one_cut_link) == CommandResult { stdout: brief }
  })
}

test "each show has the list that the scores and removals so far give" with scenarios {
  input = """
    regions a b
    top 1
    score a x 9
    score b y 7
    score a x 6
    score b z 6
    score a w 1
    settle
    show
    remove a y
    settle
    show
    disqualify b x 9
    score a y 99
    settle
    show
    remove b x
    settle
    show
    disqualify a z 6
    score b z 1
    settle
    """
  output = """
    At line 9:
    #  a    b    all valid scores
    1  x 9  x 9  x 9
    Settled. Every list equals the one from all valid scores.

    At line 12:
    #  a    b    all valid scores
    1  x 9  x 9  x 9
    Settled. Every list equals the one from all valid scores.

    At line 16:
    #  a    b    all valid scores
    1  x 6  x 6  x 6
    Settled. Every list equals the one from all valid scores.

    At line 19:
    #  a    b    all valid scores
    1  z 6  z 6  z 6
    Settled. Every list equals the one from all valid scores.

    At the end:
    #  a    b    all valid scores
    1  w 1  w 1  w 1
    Settled. Every list equals the one from all valid scores.

    """
  expect_played(input, output, options: "--brief")
}

test "a scenario that's wrong or unreadable prints only why" with scenarios {
  with_tool(() => {
    expect run_command("play -", input: "regions a\ntop 1\nshow\nstop b\n")
      == CommandResult { exit_code: 1, stderr: "leaderboards: line 4: there's no region named b\n" }
    expect run_command("play x")
      == CommandResult { exit_code: 2, stderr: "leaderboards: \"x\": no such file or folder\n" }

    write_file("in", [u8(0xff)])
    expect run_command("play in")
      == CommandResult { exit_code: 2, stderr: "leaderboards: the scenario isn't UTF-8 text\n" }
  })
}

test "a mistake after a show prints only why" with scenarios {
  input = "regions a b\ntop 1\nscore a x 5\nshow\ndisqualify b x 5\ndisqualify a x 5\n"
  stderr = "leaderboards: line 6: x has no score of 5 left to disqualify\n"
  with_tool(() => {
    expect run_command("play -", input: input) == CommandResult { exit_code: 1, stderr }
  })
}
