// These tests run the real main on a simulated machine.
import server/scenarios { CommandResult, run_command, write_file }

const cheater: [u8] = embed "../examples/cheater.txt"
const cheater_output: [u8] = embed "../examples/cheater.out"

fn with_tool(scene: fn()) { scenarios.run(main, autostart: false, scene) }

test "a season settles, and its seed repeats it" with scenarios {
  with_tool(() => {
    result = run_command("simulate --scores 300 --rounds 10 --seed 7")
    expect result.exit_code == 0
    expect result.stdout.contains("Every list equals the one from all valid scores.")
    expect result.stdout.contains("Scores: 300 recorded")
    expect run_command("simulate --scores 300 --rounds 10 --seed 7") == result
    expect run_command("simulate --scores 300 --rounds 10 --seed 8") != result
  })
}

test "a season may have no scores, or one region" with scenarios {
  options = each("--scores 0 --disqualify 0 --remove 0", "--scores 50 --regions 1")
  with_tool(() => {
    expect run_command("simulate {options}").stdout.contains("Messages: 0 sent, 0 lost.")
  })
}

test "an impossible season is refused" with scenarios {
  options = each("--regions 0", "--top 0", "--loss 100", "--players 0", "--rounds 0", "--scores 0")
  with_tool(() => {
    result = run_command("simulate {options}")
    expect result.exit_code == 2 and result.stdout == ""
  })
}

test "the example prints what's kept beside it" with scenarios {
  with_tool(() => {
    write_file("in", cheater)
    expect run_command("play in") == CommandResult { stdout: cheater_output.utf8_lossy() }
  })
}

test "a scenario that's wrong or unreadable prints only why" with scenarios {
  with_tool(() => {
    expect run_command("play -", input: "regions a\ntop 1\nshow\nstop b\n")
      == CommandResult { exit_code: 1, stderr: "leaderboards: line 4: there's no region named b\n" }
    expect run_command("play x")
      == CommandResult { exit_code: 2, stderr: "leaderboards: \"x\": no such file or folder\n" }

    write_file("in", [u8(0xff)])
    expect run_command("play in")
      == CommandResult { exit_code: 2, stderr: "leaderboards: the scenario isn't UTF-8 text\n" }
  })
}

const one_cut_link = """
  regions east west south
  top 2
  score east mallory 9999
  score east ann 90
  settle
  score east bob 70
  score south cy 80
  cut east south
  disqualify east mallory 9999
  settle
  """

test "a brief report leaves out the rounds and the traffic" with scenarios {
  lists = """
    At the end:
    #  east    west    south          all valid scores
    1  ann 90  ann 90  mallory 9,999  ann 90
    2  bob 70  bob 70  ann 90         cy 80
    """
  full = """
    {lists}
    Not settled after 2 rounds. Lists that differ from all valid scores: 3.

    traffic   sent  copying everything    saved
    scores       6                   8    25.0%
    removals     2                   2     0.0%
    bytes      274                 134  -104.5%
    Scores: 4 recorded, 3 shared, 1 of those released after being held back.
    Messages: 7 sent, 1 lost. Restarts: 0.

    """
  brief = "{lists}\nNot settled. Lists that differ from all valid scores: 3.\n"
  with_tool(() => {
    expect run_command("play -", input: one_cut_link) == CommandResult { stdout: full }
    expect run_command("play --brief -", input: one_cut_link) == CommandResult { stdout: brief }
  })
}

test "a brief season has the same lists, and ends with the line under them" with scenarios {
  with_tool(() => {
    full = run_command("simulate --scores 300 --rounds 10").stdout
    (lists, _) = full.cut_text("Settled after")
    expect run_command("simulate --scores 300 --rounds 10 --brief").stdout
      == "{lists}Settled. Every list equals the one from all valid scores.\n"
  })
}

fn expect_relayed(input: Str, stdout: Str) {
  seed = each(1..=3)
  with_tool(() => {
    expect run_command("play --relay --brief --seed {seed} -", input: input)
      == CommandResult { stdout }
  })
}

test "relayed news goes round a cut link" with scenarios {
  output = """
    At the end:
    #  east    west    south   all valid scores
    1  ann 90  ann 90  ann 90  ann 90
    2  cy 80   cy 80   cy 80   cy 80
    Settled. Every list equals the one from all valid scores.

    """
  expect_relayed(one_cut_link, output)
}

test "a relayed score keeps its place in a tie, through faults and restarts" with scenarios {
  input = """
    regions a b c d
    top 3
    cut a c
    cut a d
    cut b d
    loss 50
    delay 30
    repeat 30
    score d dee 50
    score a ann 50
    score b bob 50
    score c ann 40
    score d eve 10
    exchange
    exchange
    restart b
    restart c
    settle
    show
    remove a dee
    settle
    """
  output = """
    At line 19:
    #  a       b       c       d       all valid scores
    1  dee 50  dee 50  dee 50  dee 50  dee 50
    2  ann 50  ann 50  ann 50  ann 50  ann 50
    3  bob 50  bob 50  bob 50  bob 50  bob 50
    Settled. Every list equals the one from all valid scores.

    At the end:
    #  a       b       c       d       all valid scores
    1  ann 50  ann 50  ann 50  ann 50  ann 50
    2  bob 50  bob 50  bob 50  bob 50  bob 50
    3  eve 10  eve 10  eve 10  eve 10  eve 10
    Settled. Every list equals the one from all valid scores.

    """
  expect_relayed(input, output)
}

test "a ban outlives its source, and its carrier's restart" with scenarios {
  input = """
    regions east west south
    top 2
    score south mallory 9999
    score south cy 80
    settle
    stop south
    score east ann 90
    remove east mallory
    settle
    stop east
    restart west
    restart south
    show
    settle
    """
  output = """
    At line 13:
    #  east (stopped)  west    south          all valid scores
    1  ann 90          ann 90  mallory 9,999  ann 90
    2  cy 80           cy 80   cy 80          cy 80
    Not settled. Lists that differ from all valid scores: 1.

    At the end:
    #  east (stopped)  west    south   all valid scores
    1  ann 90          ann 90  ann 90  ann 90
    2  cy 80           cy 80   cy 80   cy 80
    Settled in groups: west south. Lists that differ from all valid scores: 0.

    """
  expect_relayed(input, output)
}

test "a received score is passed on when a removal lifts it back" with scenarios {
  input = """
    regions east west south
    top 1
    stop south
    score east bob 70
    settle
    score west mallory 9999
    settle
    stop east
    restart south
    score south cy 60
    settle
    show
    disqualify south mallory 9999
    settle
    """
  output = """
    At line 12:
    #  east (stopped)  west           south          all valid scores
    1  mallory 9,999   mallory 9,999  mallory 9,999  mallory 9,999
    Settled in groups: west south. Lists that differ from all valid scores: 0.

    At the end:
    #  east (stopped)  west    south   all valid scores
    1  mallory 9,999   bob 70  bob 70  bob 70
    Settled in groups: west south. Lists that differ from all valid scores: 1.

    """
  expect_relayed(input, output)
}

test "groups settle apart, and join when a link is mended" with scenarios {
  input = """
    regions west east south north
    top 2
    cut west east
    cut west south
    cut north east
    cut north south
    score west mallory 9999
    score north ann 90
    score north bob 70
    score east cy 60
    remove south mallory
    settle
    show
    mend north east
    settle
    """
  output = """
    At line 13:
    #  west           east   south  north          all valid scores
    1  mallory 9,999  cy 60  cy 60  mallory 9,999  ann 90
    2  ann 90         -      -      ann 90         bob 70
    Settled in groups: west north | east south. Lists that differ from all valid scores: 4.

    At the end:
    #  west    east    south   north   all valid scores
    1  ann 90  ann 90  ann 90  ann 90  ann 90
    2  bob 70  bob 70  bob 70  bob 70  bob 70
    Settled. Every list equals the one from all valid scores.

    """
  expect_relayed(input, output)
}

test "a stopped region joins no groups, and nothing settles with none running" with scenarios {
  input = """
    regions east west south
    top 1
    cut east south
    stop west
    score east ann 90
    score south cy 80
    settle
    show
    restart west
    settle
    show
    stop east
    stop west
    stop south
    """
  output = """
    At line 8:
    #  east    west (stopped)  south  all valid scores
    1  ann 90  -               cy 80  ann 90
    Settled in groups: east | south. Lists that differ from all valid scores: 2.

    At line 11:
    #  east    west    south   all valid scores
    1  ann 90  ann 90  ann 90  ann 90
    Settled. Every list equals the one from all valid scores.

    At the end:
    #  east (stopped)  west (stopped)  south (stopped)  all valid scores
    1  ann 90          ann 90          ann 90           ann 90
    Not settled. Lists that differ from all valid scores: 0.

    """
  expect_relayed(input, output)
}

fn expect_played(command: Str, input: Str, stdout: Str) {
  with_tool(() => {
    expect run_command(command, input: input) == CommandResult { stdout }
  })
}

test "a kept disqualification sends nothing, and leaves exchanges settled" with scenarios {
  input = """
    regions east west south
    top 2
    score east ann 90
    score east bob 70
    score east cy 10
    settle
    disqualify east cy 10
    show
    exchange
    """
  output = """
    At line 8:
    #  east    west    south   all valid scores
    1  ann 90  ann 90  ann 90  ann 90
    2  bob 70  bob 70  bob 70  bob 70
    Settled after 1 round. Every list equals the one from all valid scores.

    At the end:
    #  east    west    south   all valid scores
    1  ann 90  ann 90  ann 90  ann 90
    2  bob 70  bob 70  bob 70  bob 70
    Settled after 2 rounds. Every list equals the one from all valid scores.

    traffic   sent  copying everything   saved
    scores       4                   6   33.3%
    removals     0                   2  100.0%
    bytes      132                 114  -15.8%
    Scores: 3 recorded, 2 shared, 0 of those released after being held back.
    Messages: 4 sent, 0 lost. Restarts: 0.

    """
  expect_played("play -", input, output)
}

test "a kept disqualification isn't relayed, and its score isn't released" with scenarios {
  input = """
    regions east west south
    top 2
    score east ann 90
    score east bob 70
    score east cy 50
    score east dee 40
    settle
    disqualify east cy 50
    remove west ann
    settle
    """
  output = """
    At the end:
    #  east    west    south   all valid scores
    1  bob 70  bob 70  bob 70  bob 70
    2  dee 40  dee 40  dee 40  dee 40
    Settled after 5 rounds. Every list equals the one from all valid scores.

    traffic   sent  copying everything    saved
    scores       6                   8    25.0%
    removals     2                   4    50.0%
    bytes      688                 138  -398.6%
    Scores: 4 recorded, 3 shared, 1 of those released after being held back.
    Messages: 24 sent, 0 lost. Restarts: 0.

    """
  expect_played("play --relay -", input, output)
}

test "a disqualification is kept, with a restart before it or after" with scenarios {
  input = """
    regions east west
    top 1
    score west ann 90
    settle
    score east bob 70
    score east cy 50
    exchange
    disqualify east bob 70
    restart east
    disqualify east cy 50
    restart west
    settle
    """
  output = """
    At the end:
    #  east    west    all valid scores
    1  ann 90  ann 90  ann 90
    Settled after 3 rounds. Every list equals the one from all valid scores.

    traffic   sent  copying everything   saved
    scores       2                   3   33.3%
    removals     0                   2  100.0%
    bytes      118                  79  -49.4%
    Scores: 3 recorded, 1 shared, 0 of those released after being held back.
    Messages: 4 sent, 0 lost. Restarts: 2.

    """
  expect_played("play -", input, output)
}

test "a score that's behind its player's best is held back" with scenarios {
  input = """
    regions east west
    top 1
    score east ann 90
    score east ann 80
    score east ann 70
    score east bob 60
    settle
    disqualify east ann 80
    disqualify east ann 90
    settle
    show
    remove east ann
    settle
    """
  output = """
    At line 11:
    #  east    west    all valid scores
    1  ann 70  ann 70  ann 70
    Settled after 2 rounds. Every list equals the one from all valid scores.

    At the end:
    #  east    west    all valid scores
    1  bob 60  bob 60  bob 60
    Settled after 3 rounds. Every list equals the one from all valid scores.

    traffic   sent  copying everything    saved
    scores       3                   4    25.0%
    removals     2                   3    33.3%
    bytes      201                  89  -125.9%
    Scores: 4 recorded, 3 shared, 2 of those released after being held back.
    Messages: 6 sent, 0 lost. Restarts: 0.

    """
  expect_played("play -", input, output)
}

test "a ban is sent, and so is the disqualification of a listed score or of another region's"
    with scenarios {
  input = """
    regions east west
    top 1
    score east ann 90
    score east bob 70
    score east cy 50
    score east dee 40
    settle
    disqualify west bob 70
    remove east cy
    disqualify east dee 40
    score east mallory 9999
    disqualify east mallory 9999
    settle
    """
  output = """
    At the end:
    #  east    west    all valid scores
    1  ann 90  ann 90  ann 90
    Settled after 2 rounds. Every list equals the one from all valid scores.

    traffic   sent  copying everything   saved
    scores       1                   5   80.0%
    removals     3                   4   25.0%
    bytes      186                 117  -59.0%
    Scores: 5 recorded, 1 shared, 0 of those released after being held back.
    Messages: 6 sent, 0 lost. Restarts: 0.

    """
  expect_played("play -", input, output)
}

test "a score that was listed only between two exchanges is held back" with scenarios {
  input = """
    regions east west south
    top 1
    score east bob 70
    score east ann 90
    settle
    cut east west
    stop south
    disqualify east bob 70
    """
  output = """
    At the end:
    #  east    west    south (stopped)  all valid scores
    1  ann 90  ann 90  ann 90           ann 90
    Settled. Every list equals the one from all valid scores.

    """
  expect_played("play --brief -", input, output)
}

test "a region voids its own game, though another region has an older one like it" with scenarios {
  input = """
    regions a b
    top 1
    score a x 5
    score b y 5
    score b x 5
    settle
    disqualify b x 5
    show
    settle
    """
  output = """
    At line 8:
    #  a    b    all valid scores
    1  x 5  x 5  x 5
    Settled. Every list equals the one from all valid scores.

    At the end:
    #  a    b    all valid scores
    1  x 5  x 5  x 5
    Settled. Every list equals the one from all valid scores.

    """
  expect_played("play --brief -", input, output)
}

test "a region voids its own games oldest first, and only then other regions'" with scenarios {
  input = """
    regions a b c
    top 4
    score c x 5
    score a p 5
    score b x 5
    score a q 5
    score a x 5
    score a r 5
    score b x 5
    disqualify b x 5
    settle
    show
    disqualify c x 5
    settle
    show
    disqualify b x 5
    settle
    show
    disqualify b x 5
    settle
    """
  output = """
    At line 12:
    #  a    b    c    all valid scores
    1  x 5  x 5  x 5  x 5
    2  p 5  p 5  p 5  p 5
    3  q 5  q 5  q 5  q 5
    4  r 5  r 5  r 5  r 5
    Settled. Every list equals the one from all valid scores.

    At line 15:
    #  a    b    c    all valid scores
    1  p 5  p 5  p 5  p 5
    2  q 5  q 5  q 5  q 5
    3  x 5  x 5  x 5  x 5
    4  r 5  r 5  r 5  r 5
    Settled. Every list equals the one from all valid scores.

    At line 18:
    #  a    b    c    all valid scores
    1  p 5  p 5  p 5  p 5
    2  q 5  q 5  q 5  q 5
    3  x 5  x 5  x 5  x 5
    4  r 5  r 5  r 5  r 5
    Settled. Every list equals the one from all valid scores.

    At the end:
    #  a    b    c    all valid scores
    1  p 5  p 5  p 5  p 5
    2  q 5  q 5  q 5  q 5
    3  r 5  r 5  r 5  r 5
    Settled. Every list equals the one from all valid scores.

    """
  expect_played("play --brief -", input, output)
}

test "a score isn't disqualified twice, even by a region that hasn't heard" with scenarios {
  input = """
    regions a b c
    top 2
    score b x 5
    cut a b
    disqualify a x 5
    score c x 5
    score a y 5
    score a x 5
    disqualify b x 5
    mend a b
    settle
    """
  output = """
    At the end:
    #  a    b    c    all valid scores
    1  y 5  y 5  y 5  y 5
    2  x 5  x 5  x 5  x 5
    Settled. Every list equals the one from all valid scores.

    """
  expect_played("play --brief -", input, output)
}

test "a seed picks the same scores from a list that's long, and never full" with scenarios {
  output = """
     #  region 1      region 2      all valid scores
     1  p979 96,759   p979 96,759   p979 96,759
     2  p824 67,055   p824 67,055   p824 67,055
     3  p750 54,105   p750 54,105   p750 54,105
     4  p707 46,066   p707 46,066   p707 46,066
     5  p929 22,740   p929 22,740   p929 22,740
     6  p859 19,896   p859 19,896   p859 19,896
     7  p528 15,577   p528 15,577   p528 15,577
     8  p946 15,364   p946 15,364   p946 15,364
     9  p1379 14,053  p1379 14,053  p1379 14,053
    10  p982 11,187   p982 11,187   p982 11,187
    11  p1438 6,879   p1438 6,879   p1438 6,879
    12  p353 4,631    p353 4,631    p353 4,631
    13  p280 2,653    p280 2,653    p280 2,653
    14  p1116 1,650   p1116 1,650   p1116 1,650
    Settled. Every list equals the one from all valid scores.

    """
  expect_played(
    "simulate --brief --regions 2 --top 2000 --players 1500 --scores 3000 --disqualify 3780 --remove 120 --rounds 1 --restarts 0",
    "",
    output,
  )
}

test "a held-back score counts as released, though no round ran meanwhile" with scenarios {
  input = """
    regions a b
    top 1
    score a x 9
    settle
    score a y 5
    settle
    disqualify a x 9
    settle
    """
  output = """
    At the end:
    #  a    b    all valid scores
    1  y 5  y 5  y 5
    Settled after 2 rounds. Every list equals the one from all valid scores.

    traffic   sent  copying everything    saved
    scores       2                   2     0.0%
    removals     1                   1     0.0%
    bytes      135                  50  -170.0%
    Scores: 2 recorded, 2 shared, 1 of those released after being held back.
    Messages: 4 sent, 0 lost. Restarts: 0.

    """
  expect_played("play -", input, output)
}

test "a score that was pushed off the list before it was sent counts as released" with scenarios {
  input = """
    regions a b c
    top 1
    score a y 5
    score a x 9
    remove a x
    restart a
    settle
    """
  output = """
    At the end:
    #  a    b    c    all valid scores
    1  y 5  y 5  y 5  y 5
    Settled after 2 rounds. Every list equals the one from all valid scores.

    traffic   sent  copying everything    saved
    scores       2                   4    50.0%
    removals     2                   2     0.0%
    bytes      256                  70  -265.8%
    Scores: 2 recorded, 1 shared, 1 of those released after being held back.
    Messages: 8 sent, 0 lost. Restarts: 1.

    """
  expect_played("play --relay -", input, output)
}

test "a score that never left the list, or was sent before it did, isn't released" with scenarios {
  input = """
    regions a b
    top 2
    score a x 9
    score a y 5
    disqualify a x 9
    stop a
    exchange
    restart a
    settle
    score a v 8
    score a w 7
    settle
    remove a v
    settle
    """
  output = """
    At the end:
    #  a    b    all valid scores
    1  w 7  w 7  w 7
    2  y 5  y 5  y 5
    Settled after 4 rounds. Every list equals the one from all valid scores.

    traffic   sent  copying everything    saved
    scores       3                   4    25.0%
    removals     2                   2     0.0%
    bytes      186                  64  -190.7%
    Scores: 4 recorded, 3 shared, 0 of those released after being held back.
    Messages: 6 sent, 0 lost. Restarts: 1.

    """
  expect_played("play -", input, output)
}

test "each show has the list that the scores and removals so far give" with scenarios {
  input = """
    regions a b
    top 1
    score a x 9
    score b y 7
    score a x 6
    score b z 6
    score a w 1
    settle
    show
    remove a y
    settle
    show
    disqualify b x 9
    score a y 99
    settle
    show
    remove b x
    settle
    show
    disqualify a z 6
    score b z 1
    settle
    """
  output = """
    At line 9:
    #  a    b    all valid scores
    1  x 9  x 9  x 9
    Settled. Every list equals the one from all valid scores.

    At line 12:
    #  a    b    all valid scores
    1  x 9  x 9  x 9
    Settled. Every list equals the one from all valid scores.

    At line 16:
    #  a    b    all valid scores
    1  x 6  x 6  x 6
    Settled. Every list equals the one from all valid scores.

    At line 19:
    #  a    b    all valid scores
    1  z 6  z 6  z 6
    Settled. Every list equals the one from all valid scores.

    At the end:
    #  a    b    all valid scores
    1  w 1  w 1  w 1
    Settled. Every list equals the one from all valid scores.

    """
  expect_played("play --brief -", input, output)
}
