// When a report says that exchanges have settled, and what it took to get there.
import server/scenarios
import ../main { expect_played }

test "an offer to a stopped peer is sent in every round, and nothing settles until it's back"
    with scenarios {
  input = """
    regions a b
    top 1
    stop b
    score a x 5
    exchange
    exchange
    exchange
    settle
    show
    restart b
    settle
    """
  output = """
    At line 9:
    #  a    b (stopped)  all valid scores
    1  x 5  -            x 5
    Not settled after 3 rounds. Lists that differ from all valid scores: 1.

    At the end:
    #  a    b    all valid scores
    1  x 5  x 5  x 5
    Settled after 4 rounds. Every list equals the one from all valid scores.

    traffic   sent  copying everything    saved
    scores       4                   1  -300.0%
    removals     0                   0        -
    bytes      172                  26  -561.6%
    Scores: 1 recorded, 1 shared, 0 of those released after being held back.
    Messages: 5 sent, 3 lost. Restarts: 1.

    """
  expect_played(input, output)
}

test "a restart leaves offers to make, though every list is right" with scenarios {
  input = """
    regions a b
    top 1
    score a x 9
    score a y 5
    remove a z
    remove a z
    settle
    disqualify a y 5
    restart a
    show
    settle
    """
  output = """
    At line 10:
    #  a    b    all valid scores
    1  x 9  x 9  x 9
    Not settled after 1 round. Lists that differ from all valid scores: 0.

    At the end:
    #  a    b    all valid scores
    1  x 9  x 9  x 9
    Settled after 2 rounds. Every list equals the one from all valid scores.

    traffic   sent  copying everything    saved
    scores       2                   2     0.0%
    removals     4                   3   -33.4%
    bytes      132                  58  -127.6%
    Scores: 2 recorded, 1 shared, 0 of those released after being held back.
    Messages: 4 sent, 0 lost. Restarts: 1.

    """
  expect_played(input, output)
}

test "a settled group can still get a stopped region's delayed message" with scenarios {
  input = """
    regions a b c
    top 1
    delay 99
    score a x 5
    exchange
    stop a
    delay 0
    settle
    show
    exchange
    show
    settle
    """
  output = """
    At line 9:
    #  a (stopped)  b  c  all valid scores
    1  x 5          -  -  x 5
    Settled in groups after 1 round: b c. Lists that differ from all valid scores: 2.

    At line 11:
    #  a (stopped)  b    c    all valid scores
    1  x 5          x 5  x 5  x 5
    Not settled after 2 rounds. Lists that differ from all valid scores: 0.

    At the end:
    #  a (stopped)  b    c    all valid scores
    1  x 5          x 5  x 5  x 5
    Settled in groups after 3 rounds: b c. Lists that differ from all valid scores: 0.

    traffic   sent  copying everything    saved
    scores       2                   2     0.0%
    removals     0                   0        -
    bytes      224                  52  -330.8%
    Scores: 1 recorded, 1 shared, 0 of those released after being held back.
    Messages: 8 sent, 2 lost. Restarts: 0.

    """
  expect_played(input, output, options: "--relay")
}
