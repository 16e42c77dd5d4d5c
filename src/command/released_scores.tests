// Which shared scores the report counts as released.
import server/scenarios
import ../main { expect_played }

test "a held-back score counts as released, though no round ran meanwhile" with scenarios {
  input = """
    regions a b
    top 1
    score a x 9
    settle
    score a y 5
    settle
    disqualify a x 9
    settle
    """
  output = """
    At the end:
    #  a    b    all valid scores
    1  y 5  y 5  y 5
    Settled after 2 rounds. Every list equals the one from all valid scores.

    traffic   sent  copying everything    saved
    scores       2                   2     0.0%
    removals     1                   1     0.0%
    bytes      135                  50  -170.0%
    Scores: 2 recorded, 2 shared, 1 of those released after being held back.
    Messages: 4 sent, 0 lost. Restarts: 0.

    """
  expect_played(input, output)
}

test "a score that was pushed off the list before it was sent counts as released" with scenarios {
  input = """
    regions a b c
    top 1
    score a y 5
    score a x 9
    remove a x
    restart a
    settle
    """
  output = """
    At the end:
    #  a    b    c    all valid scores
    1  y 5  y 5  y 5  y 5
    Settled after 2 rounds. Every list equals the one from all valid scores.

    traffic   sent  copying everything    saved
    scores       2                   4    50.0%
    removals     2                   2     0.0%
    bytes      256                  70  -265.8%
    Scores: 2 recorded, 1 shared, 1 of those released after being held back.
    Messages: 8 sent, 0 lost. Restarts: 1.

    """
  expect_played(input, output, options: "--relay")
}

test "a score that never left the list, or was sent before it did, isn't released" with scenarios {
  input = """
    regions a b
    top 2
    score a x 9
    score a y 5
    disqualify a x 9
    stop a
    exchange
    restart a
    settle
    score a v 8
    score a w 7
    settle
    remove a v
    settle
    """
  output = """
    At the end:
    #  a    b    all valid scores
    1  w 7  w 7  w 7
    2  y 5  y 5  y 5
    Settled after 4 rounds. Every list equals the one from all valid scores.

    traffic   sent  copying everything    saved
    scores       3                   4    25.0%
    removals     2                   2     0.0%
    bytes      186                  64  -190.7%
    Scores: 4 recorded, 3 shared, 0 of those released after being held back.
    Messages: 6 sent, 0 lost. Restarts: 1.

    """
  expect_played(input, output)
}

test "a lone region shares nothing, and so releases nothing" with scenarios {
  input = """
    regions solo
    top 1
    score solo x 9
    score solo y 5
    exchange
    disqualify solo x 9
    settle
    """
  output = """
    At the end:
    #  solo  all valid scores
    1  y 5   y 5
    Settled after 1 round. Every list equals the one from all valid scores.

    traffic   sent  copying everything  saved
    scores       0                   0      -
    removals     0                   0      -
    bytes        0                   0      -
    Scores: 2 recorded, 0 shared, 0 of those released after being held back.
    Messages: 0 sent, 0 lost. Restarts: 0.

    """
  expect_played(input, output)
}
