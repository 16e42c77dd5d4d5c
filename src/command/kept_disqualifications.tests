// Which removals a region keeps to itself, and which it sends.
import server/scenarios
import ../main { expect_played }

test "a kept disqualification sends nothing, and leaves exchanges settled" with scenarios {
  input = """
    regions east west south
    top 2
    score east ann 90
    score east bob 70
    score east cy 10
    settle
    disqualify east cy 10
    show
    exchange
    """
  output = """
    At line 8:
    #  east    west    south   all valid scores
    1  ann 90  ann 90  ann 90  ann 90
    2  bob 70  bob 70  bob 70  bob 70
    Settled after 1 round. Every list equals the one from all valid scores.

    At the end:
    #  east    west    south   all valid scores
    1  ann 90  ann 90  ann 90  ann 90
    2  bob 70  bob 70  bob 70  bob 70
    Settled after 2 rounds. Every list equals the one from all valid scores.

    traffic   sent  copying everything   saved
    scores       4                   6   33.3%
    removals     0                   2  100.0%
    bytes      132                 114  -15.8%
    Scores: 3 recorded, 2 shared, 0 of those released after being held back.
    Messages: 4 sent, 0 lost. Restarts: 0.

    """
  expect_played(input, output)
}

test "a kept disqualification isn't relayed, and its score isn't released" with scenarios {
  input = """
    regions east west south
    top 2
    score east ann 90
    score east bob 70
    score east cy 50
    score east dee 40
    settle
    disqualify east cy 50
    remove west ann
    settle
    """
  output = """
    At the end:
    #  east    west    south   all valid scores
    1  bob 70  bob 70  bob 70  bob 70
    2  dee 40  dee 40  dee 40  dee 40
    Settled after 5 rounds. Every list equals the one from all valid scores.

    traffic   sent  copying everything    saved
    scores       6                   8    25.0%
    removals     2                   4    50.0%
    bytes      688                 138  -398.6%
    Scores: 4 recorded, 3 shared, 1 of those released after being held back.
    Messages: 24 sent, 0 lost. Restarts: 0.

    """
  expect_played(input, output, options: "--relay")
}

test "a disqualification is kept, with a restart before it or after" with scenarios {
  input = """
    regions east west
    top 1
    score west ann 90
    settle
    score east bob 70
    score east cy 50
    exchange
    disqualify east bob 70
    restart east
    disqualify east cy 50
    restart west
    settle
    """
  output = """
    At the end:
    #  east    west    all valid scores
    1  ann 90  ann 90  ann 90
    Settled after 3 rounds. Every list equals the one from all valid scores.

    traffic   sent  copying everything   saved
    scores       2                   3   33.3%
    removals     0                   2  100.0%
    bytes      118                  79  -49.4%
    Scores: 3 recorded, 1 shared, 0 of those released after being held back.
    Messages: 4 sent, 0 lost. Restarts: 2.

    """
  expect_played(input, output)
}

test "a score that's behind its player's best is held back" with scenarios {
  input = """
    regions east west
    top 1
    score east ann 90
    score east ann 80
    score east ann 70
    score east bob 60
    settle
    disqualify east ann 80
    disqualify east ann 90
    settle
    show
    remove east ann
    settle
    """
  output = """
    At line 11:
    #  east    west    all valid scores
    1  ann 70  ann 70  ann 70
    Settled after 2 rounds. Every list equals the one from all valid scores.

    At the end:
    #  east    west    all valid scores
    1  bob 60  bob 60  bob 60
    Settled after 3 rounds. Every list equals the one from all valid scores.

    traffic   sent  copying everything    saved
    scores       3                   4    25.0%
    removals     2                   3    33.3%
    bytes      201                  89  -125.9%
    Scores: 4 recorded, 3 shared, 2 of those released after being held back.
    Messages: 6 sent, 0 lost. Restarts: 0.

    """
  expect_played(input, output)
}

test "a ban is sent, and so is the disqualification of a listed score or of another region's"
    with scenarios {
  input = """
    regions east west
    top 1
    score east ann 90
    score east bob 70
    score east cy 50
    score east dee 40
    settle
    disqualify west bob 70
    remove east cy
    disqualify east dee 40
    score east mallory 9999
    disqualify east mallory 9999
    settle
    """
  output = """
    At the end:
    #  east    west    all valid scores
    1  ann 90  ann 90  ann 90
    Settled after 2 rounds. Every list equals the one from all valid scores.

    traffic   sent  copying everything   saved
    scores       1                   5   80.0%
    removals     3                   4   25.0%
    bytes      186                 117  -59.0%
    Scores: 5 recorded, 1 shared, 0 of those released after being held back.
    Messages: 6 sent, 0 lost. Restarts: 0.

    """
  expect_played(input, output)
}

test "a score that was listed only between two exchanges is held back" with scenarios {
  input = """
    regions east west south
    top 1
    score east bob 70
    score east ann 90
    settle
    cut east west
    stop south
    disqualify east bob 70
    """
  output = """
    At the end:
    #  east    west    south (stopped)  all valid scores
    1  ann 90  ann 90  ann 90           ann 90
    Settled. Every list equals the one from all valid scores.

    """
  expect_played(input, output, options: "--brief")
}
