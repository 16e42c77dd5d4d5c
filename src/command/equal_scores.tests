// Which of a player's equal scores a `disqualify` line takes.
import server/scenarios
import ../main { expect_played }

test "a region disqualifies its own game, though another region has an older one like it"
    with scenarios {
  input = """
    regions a b
    top 1
    score a x 5
    score b y 5
    score b x 5
    settle
    disqualify b x 5
    show
    settle
    """
  output = """
    At line 8:
    #  a    b    all valid scores
    1  x 5  x 5  x 5
    Settled. Every list equals the one from all valid scores.

    At the end:
    #  a    b    all valid scores
    1  x 5  x 5  x 5
    Settled. Every list equals the one from all valid scores.

    """
  expect_played(input, output, options: "--brief")
}

test "a region disqualifies its own games oldest first, and only then other regions'"
    with scenarios {
  input = """
    regions a b c
    top 4
    score c x 5
    score a p 5
    score b x 5
    score a q 5
    score a x 5
    score a r 5
    score b x 5
    disqualify b x 5
    settle
    show
    disqualify c x 5
    settle
    show
    disqualify b x 5
    settle
    show
    disqualify b x 5
    settle
    """
  output = """
    At line 12:
    #  a    b    c    all valid scores
    1  x 5  x 5  x 5  x 5
    2  p 5  p 5  p 5  p 5
    3  q 5  q 5  q 5  q 5
    4  r 5  r 5  r 5  r 5
    Settled. Every list equals the one from all valid scores.

    At line 15:
    #  a    b    c    all valid scores
    1  p 5  p 5  p 5  p 5
    2  q 5  q 5  q 5  q 5
    3  x 5  x 5  x 5  x 5
    4  r 5  r 5  r 5  r 5
    Settled. Every list equals the one from all valid scores.

    At line 18:
    #  a    b    c    all valid scores
    1  p 5  p 5  p 5  p 5
    2  q 5  q 5  q 5  q 5
    3  x 5  x 5  x 5  x 5
    4  r 5  r 5  r 5  r 5
    Settled. Every list equals the one from all valid scores.

    At the end:
    #  a    b    c    all valid scores
    1  p 5  p 5  p 5  p 5
    2  q 5  q 5  q 5  q 5
    3  r 5  r 5  r 5  r 5
    Settled. Every list equals the one from all valid scores.

    """
  expect_played(input, output, options: "--brief")
}

test "a score isn't disqualified twice, even by a region that hasn't heard" with scenarios {
  input = """
    regions a b c
    top 2
    score b x 5
    cut a b
    disqualify a x 5
    score c x 5
    score a y 5
    score a x 5
    disqualify b x 5
    mend a b
    settle
    """
  output = """
    At the end:
    #  a    b    c    all valid scores
    1  y 5  y 5  y 5  y 5
    2  x 5  x 5  x 5  x 5
    Settled. Every list equals the one from all valid scores.

    """
  expect_played(input, output, options: "--brief")
}
