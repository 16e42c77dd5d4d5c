// What `play --relay` prints when links are cut and regions are stopped.
import server/scenarios
import ../main { expect_played, one_cut_link }

// The lists are the same whichever messages are lost.
fn expect_relayed(input: Str, stdout: Str) {
  expect_played(input, stdout, options: "--relay --brief --seed {each(1..=3)}")
}

test "relayed news goes round a cut link" with scenarios {
  output = """
    At the end:
    #  east    west    south   all valid scores
    1  ann 90  ann 90  ann 90  ann 90
    2  cy 80   cy 80   cy 80   cy 80
    Settled. Every list equals the one from all valid scores.

    """
  expect_relayed(one_cut_link, output)
}

test "a relayed score keeps its place in a tie, through faults and restarts" with scenarios {
  input = """
    regions a b c d
    top 3
    cut a c
    cut a d
    cut b d
    loss 50
    delay 30
    repeat 30
    score d dee 50
    score a ann 50
    score b bob 50
    score c ann 40
    score d eve 10
    exchange
    exchange
    restart b
    restart c
    settle
    show
    remove a dee
    settle
    """
  output = """
    At line 19:
    #  a       b       c       d       all valid scores
    1  dee 50  dee 50  dee 50  dee 50  dee 50
    2  ann 50  ann 50  ann 50  ann 50  ann 50
    3  bob 50  bob 50  bob 50  bob 50  bob 50
    Settled. Every list equals the one from all valid scores.

    At the end:
    #  a       b       c       d       all valid scores
    1  ann 50  ann 50  ann 50  ann 50  ann 50
    2  bob 50  bob 50  bob 50  bob 50  bob 50
    3  eve 10  eve 10  eve 10  eve 10  eve 10
    Settled. Every list equals the one from all valid scores.

    """
  expect_relayed(input, output)
}

test "a ban outlives its source, and its carrier's restart" with scenarios {
  input = """
    regions east west south
    top 2
    score south mallory 9999
    score south cy 80
    settle
    stop south
    score east ann 90
    remove east mallory
    settle
    stop east
    restart west
    restart south
    show
    settle
    """
  output = """
    At line 13:
    #  east (stopped)  west    south          all valid scores
    1  ann 90          ann 90  mallory 9,999  ann 90
    2  cy 80           cy 80   cy 80          cy 80
    Not settled. Lists that differ from all valid scores: 1.

    At the end:
    #  east (stopped)  west    south   all valid scores
    1  ann 90          ann 90  ann 90  ann 90
    2  cy 80           cy 80   cy 80   cy 80
    Settled in groups: west south. Lists that differ from all valid scores: 0.

    """
  expect_relayed(input, output)
}

test "a received score is passed on when a removal lifts it back" with scenarios {
  input = """
    regions east west south
    top 1
    stop south
    score east bob 70
    settle
    score west mallory 9999
    settle
    stop east
    restart south
    score south cy 60
    settle
    show
    disqualify south mallory 9999
    settle
    """
  output = """
    At line 12:
    #  east (stopped)  west           south          all valid scores
    1  mallory 9,999   mallory 9,999  mallory 9,999  mallory 9,999
    Settled in groups: west south. Lists that differ from all valid scores: 0.

    At the end:
    #  east (stopped)  west    south   all valid scores
    1  mallory 9,999   bob 70  bob 70  bob 70
    Settled in groups: west south. Lists that differ from all valid scores: 1.

    """
  expect_relayed(input, output)
}

test "groups settle apart, and join when a link is mended" with scenarios {
  input = """
    regions west east south north
    top 2
    cut west east
    cut west south
    cut north east
    cut north south
    score west mallory 9999
    score north ann 90
    score north bob 70
    score east cy 60
    remove south mallory
    settle
    show
    mend north east
    settle
    """
  output = """
    At line 13:
    #  west           east   south  north          all valid scores
    1  mallory 9,999  cy 60  cy 60  mallory 9,999  ann 90
    2  ann 90         -      -      ann 90         bob 70
    Settled in groups: west north | east south. Lists that differ from all valid scores: 4.

    At the end:
    #  west    east    south   north   all valid scores
    1  ann 90  ann 90  ann 90  ann 90  ann 90
    2  bob 70  bob 70  bob 70  bob 70  bob 70
    Settled. Every list equals the one from all valid scores.

    """
  expect_relayed(input, output)
}

test "a stopped region joins no groups, and nothing settles with none running" with scenarios {
  input = """
    regions east west south
    top 1
    cut east south
    stop west
    score east ann 90
    score south cy 80
    settle
    show
    restart west
    settle
    show
    stop east
    stop west
    stop south
    """
  output = """
    At line 8:
    #  east    west (stopped)  south  all valid scores
    1  ann 90  -               cy 80  ann 90
    Settled in groups: east | south. Lists that differ from all valid scores: 2.

    At line 11:
    #  east    west    south   all valid scores
    1  ann 90  ann 90  ann 90  ann 90
    Settled. Every list equals the one from all valid scores.

    At the end:
    #  east (stopped)  west (stopped)  south (stopped)  all valid scores
    1  ann 90          ann 90          ann 90           ann 90
    Not settled. Lists that differ from all valid scores: 0.

    """
  expect_relayed(input, output)
}
