// What `simulate` prints, and which options it refuses.
import server/scenarios { CommandResult, run_command }
import ../main { with_tool }

test "a season settles, and its seed repeats it" with scenarios {
  with_tool(() => {
    result = run_command("simulate --scores 300 --rounds 10 --seed 7")
    expect result.exit_code == 0
    expect result.stdout.contains("Every list equals the one from all valid scores.")
    expect result.stdout.contains("Scores: 300 recorded")
    expect run_command("simulate --scores 300 --rounds 10 --seed 7") == result
    expect run_command("simulate --scores 300 --rounds 10 --seed 8") != result
  })
}

test "a season may have no scores, or one region" with scenarios {
  options = each("--scores 0 --disqualify 0 --remove 0", "--scores 50 --regions 1")
  with_tool(() => {
    expect run_command("simulate {options}").stdout.contains("Messages: 0 sent, 0 lost.")
  })
}

test "a brief season has the same lists, and ends with the line under them" with scenarios {
  with_tool(() => {
    full = run_command("simulate --scores 300 --rounds 10").stdout
    (lists, _) = full.cut_text("Settled after")
    expect run_command("simulate --scores 300 --rounds 10 --brief").stdout
      == "{lists}Settled. Every list equals the one from all valid scores.\n"
  })
}

test "a seed picks the same scores from a list that's long, and never full" with scenarios {
  output = """
     #  region 1      region 2      all valid scores
     1  p979 96,759   p979 96,759   p979 96,759
     2  p824 67,055   p824 67,055   p824 67,055
     3  p750 54,105   p750 54,105   p750 54,105
     4  p707 46,066   p707 46,066   p707 46,066
     5  p929 22,740   p929 22,740   p929 22,740
     6  p859 19,896   p859 19,896   p859 19,896
     7  p528 15,577   p528 15,577   p528 15,577
     8  p946 15,364   p946 15,364   p946 15,364
     9  p1379 14,053  p1379 14,053  p1379 14,053
    10  p982 11,187   p982 11,187   p982 11,187
    11  p1438 6,879   p1438 6,879   p1438 6,879
    12  p353 4,631    p353 4,631    p353 4,631
    13  p280 2,653    p280 2,653    p280 2,653
    14  p1116 1,650   p1116 1,650   p1116 1,650
    Settled. Every list equals the one from all valid scores.

    """
  options = "--regions 2 --top 2000 --players 1500 --scores 3000 --disqualify 3780 --remove 120"
  with_tool(() => {
    expect run_command("simulate --brief {options} --rounds 1 --restarts 0")
      == CommandResult { stdout: output }
  })
}

test "a seed gives the same relayed season, through losses and restarts" with scenarios {
  output = """
    #  region 1     region 2     region 3     region 4     all valid scores
    1  p290 27,000  p290 27,000  p290 27,000  p290 27,000  p290 27,000
    2  p283 26,580  p283 26,580  p283 26,580  p283 26,580  p283 26,580
    3  p288 26,180  p288 26,180  p288 26,180  p288 26,180  p288 26,180
    Settled after 28 rounds. Every list equals the one from all valid scores.

    traffic     sent  copying everything    saved
    scores       265               6,000    95.5%
    removals     637                  90  -607.8%
    bytes     27,792              58,404    52.4%
    Scores: 2,000 recorded, 39 shared, 11 of those released after being held back.
    Messages: 418 sent, 252 lost. Restarts: 8.

    """
  size = "--regions 4 --top 3 --scores 2000 --players 300 --rounds 20"
  with_tool(() => {
    expect run_command("simulate --relay {size} --loss 40 --restarts 8 --seed 5")
      == CommandResult { stdout: output }
  })
}

test "an impossible season is refused" with scenarios {
  options = each("--regions 0", "--top 0", "--loss 100", "--players 0", "--rounds 0", "--scores 0")
  with_tool(() => {
    result = run_command("simulate {options}")
    expect result.exit_code == 2 and result.stdout == ""
  })
}

test "a refusal names the option that's out of range" with scenarios {
  with_tool(() => {
    expect run_command("simulate --loss 100").stderr.contains("--loss")
  })
}
