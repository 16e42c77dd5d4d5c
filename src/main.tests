// These tests run the real main on a simulated machine.
import server/scenarios { run_command }

fn with_tool(scene: fn()) { scenarios.run(main, autostart: false, scene) }

test "a season settles, and its seed repeats it" with scenarios {
  with_tool(() => {
    result = run_command("simulate --scores 300 --rounds 10 --seed 7")
    expect result.exit_code == 0
    expect result.stdout.contains("Every list equals the one from all valid scores.")
    expect result.stdout.contains("Scores: 300 recorded")
    expect run_command("simulate --scores 300 --rounds 10 --seed 7") == result
    expect run_command("simulate --scores 300 --rounds 10 --seed 8") != result
  })
}

test "a season may have no scores, or one region" with scenarios {
  options = each("--scores 0 --disqualify 0 --remove 0", "--scores 50 --regions 1")
  with_tool(() => {
    expect run_command("simulate {options}").stdout.contains("Messages: 0 sent, 0 lost.")
  })
}

test "an impossible season is refused" with scenarios {
  options = each("--regions 0", "--top 0", "--loss 100", "--players 0", "--rounds 0", "--scores 0")
  with_tool(() => {
    result = run_command("simulate {options}")
    expect result.exit_code == 2 and result.stdout == ""
  })
}
