const sample = Score { player: Player(1), points: 50, time: 10, region: 1, serial: 1 }

test "more points win, whatever else differs" (other: Score) {
  if other.points != sample.points {
    expect (other.rank() < sample.rank()) == (other.points > sample.points)
  }
}

test "the highest and the lowest points have a rank" {
  expect Score { ..sample, points: Int.max_value() }.rank() < sample.rank()
  expect sample.rank() < Score { ..sample, points: Int.min_value() }.rank()
}

test "a tie goes to the earlier time, then the lower region, then the lower serial" {
  expect Score { ..sample, time: 9, region: 2, serial: 2 }.rank() < sample.rank()
  expect Score { ..sample, region: 0, serial: 2 }.rank() < sample.rank()
  expect Score { ..sample, serial: 0, player: Player(2) }.rank() < sample.rank()
}
