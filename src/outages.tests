test "a group is in order, however its links run, and doesn't reach through a stopped region" {
  var outages = Outages.new()
  for a in 0..5 {
    for b in a..5 { outages.cut(a, b) }
  }

  for (a, b) in [(0, 4), (4, 2), (3, 1)] { outages.mend(a, b) }
  expect outages.groups(5) == [[0, 2, 4], [1, 3]]

  outages.stop(4)
  expect outages.groups(5) == [[0], [1, 3], [2]]
}
