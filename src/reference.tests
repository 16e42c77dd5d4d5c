import ./samples { ann, bob, cy, recorded, score_of }

const ann_best = score_of(ann, 90)
const ann_second = score_of(ann, 80)
const bob_best = score_of(bob, 85)
const cy_best = score_of(cy, 10)
const played = recorded([cy_best, ann_second, bob_best, ann_best])

test "each player's best score is listed, as far as there's room" {
  expect top_list(played, 9) == [ann_best, bob_best, cy_best]
  expect top_list(played, 2) == [ann_best, bob_best]
  expect top_list([], 2).is_empty()
}

test "a disqualified score gives way to its player's next one" {
  expect top_list(played + [:removal(:disqualify(ann_best))], 2) == [bob_best, ann_second]
}

test "a removed player loses every score, even a later one" {
  expect top_list([Fact.removal(:remove_player(ann))] + played, 2) == [bob_best, cy_best]
}

test "the earlier of two equal scores wins" {
  early = score_of(bob, 5, time: 1)
  expect top_list(recorded([score_of(ann, 5, time: 2), early]), 1) == [early]
}
