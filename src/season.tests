import ./reference

type Small = Int where 1 <= it <= 5
type Several = Int where 0 <= it <= 30
type Chance = Int where 0 <= it <= 80

test "a season does all that was planned, and ends with the right lists" (
  regions: Small,
  top: Small,
  rounds: Several,
  players: Several,
  disqualify: Several,
  remove: Several,
  restarts: Several,
  chance: Chance,
  seed: Int,
) {
  plan = Plan {
    regions,
    top,
    players: players + 1,
    scores: 100,
    disqualify,
    remove,
    restarts,
    rounds: rounds + 1,
    loss: chance,
    delay: chance,
    repeat: chance,
    seed,
    relay: each(false, true),
  }

  outcome = run(plan)
  cluster = outcome.cluster
  expected = reference.top_list(cluster.history, top)
  expect not cluster.has_offer_for_any_link()
  expect cluster.regions.all(region => region.top() == expected)
  expect cluster.history.count(fact => fact is :score(_)) == 100
  expect cluster.history.count(fact => fact is :removal(:disqualify(_))) == disqualify
  expect cluster.history.count(fact => fact is :removal(:remove_player(_))) == remove
  expect outcome.restarts == restarts
}

test "most scores never leave their region, and some are released" {
  traffic = run(Plan { scores: 5000, seed: each(1..=3) }).traffic
  expect traffic.shared.size < 500 and traffic.releases.count > 0 and traffic.lost > 0
}
