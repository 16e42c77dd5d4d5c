// Tests of relay.stet's archive and ledger. random_chains.tests has whole runs with relaying.
import ./scores { Player }

const bans = Topic.removals(0)

fn ban_list(from: Size, to: Size) -> List<Fact> {
  List.filled_by(to - from, i => Fact.removal(:remove_player(Player(from + i))))
}

fn parcel_of(from: Size, to: Size) -> Parcel {
  Parcel { topic: bans, first: from, facts: ban_list(from, to) }
}

test "an archive files each fact once, and leaves no gap" {
  (from, to, count) = each((0, 1, 2), (0, 2, 2), (1, 4, 4), (2, 3, 3), (3, 3, 2), (3, 5, 2))
  var archive = Archive.new()
  expect archive.file(parcel_of(0, 2))
  expect archive.file(parcel_of(from, to)) == (count > 2)
  expect archive.facts(bans) == ban_list(0, count)
  expect archive.count(:removals(1)) == 0
}

test "a peer is asked first, and is then sent just what it lacks" {
  var ledger = Ledger(3)
  expect next_parcel(bans, ban_list(0, 3), ledger.progress(bans, 1)) == parcel_of(3, 3)

  ledger.note(1, Holding { topic: bans, offered: 3, held: 1 })
  expect next_parcel(bans, ban_list(0, 4), ledger.progress(bans, 1)) == parcel_of(1, 4)
  expect next_parcel(bans, ban_list(0, 4), ledger.progress(bans, 2)) == parcel_of(4, 4)

  ledger.note(1, Holding { topic: bans, offered: 4, held: 4 })
  expect next_parcel(bans, ban_list(0, 4), ledger.progress(bans, 1)) is none
  expect next_parcel(bans, ban_list(0, 5), ledger.progress(bans, 1)) == parcel_of(5, 5)
}

test "a late answer undoes nothing" {
  var ledger = Ledger(3)
  ledger.note(1, Holding { topic: bans, offered: 3, held: 3 })
  ledger.note(1, Holding { topic: bans, offered: 2, held: 0 })
  expect ledger.progress(bans, 1) == Progress { offered: 3, held: 3 }
}
