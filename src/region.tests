import ./samples { ann, bob, cy }

// Two regions whose lists have one place.
fn new_pair() -> (Region, Region) { (Region(0, 2, top_size: 1), Region(1, 2, top_size: 1)) }

// Delivers an offer and its receipt, and returns the scores that were sent.
fn send(edit from: Region, edit to: Region) -> List<Score> {
  offer = from.send_offers()[to.id] else return []
  from.confirm(to.id, to.accept(from.id, offer))
  offer.scores
}

test "only a score that's on the list is sent, and only once" {
  var (east, west) = new_pair()
  _ = east.record(ann, 10, time: 0)
  best = east.record(bob, 20, time: 1)
  expect send(edit east, edit west) == [best]
  expect east.offers()[west.id] is none

  _ = west.record(cy, 15, time: 2)
  expect west.offers()[east.id] is none
  expect west.top() == [best]
}

test "an offer holds every listed score that the peer hasn't confirmed, and no other" {
  var east = Region(0, 3, top_size: 3), west = Region(1, 3, top_size: 3)
  second = east.record(ann, 20, time: 0)
  _ = send(edit east, edit west)
  first = east.record(bob, 30, time: 1)
  third = east.record(cy, 10, time: 2)
  expect east.offers()[2]?.scores == [first, second, third]
  expect send(edit east, edit west) == [first, third]
  expect east.offers()[west.id] is none
}

test "a confirmed score isn't sent again when it returns to the list, but is after a restart" {
  var (east, west) = new_pair()
  fair = east.record(ann, 10, time: 0)
  expect send(edit east, edit west) == [fair]
  cheat = east.record(bob, 99, time: 1)
  expect send(edit east, edit west) == [cheat]
  east.remove(:disqualify(cheat))
  expect send(edit east, edit west).is_empty() and west.top() == [fair]

  east.restart()
  expect send(edit east, edit west) == [fair]
}

test "a removal in another region releases a held-back score" {
  var (east, west) = new_pair()
  hidden = east.record(ann, 10, time: 0)
  cheat = west.record(bob, 99, time: 1)
  expect send(edit west, edit east) == [cheat]
  expect send(edit east, edit west).is_empty()

  west.remove(each(Removal.disqualify(cheat), Removal.remove_player(bob)))
  expect send(edit west, edit east).is_empty()
  expect send(edit east, edit west) == [hidden]
  expect east.top() == [hidden] and west.top() == [hidden]
}

test "a lost offer is repeated, but not a score that has been beaten since" {
  var (east, west) = new_pair()
  first = east.record(ann, 10, time: 0)
  expect east.offers()[west.id]?.scores == [first]
  expect east.offers()[west.id]?.scores == [first]

  second = east.record(bob, 20, time: 1)
  expect send(edit east, edit west) == [second]
}

test "a late receipt confirms nothing newer, and undoes nothing" {
  var (east, west) = new_pair()
  east.remove(:remove_player(ann))
  late = west.accept(east.id, east.offers()[west.id] else panic("there's a removal to offer"))
  east.remove(:remove_player(bob))
  east.confirm(west.id, late)
  expect east.offers()[west.id]?.removals == [Removal.remove_player(bob)]

  _ = send(edit east, edit west)
  east.confirm(west.id, late)
  expect east.offers()[west.id] is none
}

test "a restart keeps held-back scores, removals and serials" {
  var (east, west) = new_pair()
  hidden = east.record(ann, 10, time: 0)
  best = east.record(bob, 20, time: 1)
  cheat = east.record(cy, 99, time: 2)
  west.remove(:disqualify(cheat))
  _ = send(edit west, edit east)

  east.restart()
  expect east.top() == [best]
  east.remove(:remove_player(bob))
  east.restart()
  expect east.top() == [hidden]
  expect east.record(ann, 1, time: 3).serial == 3
}

test "a region remembers what it has sent, with no receipt and after a restart" {
  var (east, _) = new_pair()
  _ = east.record(ann, 10, time: 0)
  best = east.record(bob, 20, time: 1)
  expect east.disk.disclosed.is_empty()

  _ = east.send_offers()
  east.restart()
  expect east.disk.disclosed == Set.of([best])
}

test "a kept disqualification is never offered, and its score never returns" {
  var (east, west) = new_pair()
  hidden = east.record(ann, 10, time: 0)
  _ = east.record(bob, 20, time: 1)
  _ = send(edit east, edit west)
  if each(false, true) { east.restart() }
  east.remove(:disqualify(hidden))
  if each(false, true) { east.restart() }

  east.remove(:remove_player(bob))
  expect east.top().is_empty()
  expect east.offers()[west.id]?.removals == [Removal.remove_player(bob)]
}

test "a score that was sent isn't held back when it drops off the list, confirmed or not" {
  var (east, west) = new_pair()
  cheat = east.record(ann, 10, time: 0)
  receipt = west.accept(east.id, east.send_offers()[west.id] else panic("there's a score to offer"))
  if each(false, true) { east.confirm(west.id, receipt) }
  _ = east.record(bob, 20, time: 1)
  if each(false, true) { east.restart() }

  east.remove(:disqualify(cheat))
  east.remove(:remove_player(bob))
  _ = send(edit east, edit west)
  expect west.top().is_empty()
}

test "a disqualification that's given twice is kept both times, or sent both times" {
  (points, sent) = each((10, 0), (30, 2))
  var (east, west) = new_pair()
  _ = east.record(bob, 20, time: 0)
  score = east.record(ann, points, time: 1)
  for _ in 0..2 { east.remove(:disqualify(score)) }
  expect east.offers()[west.id]?.removals == List.filled(sent, Removal.disqualify(score))
}

// Three relaying regions whose lists have one place.
fn new_trio() -> (Region, Region, Region) { (new_carrier(0), new_carrier(1), new_carrier(2)) }

fn new_carrier(id: Size) -> Region { Region(id, 3, top_size: 1, relays: true) }

// Delivers a bulletin and its answer, and returns the facts that were sent.
fn pass_on(edit from: Region, edit to: Region) -> List<Fact> {
  parcels = from.bulletins()[to.id]
  from.note_answer(to.id, to.read_bulletin(from.id, parcels))
  parcels.flat_map(parcel => parcel.facts)
}

test "a carrier asks first, and passes on only what the peer lacks" {
  var (east, west, south) = new_trio()
  east.remove(:remove_player(bob))
  _ = send(edit east, edit south)
  east.remove(:remove_player(cy))
  score = east.record(ann, 10, time: 0)
  _ = send(edit east, edit west)
  if each(false, true) { west.restart() }

  expect west.bulletins()[east.id].is_empty()
  expect pass_on(edit west, edit south).is_empty()
  expect pass_on(edit west, edit south) == [Fact.score(score), Fact.removal(:remove_player(cy))]
  expect south.top() == [score]
  expect (west.bulletins() + south.bulletins()).all(parcels => parcels.is_empty())
}

test "a received score is passed on only while it's on the carrier's list" {
  var (east, west, south) = new_trio()
  fair = east.record(ann, 10, time: 0)
  _ = send(edit east, edit west)
  _ = pass_on(edit west, edit south)
  cheat = west.record(bob, 99, time: 1)
  expect west.bulletins()[south.id].is_empty()

  west.remove(:disqualify(cheat))
  expect pass_on(edit west, edit south) == [Fact.score(fair)]
}
