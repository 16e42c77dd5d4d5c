import ./reference
import ./samples { Few, ann, bob, cy }
import ./steps { picked_score }

// Runs one exchange on a perfect network, and empties it.
fn Cluster.exchange(edit self) {
  for from in 0..@regions.size { _ = @send_offers(from) }
  while not @in_flight.is_empty() {
    _ = @deliver(0)
    @drop(0)
  }
}

// One exchange spreads the removals and the next spreads the scores that they release, so two are
// always enough.
fn Cluster.settle(edit self) {
  @exchange()
  @exchange()
  expect not @has_offer_for_any_link()
}

// Sends a region's offers, and loses all but the one for this peer.
fn Cluster.send_offer(edit self, from: Size, to: Size) -> Message? {
  first = @in_flight.size
  sent = @send_offers(from)
  for at, message in reverse sent {
    if message.to != to { @drop(first + at) }
  }

  sent.first_where(message => message.to == to)
}

fn Cluster.all_show(self, expected: [Score]) -> Bool {
  @regions.all(region => region.top() == expected)
}

test "a place that opens goes to the best held-back score of any region" {
  var cluster = Cluster(3, top_size: 1)
  cheat = cluster.record(0, ann, 99, time: 0)
  cluster.settle()
  _ = cluster.record(1, bob, 10, time: 1)
  runner_up = cluster.record(2, cy, 20, time: 2)
  expect not cluster.has_offer_for_any_link() and cluster.all_show([cheat])

  cluster.remove(each(0..3), :disqualify(cheat))
  expect cluster.has_offer_for_any_link()
  cluster.settle()
  expect cluster.all_show([runner_up])
}

test "an old message doesn't bring a disqualified score back after a restart" {
  var cluster = Cluster(2, top_size: 1)
  cheat = cluster.record(0, ann, 99, time: 0)
  _ = cluster.send_offers(0)
  cluster.remove(1, :disqualify(cheat))
  cluster.restart(1)
  _ = cluster.deliver(0)
  expect cluster.regions[1].top().is_empty()
}

// Unlike the steps of a simulation, these send, deliver and drop one message at a time.
type Step =
  | record(region: Few, player: Few, points: Few)
  | disqualify(region: Few, pick: u8)
  | remove_player(region: Few, player: Few)
  | restart(region: Few)
  | offer(from: Few, to: Few)
  | deliver(pick: u8)
  | drop(pick: u8)
  | settle

fn Cluster.take_step(edit self, step: Step) {
  match step {
    :record(region, player, points) => _ = @record(region, Player(player), points, time: 0)
    :disqualify(region, pick) => if picked_score(@history, pick) is some(hit) {
      @remove(region, :disqualify(hit))
    }
    :remove_player(region, player) => @remove(region, :remove_player(Player(player)))
    :restart(region) => @restart(region)
    :offer(from, to) => if from != to { _ = @send_offer(from, to) }
    :deliver(pick) => if not @in_flight.is_empty() { _ = @deliver(pick % @in_flight.size) }
    :drop(pick) => if not @in_flight.is_empty() { @drop(pick % @in_flight.size) }
    :settle => @settle()
  }
}

test "it can take two exchanges to settle" {
  var cluster = Cluster(2, top_size: 1)
  cheat = cluster.record(0, ann, 99, time: 0)
  hidden = cluster.record(0, bob, 10, time: 1)
  cluster.settle()
  cluster.remove(1, :disqualify(cheat))
  cluster.exchange()
  expect cluster.has_offer_for_any_link()
  cluster.exchange()
  expect not cluster.has_offer_for_any_link() and cluster.all_show([hidden])
}

test "whenever exchanges have settled, every list is the reference's" (
  steps: List<Step>,
  size: Few,
) {
  var cluster = Cluster(3, top_size: size + 1)
  for step in steps + [:settle] {
    cluster.take_step(step)
    if not cluster.has_offer_for_any_link() {
      expect cluster.all_show(reference.top_list(cluster.history, size + 1))
    }
  }
}

// The receipts are tracked here from the messages alone, and not from what the regions remember.
test "no score is offered to a peer whose receipt for it has arrived since the last restart" (
  steps: List<Step>,
) {
  var cluster = Cluster(3, top_size: 2), confirmed = Set<(Size, Size, Size)>()
  for step in steps {
    if step is :restart(region) { confirmed.retain(((home, _, _)) => home != region) }
    cluster.take_step(step)
    for from in 0..3 {
      for to in 0..3 {
        if from == to { continue }
        sent = cluster.send_offer(from, to) else continue
        :offer(offer) = sent.body else panic("send_offer sends offers")
        expect not offer.scores.any(score => confirmed.has((from, to, score.serial)))

        reply = cluster.deliver(cluster.in_flight.size - 1) else panic("an offer is answered")
        :receipt(receipt) = reply.body else panic("the answer is a receipt")
        expect cluster.deliver(cluster.in_flight.size - 1) is none
        for serial in receipt.serials { confirmed.add((from, to, serial)) }
        expect offer.scores.all(score => confirmed.has((from, to, score.serial)))
      }
    }
  }
}
