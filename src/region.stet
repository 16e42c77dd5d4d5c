// The rules that each region follows.
//
// A region keeps offering each peer two things, until that peer confirms them: its own removals,
// and those of its own scores that are on its top list. The rest are held back. A score that's
// beaten by the few that one region knows is also beaten globally, so nobody needs it yet. If a
// removal lifts it onto the list, the next offer has it, so releasing a score takes no message of
// its own.
//
// No peer has seen a held-back score, so a region that disqualifies one of its own tells nobody. A
// score that has ever been sent isn't held back, however low it has dropped since.
//
// A region that relays also sends bulletins, about other regions' removals and listed scores. A
// bulletin asks what the peer holds, and only carries what the peer has said that it's behind on.
import bytes { Bytes }
import ./board { Board }
import ./relay { Archive, Holding, Ledger, Parcel, Topic, next_parcel, topic_of }
import ./rules { is_struck_out, is_top_list }
import ./scores { Fact, Player, Removal, Score, TopSize }

pub data Offer {
  scores: List<Score>,
  removals: List<Removal>,
  first_removal: Size,  // The peer has already confirmed this many of the sender's removals.
}

Offer is Bytes

pub spec fn Offer.has(self, fact: Fact) -> Bool { is_among(fact, @removals, @scores) }

// True if an offer from this region has the fact, and it belongs at this place in the topic.
pub spec fn Offer.puts(self, from: Size, fact: Fact, topic: Topic, at: Int) -> Bool {
  match fact {
    :score(score) => topic == topic_of(score) and at == 0 and @scores.has(score)
    :removal(removal) => topic == :removals(from) and @removals.get(at - @first_removal) == removal
  }
}

// True if the archive has gained what's new in an offer from this region, and nothing else.
pub spec fn Offer.is_filed(self, from: Size, earlier: Archive, now: Archive) -> Bool {
  now.extends(earlier)
    and (every score in @scores { now.count(topic_of(score)) > 0 })
    and (earlier.count(:removals(from)) < @first_removal
      or now.count(:removals(from)) >= @first_removal + @removals.size)
    and every topic: Topic {
      every at, fact in now.facts(topic) {
        at < earlier.count(topic) or @puts(from, fact, topic, at)
      }
    }
}

fn Offer.file_in(self, edit archive: Archive, from: Size) {
  claim @is_filed(from, old archive, archive)

  facts = @removals.map(removal => Fact.removal(removal))
  archive.file(Parcel { topic: :removals(from), first: @first_removal, facts })
  for done, score in @scores {
    invariant Offer { ..self, scores: @scores[..done] }.is_filed(from, old archive, archive)

    archive.file(Parcel { topic: topic_of(score), first: 0, facts: [:score(score)] })
  }
}

// Says what a region has saved of its peer's. That stays true for good, so a receipt may be late or
// repeated, or outlive a restart.
pub data Receipt { serials: List<Size>, removal_count: Size }

pub spec fn Receipt.answers(self, offer: Offer) -> Bool {
  @serials == offer.scores.map(score => score.serial)
    and @removal_count == offer.first_removal + offer.removals.size
}

// All that survives a restart.
pub data Disk {
  scores: List<Score> = [],      // Recorded here, in order of serial.
  removals: List<Removal> = [],  // Decided here, and sent to every peer.
  kept: List<Removal> = [],      // Decided here, and never sent.
  // Its own scores that a peer may have seen. Receipts can't say, since they get lost or forgotten.
  disclosed: Set<Score> = Set(),
  received: List<Fact> = [],
  archive: Archive = Archive.new(),  // What it has received, by topic, if it relays.
}

spec fn Disk.has(self, fact: Fact) -> Bool {
  @received.has(fact) or is_among(fact, @removals, @scores) or is_among(fact, @kept, [])
}

// What one peer has confirmed. Forgetting it only costs a resend.
pub data Confirmed { serials: Set<Size> = Set(), removal_count: Size = 0 }

pub spec fn Confirmed.covers(self, receipt: Receipt) -> Bool {
  @removal_count >= receipt.removal_count
    and every serial in receipt.serials { @serials.has(serial) }
}

pub type Region {
  pub readonly id: Size,
  pub readonly top_size: TopSize,
  pub readonly relays: Bool,
  pub readonly disk: Disk,
  pub readonly confirmed: List<Confirmed>,  // By peer.
  pub readonly ledger: Ledger,
  board: Board,
}
  // All that it knows is on its disk.
  claim every fact: Fact { @knows(fact) == @disk.has(fact) }
  claim every serial, score in @disk.scores { score.region == @id and score.serial == serial }
  claim every confirmed in @confirmed { confirmed.removal_count <= @disk.removals.size }
  claim @ledger.region_count == @confirmed.size
  claim every fact: Fact {
    if @disk.archive.has(fact) { @knows(fact) }
  }
  // It only keeps the disqualification of a score of its own that it has never let out.
  claim every removal in @disk.kept {
    removal is :disqualify(score) and @has_recorded(score) and not @has_disclosed(score)
  }
  claim every score: Score {
    if score.region == @id and @disk.removals.has(:disqualify(score)) { @has_disclosed(score) }
  }
  // It never forgets a score or a removal, even in a restart.
  claim every method { @follows(old self) }
  claim every method except [remove] { @disk.kept == old @disk.kept }
  claim every method except [remove, send_offers] {
    identical(@disk.disclosed, old @disk.disclosed)
  }
  // Only a restart makes it forget what a peer has confirmed.
  claim every method except [restart] { @keeps_receipts_of(old self) }
  claim every method except [restart] { @ledger.extends(old @ledger) }
  claim every method except [restart, read_bulletin, read_parcel, note_answer] {
    identical(@ledger, old @ledger)
  }
  claim every method { @disk.archive.extends(old @disk.archive) }
  claim every method except [accept, read_bulletin, read_parcel] {
    identical(@disk.archive, old @disk.archive)
  }

pub spec fn Region.facts(self) -> [Fact] { @board.learned }

pub spec fn Region.knows(self, fact: Fact) -> Bool { @facts().has(fact) }

pub spec fn Region.has_recorded(self, score: Score) -> Bool {
  @disk.scores.get(score.serial) == score
}

pub spec fn Region.has_disclosed(self, score: Score) -> Bool { @disk.disclosed.has(score) }

pub spec fn Region.holds_back(self, score: Score) -> Bool {
  @has_recorded(score) and not @has_disclosed(score) and not @top_list().has(score)
}

pub spec fn Region.should_keep(self, removal: Removal) -> Bool {
  removal is :disqualify(score) and @holds_back(score)
}

pub spec fn Region.might_release(self, score: Score, removal: Removal) -> Bool {
  @holds_back(score) and @board.is_next_in_line(score, removal.player(), @top_size)
}

pub spec fn Region.has_kept(self, fact: Fact) -> Bool { is_among(fact, @disk.kept, []) }

// True if the score was recorded here, or the removal was decided here and is for sending.
pub spec fn Region.is_source_of(self, fact: Fact) -> Bool {
  is_among(fact, @disk.removals, @disk.scores)
}

pub spec fn Region.top_list(self) -> [Score] { @board.top_list(@top_size) }

// True if this could be the same region at a later time.
pub spec fn Region.follows(self, earlier: Region) -> Bool {
  (@id, @top_size, @confirmed.size) == (earlier.id, earlier.top_size, earlier.confirmed.size)
    and @relays == earlier.relays
    and earlier.disk.scores.is_prefix_of(@disk.scores)
    and earlier.disk.removals.is_prefix_of(@disk.removals)
    and earlier.disk.kept.is_prefix_of(@disk.kept)
    and (every score: Score {
      if earlier.has_disclosed(score) { @has_disclosed(score) }
    })
    and every fact: Fact {
      if earlier.knows(fact) { @knows(fact) }
    }
}

// True if nothing about it has changed but its record of what it has disclosed.
pub spec fn Region.has_only_sent_since(self, earlier: Region) -> Bool {
  identical(self, Region { ..earlier, disk: Disk { ..earlier.disk, disclosed: @disk.disclosed } })
}

pub spec fn Region.keeps_receipts_of(self, earlier: Region) -> Bool {
  @confirmed.size == earlier.confirmed.size and every peer, confirmed in earlier.confirmed {
    confirmed.removal_count <= @confirmed[peer].removal_count
      and every serial in confirmed.serials { @confirmed[peer].serials.has(serial) }
  }
}

// True if the offer holds all that the peer needs from this region, and nothing else.
pub spec fn Region.should_offer(self, peer: Size, offer: Offer) -> Bool {
  confirmed = @confirmed.get(peer) else return false
  offer.first_removal == confirmed.removal_count
    and offer.removals == @disk.removals[confirmed.removal_count..]
    and offer.scores.size <= @top_size
    and every score: Score {
      offer.scores.has(score)
        == (score.region == @id
          and @top_list().has(score)
          and not confirmed.serials.has(score.serial))
    }
}

// True if there's the right offer for each peer that needs one, by its id, and for no other region.
pub spec fn Region.should_send(self, offers: [Offer?]) -> Bool {
  offers.size == @confirmed.size
    and (every peer, made in offers { (made is none) == (peer == @id or @owes_no_offer_to(peer)) })
    and every peer, made in offers {
      if made is some(offer) { @should_offer(peer, offer) }
    }
}

// True if the peer has confirmed all this region's removals, and all its scores that are on its
// list.
pub spec fn Region.owes_no_offer_to(self, peer: Size) -> Bool {
  @confirmed.get(peer) is some(confirmed) and @is_satisfied_by(confirmed)
}

pub spec fn Region.is_satisfied_by(self, confirmed: Confirmed) -> Bool {
  confirmed.removal_count == @disk.removals.size
    and every score in @top_list() { score.region != @id or confirmed.serials.has(score.serial) }
}

pub spec fn Region.has_no_receipts(self) -> Bool {
  every confirmed in @confirmed {
    confirmed.serials.is_empty() and confirmed.removal_count == 0
  }
}

// True if the topic is another region's removals, or a score that's on this one's list.
pub spec fn Region.passes_on(self, topic: Topic) -> Bool {
  @disk.archive.count(topic) > 0 and match topic {
    :score(_, _) => @top_list().any(score => topic_of(score) == topic)
    :removals(source) => source < @confirmed.size
  }
}

// True if it passes this topic on, and the peer hasn't said that it holds as much of it.
pub spec fn Region.owes(self, peer: Size, topic: Topic) -> Bool {
  @passes_on(topic)
    and peer != @id
    and peer != topic.source()
    and @ledger.held(topic, peer) < @disk.archive.count(topic)
}

pub spec fn Region.owes_no_bulletin_to(self, peer: Size) -> Bool {
  every topic: Topic { not @owes(peer, topic) }
}

// True if the parcel has just what the peer hasn't confirmed, once the peer has said that it's
// behind, and until then has no facts at all.
pub spec fn Region.should_relay(self, peer: Size, parcel: Parcel) -> Bool {
  progress = @ledger.entry(parcel.topic, peer)
  @owes(peer, parcel.topic)
    and @disk.archive.holds(parcel)
    and parcel.end() == @disk.archive.count(parcel.topic)
    and if progress.held < progress.offered {
      parcel.first == progress.held
    } else {
      parcel.facts.is_empty()
    }
}

// True if it has the same offers and bulletins to send as it had then.
pub spec fn Region.sends_the_same_as(self, earlier: Region) -> Bool {
  every peer: Size {
    @owes_no_offer_to(peer) == earlier.owes_no_offer_to(peer)
      and (every offer: Offer {
        @should_offer(peer, offer) == earlier.should_offer(peer, offer)
      })
      and (every topic: Topic { @owes(peer, topic) == earlier.owes(peer, topic) })
      and every parcel: Parcel {
        @should_relay(peer, parcel) == earlier.should_relay(peer, parcel)
      }
  }
}

pub proof fn Region.is_right(self) {
  claim is_top_list(@top_list(), @top_size, @facts())

  @board.is_right(@top_size)
}

pub proof fn Region.releases_only_next_in_line(self, earlier: Region, removal: Removal) {
  require @follows(earlier), @facts() == earlier.facts() + [Fact.removal(removal)]
  claim every score in @top_list() {
    if earlier.holds_back(score) { earlier.might_release(score, removal) }
  }

  @board.lifts_only_next_in_line(earlier.board, removal, @top_size)
}

pub fn Region.new(id: Size, region_count: Size, top_size: TopSize, relays: Bool = false) -> Region {
  claim (result.id, result.top_size, result.confirmed.size) == (id, top_size, region_count)
  claim result.facts().is_empty() and result.disk == Disk {} and result.has_no_receipts()
  claim result.relays == relays and result.ledger.is_blank()

  confirmed = List.filled(region_count, Confirmed {})
  Region {
    id,
    top_size,
    relays,
    disk: Disk {},
    confirmed,
    ledger: Ledger(region_count),
    board: Board.new(),
  }
}

pub fn Region.top(self) -> List<Score> {
  claim result == @top_list()

  // Settled or not, the list is right for what this region knows.
  claim is_top_list(result, @top_size, @facts())
  claim every score in result { not is_struck_out(score, @facts()) }

  proof @is_right()
  @board.top(@top_size)
}

pub fn Region.listed_count(self) -> Size {
  claim result == @top_list().size

  @board.listed_count(@top_size)
}

pub fn Region.listed_at(self, place: Size) -> Score {
  require place < @listed_count()
  claim result == @top_list()[place]

  @board.listed_at(place, @top_size)
}

pub fn Region.record(edit self, player: Player, points: Int, time: Int) -> Score {
  claim (result.player, result.points, result.time) == (player, points, time)
  claim @facts() == (old self).facts() + [Fact.score(result)]
  claim identical(@disk, Disk { ..old @disk, scores: old @disk.scores + [result] })
  claim identical(@confirmed, old @confirmed)

  score = Score { player, points, time, region: @id, serial: @disk.scores.size }
  @disk.scores.push(score)
  @board.learn(:score(score))
  score
}

pub fn Region.remove(edit self, removal: Removal) {
  claim @facts() == (old self).facts() + [Fact.removal(removal)]
  claim if (old self).should_keep(removal) {
    identical(@disk, Disk { ..old @disk, kept: old @disk.kept + [removal] })
  } else {
    identical(@disk, Disk {
      ..old @disk,
      removals: old @disk.removals + [removal],
      disclosed: @disk.disclosed,
    })
  }

  claim every score: Score {
    @has_disclosed(score)
      == ((old self).has_disclosed(score)
        or (removal == :disqualify(score)
          and score.region == @id
          and not (old self).holds_back(score)))
  }

  claim identical(@confirmed, old @confirmed)

  proof @is_right()
  if removal is :disqualify(score) and @is_held_back(score) {
    @disk.kept.push(removal)
  } else {
    @disk.removals.push(removal)

    // It spells out its score, so if it's given again, that one is sent too.
    if removal is :disqualify(score) and score.region == @id { @disk.disclosed.add(score) }
  }

  @board.learn(:removal(removal))
}

// The scores that it's holding back, and that this removal might lift onto its list.
pub fn Region.could_release(self, removal: Removal) -> List<Score> {
  claim every score: Score { result.has(score) == @might_release(score, removal) }

  @board.next_in_line(removal.player(), @top_size).filter(score => @is_held_back(score))
}

fn Region.is_held_back(self, score: Score) -> Bool {
  claim result == @holds_back(score)

  @disk.scores.get(score.serial) == score
    and not @disk.disclosed.has(score)
    and not @board.lists(score, @top_size)
}

// The offer for each region, by its id, or none where there's nothing to send. They're made
// together because finding the listed scores means going through the whole list.
pub fn Region.offers(self) -> List<Offer?> {
  claim @should_send(result)

  @offers_of(@own_listed_scores())
}

// Returns its offers, having saved that their scores are out.
pub fn Region.send_offers(edit self) -> List<Offer?> {
  claim @should_send(result) and @has_only_sent_since(old self)
  claim every score: Score {
    @has_disclosed(score)
      == ((old self).has_disclosed(score) or (score.region == @id and @top_list().has(score)))
  }

  listed = @own_listed_scores()
  @disk.disclosed.extend(listed)
  @offers_of(listed)
}

fn Region.own_listed_scores(self) -> List<Score> { @top().filter(score => score.region == @id) }

fn Region.offers_of(self, listed: [Score]) -> List<Offer?> {
  proved require listed == @top_list().filter(score => score.region == @id)
  claim @should_send(result)

  List.filled_by(@confirmed.size, peer => if peer == @id { none } else { @offer_for(peer, listed) })
}

// Returns none if this region has nothing that the peer needs.
fn Region.offer_for(self, peer: Size, listed: [Score]) -> Offer? {
  require peer < @confirmed.size
  proved require listed == @top_list().filter(score => score.region == @id)
  claim (result is none) == @owes_no_offer_to(peer)

  // A score is only sent by its own region, and only while it's on that region's list.
  claim if result is some(offer) {
    every score in offer.scores { score.region == @id and @top_list().has(score) }
  }

  claim if result is some(offer) { @should_offer(peer, offer) }

  confirmed = @confirmed[peer]
  scores = listed.filter(score => not confirmed.serials.has(score.serial))
  removals = @disk.removals[confirmed.removal_count..]
  if scores.is_empty() and removals.is_empty() { return none }
  Offer { scores, removals, first_removal: confirmed.removal_count }
}

pub fn Region.accept(edit self, from: Size, offer: Offer) -> Receipt {
  claim every fact: Fact { @knows(fact) == ((old self).knows(fact) or offer.has(fact)) }
  claim @disk.scores == old @disk.scores and @disk.removals == old @disk.removals
  claim identical(@confirmed, old @confirmed)
  claim result.answers(offer)
  claim if @relays {
    offer.is_filed(from, old @disk.archive, @disk.archive)
  } else {
    identical(@disk.archive, old @disk.archive)
  }

  facts = facts_of(offer.removals, offer.scores)
  @disk.received.extend(facts)
  @board.learn_all(facts)
  if @relays { offer.file_in(edit @disk.archive, from) }

  Receipt {
    serials: offer.scores.map(score => score.serial),
    removal_count: offer.first_removal + offer.removals.size,
  }
}

pub fn Region.confirm(edit self, peer: Size, receipt: Receipt) {
  require peer < @confirmed.size, receipt.removal_count <= @disk.removals.size
  claim @confirmed[peer].covers(receipt)
  claim @facts() == (old self).facts() and identical(@disk, old @disk)
  claim every other in 0..@confirmed.size {
    other == peer or identical(@confirmed[other], (old @confirmed)[other])
  }

  claim every serial in @confirmed[peer].serials {
    (old @confirmed)[peer].serials.has(serial) or receipt.serials.has(serial)
  }

  claim @confirmed[peer].removal_count
    == max((old @confirmed)[peer].removal_count, receipt.removal_count)

  edit confirmed = @confirmed[peer]
  confirmed.serials.extend(receipt.serials)
  confirmed.removal_count = max(confirmed.removal_count, receipt.removal_count)
}

// The bulletin for each region, by its id, which is empty where there's nothing to send.
pub fn Region.bulletins(self) -> List<List<Parcel>> {
  claim result.size == @confirmed.size
  claim every peer, parcels in result {
    every parcel in parcels { @should_relay(peer, parcel) }
  }

  claim every peer, parcels in result { parcels.is_empty() == @owes_no_bulletin_to(peer) }

  // A list can be long, so what every peer holds is left out once, and not for each of them.
  topics =
    @news().filter(topic => not @ledger.has_spread(topic, @disk.archive.count(topic), carrier: @id))
  List.filled_by(@confirmed.size, peer => @bulletin_for(peer, topics))
}

// The topics that it passes on: the scores on its list, and every removal that it has heard of.
fn Region.news(self) -> List<Topic> {
  claim every topic: Topic { result.has(topic) == @passes_on(topic) }

  listed = @top().map(score => topic_of(score))
  removals = List.filled_by(@confirmed.size, source => Topic.removals(source))
  prove every topic: Topic {
    if topic is :removals(source) and source < @confirmed.size { removals[source] == topic }
  }

  prove every topic: Topic {
    if @passes_on(topic) { listed.has(topic) or removals.has(topic) }
  }

  (listed + removals).filter(topic => @disk.archive.count(topic) > 0)
}

fn Region.bulletin_for(self, peer: Size, topics: [Topic]) -> List<Parcel> {
  require peer < @confirmed.size
  proved require every topic in topics { @passes_on(topic) }
  proved require every topic: Topic {
    if @owes(peer, topic) { topics.has(topic) }
  }

  claim every parcel in result { @should_relay(peer, parcel) }
  claim result.is_empty() == @owes_no_bulletin_to(peer)

  var parcels = List<Parcel>()
  for done, topic in topics {
    invariant if parcels.is_empty() {
      every i in 0..done { not @owes(peer, topics[i]) }
    }

    if @parcel_for(peer, topic) is some(parcel) { parcels.push(parcel) }
  }

  parcels
}

fn Region.parcel_for(self, peer: Size, topic: Topic) -> Parcel? {
  require peer < @confirmed.size
  proved require @passes_on(topic)
  claim (result is none) == not @owes(peer, topic)
  claim if result is some(parcel) { parcel.topic == topic and @should_relay(peer, parcel) }

  if peer == @id or peer == topic.source() { return none }
  next_parcel(topic, @disk.archive.facts(topic), @ledger.progress(topic, peer))
}

// True if it has gained what's new in these parcels and what they show of their sender, and nothing
// else.
pub spec fn Region.has_read(self, from: Size, parcels: [Parcel], earlier: Region) -> Bool {
  (then, now) = (earlier.disk.archive, @disk.archive)
  @disk.scores == earlier.disk.scores
    and @disk.removals == earlier.disk.removals
    and identical(@confirmed, earlier.confirmed)
    and now.extends(then)
    and (every parcel in parcels {
      then.count(parcel.topic) < parcel.first or now.count(parcel.topic) >= parcel.end()
    })
    and (every fact: Fact {
      if @knows(fact) {
        earlier.knows(fact) or parcels.any(parcel => parcel.facts.has(fact))
      }
    })
    and (every topic: Topic {
      every at, fact in now.facts(topic) {
        at < then.count(topic)
          or parcels.any(
            parcel => parcel.topic == topic and parcel.facts.get(at - parcel.first) == fact
          )
      }
    })
    and every topic: Topic {
      every peer: Size {
        held = @ledger.held(topic, peer)
        held == earlier.ledger.held(topic, peer)
          or (peer == from
            and parcels.any(parcel => parcel.topic == topic and parcel.end() == held))
      }
    }
}

// Saves what's new in a bulletin, and returns the answer to it.
pub fn Region.read_bulletin(edit self, from: Size, parcels: [Parcel]) -> List<Holding> {
  require from < @confirmed.size
  claim @has_read(from, parcels, old self)
  claim result.size == parcels.size and every i, holding in result {
    (holding.topic, holding.offered) == (parcels[i].topic, parcels[i].end())
      and holding.held == @disk.archive.count(holding.topic)
  }

  for done, parcel in parcels {
    invariant @has_read(from, parcels[..done], old self)

    @read_parcel(from, parcel)
  }

  parcels.map(parcel => Holding {
    topic: parcel.topic,
    offered: parcel.end(),
    held: @disk.archive.count(parcel.topic),
  })
}

fn Region.read_parcel(edit self, from: Size, parcel: Parcel) {
  require from < @confirmed.size
  claim @has_read(from, [parcel], old self)

  if @disk.archive.file(parcel) {
    @disk.received.extend(parcel.facts)
    @board.learn_all(parcel.facts)
  }

  // It shows what its sender holds, so there's no need to ask.
  @ledger.note(from, Holding { topic: parcel.topic, offered: 0, held: parcel.end() })
}

pub fn Region.note_answer(edit self, peer: Size, holdings: [Holding]) {
  require peer < @confirmed.size
  claim identical(self, Region { ..old self, ledger: @ledger })
  claim @ledger.has_noted(peer, holdings, old @ledger)

  @ledger.note_all(peer, holdings)
}

// Loses everything in memory, and starts again from the disk.
pub fn Region.restart(edit self) {
  claim every fact: Fact { @knows(fact) == (old self).knows(fact) }
  claim identical(@disk, old @disk) and @has_no_receipts()

  @confirmed = List.filled(@confirmed.size, Confirmed {})
  @ledger = Ledger(@confirmed.size)
  @board = board_from(@disk)
}

fn board_from(disk: Disk) -> Board {
  claim every fact: Fact { result.learned.has(fact) == disk.has(fact) }

  var board = Board.new()
  board.learn_all(disk.received)
  board.learn_all(facts_of(disk.removals + disk.kept, disk.scores))
  board
}

fn facts_of(removals: [Removal], scores: [Score]) -> List<Fact> {
  claim every fact: Fact { result.has(fact) == is_among(fact, removals, scores) }

  removals.map(removal => Fact.removal(removal)) + scores.map(score => Fact.score(score))
}

spec fn is_among(fact: Fact, removals: [Removal], scores: [Score]) -> Bool {
  match fact {
    :score(score) => scores.has(score)
    :removal(removal) => removals.has(removal)
  }
}
