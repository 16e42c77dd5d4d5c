// The rules that each region follows.
//
// A region keeps every score that it records, and sends its peers only those that are on its top
// list. The rest are held back. A score that's beaten by the few that one region knows is also
// beaten globally, so nobody needs it yet. If a removal lifts it onto the list, the next offer has
// it, so releasing a score takes no message of its own.
//
// No peer has seen a held-back score, so a region that disqualifies one of its own tells nobody. A
// score that has ever been sent isn't held back, however low it has dropped since.
//
// This file has what a region does by itself. region/offers.stet has how it sends its own news, and
// region/bulletins.stet how it relays other regions'.
import bytes { Bytes }
import ./board { Board }
import ./relay { Archive, Holding, Ledger, Parcel, Topic, next_parcel, topic_of }
import ./rules { is_struck_out, is_top_list }
import ./scores { Fact, Player, Removal, Score, TopSize }

part region/bulletins, region/offers

// All that survives a restart.
pub data Disk {
  scores: List<Score> = [],      // Recorded here, in order of serial.
  removals: List<Removal> = [],  // Decided here, and sent to every peer.
  kept: List<Removal> = [],      // Decided here, and never sent.
  // Its own scores that a peer may have seen. Receipts can't say, since they get lost or forgotten.
  disclosed: Set<Score> = Set(),
  received: List<Fact> = [],
  archive: Archive = Archive.new(),  // What it has received, by topic, if it relays.
}

pub type Region {
  pub readonly id: Size,
  pub readonly top_size: TopSize,
  pub readonly relays: Bool,
  pub readonly disk: Disk,
  pub readonly confirmed: List<Confirmed>,  // By peer.
  pub readonly ledger: Ledger,
  pub readonly board: Board,
}
  // All that it knows is on its disk.
  claim every fact: Fact { @knows(fact) == @disk.has(fact) }
  claim every serial, score in @disk.scores { score.region == @id and score.serial == serial }
  claim every confirmed in @confirmed { confirmed.removal_count <= @disk.removals.size }
  // It only keeps the disqualification of a score of its own that it has never let out.
  claim every removal in @disk.kept {
    removal is :disqualify(score) and @has_recorded(score) and not @has_disclosed(score)
  }
  claim every score: Score {
    if score.region == @id and @disk.removals.has(:disqualify(score)) { @has_disclosed(score) }
  }
  // It never forgets a score or a removal, even in a restart.
  claim every method { @follows(old self) }
  claim every method except [remove] { @disk.kept == old @disk.kept }
  claim every method except [remove, send_offers] {
    identical(@disk.disclosed, old @disk.disclosed)
  }
  // Only a restart makes it forget what a peer has confirmed.
  claim every method except [restart] { @keeps_receipts_of(old self) }
  // The rest are about relaying.
  claim @ledger.region_count == @confirmed.size
  claim every fact: Fact {
    if @disk.archive.has(fact) { @knows(fact) }
  }
  claim every method except [restart] { @ledger.extends(old @ledger) }
  claim every method except [restart, read_bulletin, read_parcel, note_answer] {
    identical(@ledger, old @ledger)
  }
  claim every method { @disk.archive.extends(old @disk.archive) }
  claim every method except [accept, read_bulletin, read_parcel] {
    identical(@disk.archive, old @disk.archive)
  }

pub fn Region.new(id: Size, region_count: Size, top_size: TopSize, relays: Bool = false) -> Region {
  claim (result.id, result.top_size, result.confirmed.size) == (id, top_size, region_count)
  claim result.facts().is_empty() and result.disk == Disk {} and result.has_no_receipts()
  claim result.relays == relays and result.ledger.is_blank()

  confirmed = List.filled(region_count, Confirmed {})
  Region {
    id,
    top_size,
    relays,
    disk: Disk {},
    confirmed,
    ledger: Ledger(region_count),
    board: Board.new(),
  }
}

pub fn Region.record(edit self, player: Player, points: Int, time: Int) -> Score {
  claim (result.player, result.points, result.time) == (player, points, time)
  claim @facts() == (old self).facts() + [Fact.score(result)]
  claim identical(@disk, Disk { ..old @disk, scores: old @disk.scores + [result] })
  claim identical(@confirmed, old @confirmed)

  score = Score { player, points, time, region: @id, serial: @disk.scores.size }
  @disk.scores.push(score)
  @board.learn(:score(score))
  score
}

pub fn Region.remove(edit self, removal: Removal) {
  claim @facts() == (old self).facts() + [Fact.removal(removal)]
  claim if (old self).should_keep(removal) {
    identical(@disk, Disk { ..old @disk, kept: old @disk.kept + [removal] })
  } else {
    identical(@disk, Disk {
      ..old @disk,
      removals: old @disk.removals + [removal],
      disclosed: @disk.disclosed,
    })
  }

  claim every score: Score {
    @has_disclosed(score)
      == ((old self).has_disclosed(score)
        or (removal == :disqualify(score)
          and score.region == @id
          and not (old self).holds_back(score)))
  }

  claim identical(@confirmed, old @confirmed)

  proof @is_right()
  if removal is :disqualify(score) and @is_held_back(score) {
    @disk.kept.push(removal)
  } else {
    @disk.removals.push(removal)

    // It spells out its score, so if it's given again, that one is sent too.
    if removal is :disqualify(score) and score.region == @id { @disk.disclosed.add(score) }
  }

  @board.learn(:removal(removal))
}

pub fn Region.is_held_back(self, score: Score) -> Bool {
  claim result == @holds_back(score)

  @disk.scores.get(score.serial) == score
    and not @disk.disclosed.has(score)
    and not @board.lists(score, @top_size)
}

// Loses everything in memory, and starts again from the disk.
pub fn Region.restart(edit self) {
  claim every fact: Fact { @knows(fact) == (old self).knows(fact) }
  claim identical(@disk, old @disk) and @has_no_receipts()

  @confirmed = List.filled(@confirmed.size, Confirmed {})
  @ledger = Ledger(@confirmed.size)
  @board = board_from(@disk)
}

fn board_from(disk: Disk) -> Board {
  claim every fact: Fact { result.learned.has(fact) == disk.has(fact) }

  var board = Board.new()
  board.learn_all(disk.received)
  board.learn_all(facts_of(disk.removals + disk.kept, disk.scores))
  board
}

fn facts_of(removals: [Removal], scores: [Score]) -> List<Fact> {
  claim every fact: Fact { result.has(fact) == is_among(fact, removals, scores) }

  removals.map(removal => Fact.removal(removal)) + scores.map(score => Fact.score(score))
}

pub fn Region.top(self) -> List<Score> {
  claim result == @top_list()

  // Settled or not, the list is right for what this region knows.
  claim is_top_list(result, @top_size, @facts())
  claim every score in result { not is_struck_out(score, @facts()) }

  proof @is_right()
  @board.top(@top_size)
}

pub fn Region.listed_count(self) -> Size {
  claim result == @top_list().size

  @board.listed_count(@top_size)
}

pub fn Region.listed_at(self, place: Size) -> Score {
  require place < @listed_count()
  claim result == @top_list()[place]

  @board.listed_at(place, @top_size)
}

// The rest of this file defines the terms that the claims use.

pub spec fn Region.facts(self) -> [Fact] { @board.learned }

pub spec fn Region.knows(self, fact: Fact) -> Bool { @facts().has(fact) }

pub spec fn Region.top_list(self) -> [Score] { @board.top_list(@top_size) }

pub spec fn Region.has_recorded(self, score: Score) -> Bool {
  @disk.scores.get(score.serial) == score
}

pub spec fn Region.has_disclosed(self, score: Score) -> Bool { @disk.disclosed.has(score) }

pub spec fn Region.holds_back(self, score: Score) -> Bool {
  @has_recorded(score) and not @has_disclosed(score) and not @top_list().has(score)
}

pub spec fn Region.should_keep(self, removal: Removal) -> Bool {
  removal is :disqualify(score) and @holds_back(score)
}

pub spec fn Region.has_kept(self, fact: Fact) -> Bool { is_among(fact, @disk.kept, []) }

// True if the score was recorded here, or the removal was decided here and is for sending.
pub spec fn Region.is_source_of(self, fact: Fact) -> Bool {
  is_among(fact, @disk.removals, @disk.scores)
}

// True if this could be the same region at a later time.
pub spec fn Region.follows(self, earlier: Region) -> Bool {
  (@id, @top_size, @confirmed.size) == (earlier.id, earlier.top_size, earlier.confirmed.size)
    and @relays == earlier.relays
    and earlier.disk.scores.is_prefix_of(@disk.scores)
    and earlier.disk.removals.is_prefix_of(@disk.removals)
    and earlier.disk.kept.is_prefix_of(@disk.kept)
    and (every score: Score {
      if earlier.has_disclosed(score) { @has_disclosed(score) }
    })
    and every fact: Fact {
      if earlier.knows(fact) { @knows(fact) }
    }
}

// True if it has the same offers and bulletins to send as it had then.
pub spec fn Region.sends_the_same_as(self, earlier: Region) -> Bool {
  every peer: Size {
    @owes_no_offer_to(peer) == earlier.owes_no_offer_to(peer)
      and (every offer: Offer {
        @should_offer(peer, offer) == earlier.should_offer(peer, offer)
      })
      and (every topic: Topic { @owes(peer, topic) == earlier.owes(peer, topic) })
      and every parcel: Parcel {
        @should_relay(peer, parcel) == earlier.should_relay(peer, parcel)
      }
  }
}

spec fn Disk.has(self, fact: Fact) -> Bool {
  @received.has(fact) or is_among(fact, @removals, @scores) or is_among(fact, @kept, [])
}

spec fn is_among(fact: Fact, removals: [Removal], scores: [Score]) -> Bool {
  match fact {
    :score(score) => scores.has(score)
    :removal(removal) => removals.has(removal)
  }
}

pub proof fn Region.is_right(self) {
  claim is_top_list(@top_list(), @top_size, @facts())

  @board.is_right(@top_size)
}
