// What a region keeps in order to pass on other regions' news: an archive of that news, and a
// ledger of how much of it each peer holds.
import ./scores { Fact, Score }

// A name for some news that doesn't give the news away: one score, or all of one region's removals.
// A topic's facts have the same order everywhere, so a count says which of them a region holds.
pub type Topic = score(region: Size, serial: Size) | removals(region: Size)

pub fn topic_of(score: Score) -> Topic { :score(score.region, score.serial) }

pub fn Topic.source(self) -> Size {
  match self {
    :score(region, _) | :removals(region) => region
  }
}

// Its sender's facts on one topic, leaving out those before `first`. With no facts it's a question:
// "I hold this many. Do you?"
pub data Parcel { topic: Topic, first: Size, facts: List<Fact> }

pub fn Parcel.end(self) -> Int { @first + @facts.size }

// The answer to a parcel: how many of the topic's facts its sender had, and its receiver now holds.
pub data Holding { topic: Topic, offered: Size, held: Size }

pub type Archive { by_topic: Map<Topic, List<Fact>> }

pub fn Archive.new() -> Archive {
  claim every topic: Topic { result.count(topic) == 0 }

  Archive { by_topic: Map() }
}

pub fn Archive.facts(self, topic: Topic) -> [Fact] {
  if @by_topic.get(topic) is some(facts) { facts } else { [] }
}

pub fn Archive.count(self, topic: Topic) -> Size { @facts(topic).size }

pub spec fn Archive.has(self, fact: Fact) -> Bool {
  any topic: Topic { @facts(topic).has(fact) }
}

pub spec fn Archive.extends(self, earlier: Archive) -> Bool {
  every topic: Topic { earlier.facts(topic).is_prefix_of(@facts(topic)) }
}

pub spec fn Archive.holds(self, parcel: Parcel) -> Bool {
  parcel.end() <= @count(parcel.topic)
    and every i, fact in parcel.facts { @facts(parcel.topic)[parcel.first + i] == fact }
}

// Adds the facts that carry on from those it has, and returns true if there were any.
pub fn Archive.file(edit self, parcel: Parcel) -> ignorable Bool {
  claim result == (parcel.first <= (old self).count(parcel.topic) < parcel.end())
  claim @extends(old self)
  claim every topic: Topic {
    @count(topic)
      == if result and topic == parcel.topic { parcel.end() } else { (old self).count(topic) }
  }

  claim every at, fact in @facts(parcel.topic) {
    at < (old self).count(parcel.topic) or parcel.facts.get(at - parcel.first) == fact
  }

  count = @count(parcel.topic)
  if not (parcel.first <= count < parcel.end()) { return false }

  @by_topic.get_or_insert(parcel.topic, []).extend(parcel.facts[count - parcel.first..])
  true
}

// The most that one peer has been offered of a topic, and has said that it holds. Neither ever goes
// down, so an answer may be late or repeated.
pub data Progress { offered: Size = 0, held: Size = 0 }

pub fn Progress.is_behind(self) -> Bool { @held < @offered }

pub type Ledger {
  pub readonly region_count: Size,
  by_topic: Map<Topic, List<Progress>>,  // Each list is by peer.
}
  claim every _, peers in @by_topic { peers.size == @region_count }

pub spec fn Ledger.entry(self, topic: Topic, peer: Size) -> Progress {
  peers = @by_topic.get(topic) else return Progress {}
  peers.get(peer) else Progress {}
}

pub spec fn Ledger.held(self, topic: Topic, peer: Size) -> Int { @entry(topic, peer).held }

pub spec fn Ledger.is_blank(self) -> Bool {
  every topic: Topic {
    every peer: Size { @entry(topic, peer) == Progress {} }
  }
}

pub spec fn Ledger.extends(self, earlier: Ledger) -> Bool {
  every topic: Topic {
    every peer: Size { @held(topic, peer) >= earlier.held(topic, peer) }
  }
}

pub fn Ledger.new(region_count: Size) -> Ledger {
  claim result.region_count == region_count and result.is_blank()

  Ledger { region_count, by_topic: Map() }
}

pub fn Ledger.progress(self, topic: Topic, peer: Size) -> Progress {
  require peer < @region_count
  claim result == @entry(topic, peer)

  if @by_topic.get(topic) is some(peers) { peers[peer] } else { Progress {} }
}

// True if every region has said that it holds this many of a topic's facts, apart from their source
// and the carrier that wants to know.
pub fn Ledger.has_spread(self, topic: Topic, count: Size, carrier: Size) -> Bool {
  claim if result {
    every peer in 0..@region_count {
      @held(topic, peer) >= count or peer == carrier or peer == topic.source()
    }
  }

  peers = @by_topic.get(topic) else return false
  source = topic.source()
  every peer, progress in peers { progress.held >= count or peer == carrier or peer == source }
}

pub fn Ledger.note(edit self, peer: Size, holding: Holding) {
  require peer < @region_count
  claim @region_count == old @region_count
  claim every topic: Topic {
    every other: Size {
      was = (old self).entry(topic, other)
      @entry(topic, other)
        == if (topic, other) == (holding.topic, peer) {
          Progress { offered: max(was.offered, holding.offered), held: max(was.held, holding.held) }
        } else {
          was
        }
    }
  }

  edit peers =
    @by_topic.get_or_insert_by(holding.topic, () => List.filled(@region_count, Progress {}))
  edit progress = peers[peer]
  progress.offered = max(progress.offered, holding.offered)
  progress.held = max(progress.held, holding.held)
}

// True if it has these holdings of one peer's, and nothing else that's new.
pub spec fn Ledger.has_noted(self, peer: Size, holdings: [Holding], earlier: Ledger) -> Bool {
  @region_count == earlier.region_count
    and @extends(earlier)
    and (every holding in holdings { @held(holding.topic, peer) >= holding.held })
    and every topic: Topic {
      every other: Size {
        held = @held(topic, other)
        held == earlier.held(topic, other)
          or (other == peer
            and holdings.any(holding => holding.topic == topic and holding.held == held))
      }
    }
}

pub fn Ledger.note_all(edit self, peer: Size, holdings: [Holding]) {
  require peer < @region_count
  claim @has_noted(peer, holdings, old self)

  for done, holding in holdings {
    invariant @has_noted(peer, holdings[..done], old self)

    @note(peer, holding)
  }
}

// What to send a peer about a topic with these facts. It has usually had them from their source
// already, so it's only asked, until it says that it's behind.
pub fn next_parcel(topic: Topic, facts: [Fact], progress: Progress) -> Parcel? {
  if progress.held >= facts.size { return none }

  first = if progress.is_behind() { progress.held } else { facts.size }
  Parcel { topic, first, facts: facts[first..] }
}
