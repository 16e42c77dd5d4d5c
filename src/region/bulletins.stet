// How a region that relays passes on other regions' removals and listed scores.
//
// A bulletin asks what the peer holds, and only carries what the peer has said that it's behind on.
// The archive and the ledger that this takes are in relay.stet.
part of region

// The bulletin for each region, by its id, which is empty where there's nothing to send.
pub fn Region.bulletins(self) -> List<List<Parcel>> {
  claim result.size == @confirmed.size
  claim every peer, parcels in result {
    every parcel in parcels { @should_relay(peer, parcel) }
  }

  claim every peer, parcels in result { parcels.is_empty() == @owes_no_bulletin_to(peer) }

  // A list can be long, so what every peer holds is left out once, and not for each of them.
  topics =
    @news().filter(topic => not @ledger.has_spread(topic, @disk.archive.count(topic), carrier: @id))
  List.filled_by(@confirmed.size, peer => @bulletin_for(peer, topics))
}

// The topics that it passes on: the scores on its list, and every removal that it has heard of.
fn Region.news(self) -> List<Topic> {
  claim every topic: Topic { result.has(topic) == @passes_on(topic) }

  listed = @top().map(score => topic_of(score))
  removals = List.filled_by(@confirmed.size, source => Topic.removals(source))
  prove every topic: Topic {
    if topic is :removals(source) and source < @confirmed.size { removals[source] == topic }
  }

  prove every topic: Topic {
    if @passes_on(topic) { listed.has(topic) or removals.has(topic) }
  }

  (listed + removals).filter(topic => @disk.archive.count(topic) > 0)
}

fn Region.bulletin_for(self, peer: Size, topics: [Topic]) -> List<Parcel> {
  require peer < @confirmed.size
  proved require every topic in topics { @passes_on(topic) }
  proved require every topic: Topic {
    if @owes(peer, topic) { topics.has(topic) }
  }

  claim every parcel in result { @should_relay(peer, parcel) }
  claim result.is_empty() == @owes_no_bulletin_to(peer)

  var parcels = List<Parcel>()
  for done, topic in topics {
    invariant if parcels.is_empty() {
      every i in 0..done { not @owes(peer, topics[i]) }
    }

    if @parcel_for(peer, topic) is some(parcel) { parcels.push(parcel) }
  }

  parcels
}

fn Region.parcel_for(self, peer: Size, topic: Topic) -> Parcel? {
  require peer < @confirmed.size
  proved require @passes_on(topic)
  claim (result is none) == not @owes(peer, topic)
  claim if result is some(parcel) { parcel.topic == topic and @should_relay(peer, parcel) }

  if peer == @id or peer == topic.source() { return none }
  next_parcel(topic, @disk.archive.facts(topic), @ledger.progress(topic, peer))
}

// Saves what's new in a bulletin, and returns the answer to it.
pub fn Region.read_bulletin(edit self, from: Size, parcels: [Parcel]) -> List<Holding> {
  require from < @confirmed.size
  claim @has_read(from, parcels, old self)
  claim result.size == parcels.size and every i, holding in result {
    (holding.topic, holding.offered) == (parcels[i].topic, parcels[i].end())
      and holding.held == @disk.archive.count(holding.topic)
  }

  for done, parcel in parcels {
    invariant @has_read(from, parcels[..done], old self)

    @read_parcel(from, parcel)
  }

  parcels.map(parcel => Holding {
    topic: parcel.topic,
    offered: parcel.end(),
    held: @disk.archive.count(parcel.topic),
  })
}

fn Region.read_parcel(edit self, from: Size, parcel: Parcel) {
  require from < @confirmed.size
  claim @has_read(from, [parcel], old self)

  if @disk.archive.file(parcel) {
    @disk.received.extend(parcel.facts)
    @board.learn_all(parcel.facts)
  }

  // It shows what its sender holds, so there's no need to ask.
  @ledger.note(from, Holding { topic: parcel.topic, offered: 0, held: parcel.end() })
}

pub fn Region.note_answer(edit self, peer: Size, holdings: [Holding]) {
  require peer < @confirmed.size
  claim identical(self, Region { ..old self, ledger: @ledger })
  claim @ledger.has_noted(peer, holdings, old @ledger)

  @ledger.note_all(peer, holdings)
}

// Saves an offer's news by topic, so that it can be passed on.
fn Offer.file_in(self, edit archive: Archive, from: Size) {
  claim @is_filed(from, old archive, archive)

  facts = @removals.map(removal => Fact.removal(removal))
  archive.file(Parcel { topic: :removals(from), first: @first_removal, facts })
  for done, score in @scores {
    invariant Offer { ..self, scores: @scores[..done] }.is_filed(from, old archive, archive)

    archive.file(Parcel { topic: topic_of(score), first: 0, facts: [:score(score)] })
  }
}

// True if the topic is another region's removals, or a score that's on this one's list.
pub spec fn Region.passes_on(self, topic: Topic) -> Bool {
  @disk.archive.count(topic) > 0 and match topic {
    :score(_, _) => @top_list().any(score => topic_of(score) == topic)
    :removals(source) => source < @confirmed.size
  }
}

// True if it passes this topic on, and the peer hasn't said that it holds as much of it.
pub spec fn Region.owes(self, peer: Size, topic: Topic) -> Bool {
  @passes_on(topic)
    and peer != @id
    and peer != topic.source()
    and @ledger.held(topic, peer) < @disk.archive.count(topic)
}

pub spec fn Region.owes_no_bulletin_to(self, peer: Size) -> Bool {
  every topic: Topic { not @owes(peer, topic) }
}

// True if the parcel has just what the peer hasn't confirmed, once the peer has said that it's
// behind, and until then has no facts at all.
pub spec fn Region.should_relay(self, peer: Size, parcel: Parcel) -> Bool {
  progress = @ledger.entry(parcel.topic, peer)
  @owes(peer, parcel.topic)
    and @disk.archive.holds(parcel)
    and parcel.end() == @disk.archive.count(parcel.topic)
    and if progress.held < progress.offered {
      parcel.first == progress.held
    } else {
      parcel.facts.is_empty()
    }
}

// True if it has gained what's new in these parcels and what they show of their sender, and nothing
// else.
pub spec fn Region.has_read(self, from: Size, parcels: [Parcel], earlier: Region) -> Bool {
  (then, now) = (earlier.disk.archive, @disk.archive)
  @disk.scores == earlier.disk.scores
    and @disk.removals == earlier.disk.removals
    and identical(@confirmed, earlier.confirmed)
    and now.extends(then)
    and (every parcel in parcels {
      then.count(parcel.topic) < parcel.first or now.count(parcel.topic) >= parcel.end()
    })
    and (every fact: Fact {
      if @knows(fact) {
        earlier.knows(fact) or parcels.any(parcel => parcel.facts.has(fact))
      }
    })
    and (every topic: Topic {
      every at, fact in now.facts(topic) {
        at < then.count(topic)
          or parcels.any(
            parcel => parcel.topic == topic and parcel.facts.get(at - parcel.first) == fact
          )
      }
    })
    and every topic: Topic {
      every peer: Size {
        held = @ledger.held(topic, peer)
        held == earlier.ledger.held(topic, peer)
          or (peer == from
            and parcels.any(parcel => parcel.topic == topic and parcel.end() == held))
      }
    }
}

// True if the archive has gained what's new in an offer from this region, and nothing else.
pub spec fn Offer.is_filed(self, from: Size, earlier: Archive, now: Archive) -> Bool {
  now.extends(earlier)
    and (every score in @scores { now.count(topic_of(score)) > 0 })
    and (earlier.count(:removals(from)) < @first_removal
      or now.count(:removals(from)) >= @first_removal + @removals.size)
    and every topic: Topic {
      every at, fact in now.facts(topic) {
        at < earlier.count(topic) or @puts(from, fact, topic, at)
      }
    }
}

// True if an offer from this region has the fact, and it belongs at this place in the topic.
pub spec fn Offer.puts(self, from: Size, fact: Fact, topic: Topic, at: Int) -> Bool {
  match fact {
    :score(score) => topic == topic_of(score) and at == 0 and @scores.has(score)
    :removal(removal) => topic == :removals(from) and @removals.get(at - @first_removal) == removal
  }
}
