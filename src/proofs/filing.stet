// Why a region's archive has every fact that it has been sent.
//
// It only files the facts beyond its count. But every archive and every message copies the source,
// so those that it passes over are the ones that it has already.
part of cluster

proof fn files_message(message: Message, regions: [Region], now: Region) {
  require is_truthful(message, regions), message.from < regions.size, message.to < regions.size
  require every id, region in regions {
    region.id == id and region.relays == now.relays and is_faithful(region.disk.archive, regions)
  }

  require match message.body {
    :offer(offer) => not now.relays
      or offer.is_filed(message.from, regions[message.to].disk.archive, now.disk.archive)
    :bulletin(parcels) => now.has_read(message.from, parcels, regions[message.to])
    :receipt(_) | :answer(_) => false
  }

  claim if now.relays { is_faithful(now.disk.archive, regions) }
  claim every fact: Fact {
    if now.relays and message.has(fact) {
      now.disk.archive.has(fact) and now.knows(fact) and regions[message.from].knows(fact)
    }
  }

  if message.body is :offer(offer) and now.relays {
    files_offer(offer, message.from, message.to, regions, now.disk.archive)
  }

  if message.body is :bulletin(parcels) {
    files_bulletin(parcels, message.from, message.to, regions, now)
  }
}

proof fn files_offer(offer: Offer, from: Size, to: Size, regions: [Region], now: Archive) {
  require from < regions.size, to < regions.size, regions[from].id == from, regions[to].relays
  require is_truthful(Message { from, to, body: :offer(offer) }, regions)
  require is_faithful(regions[to].disk.archive, regions)
  require offer.is_filed(from, regions[to].disk.archive, now)
  claim is_faithful(now, regions)
  claim every fact: Fact {
    if offer.has(fact) { now.has(fact) }
  }

  prove is_faithful(now, regions)
  prove every score in offer.scores { now.has(:score(score)) } by {
    has_original(now, :score(score), topic_of(score), 0, regions)
  }

  prove every i in 0..offer.removals.size { now.has(:removal(offer.removals[i])) } by {
    has_original(
      now,
      :removal(offer.removals[i]),
      :removals(from),
      offer.first_removal + i,
      regions,
    )
  }
}

proof fn files_bulletin(parcels: [Parcel], from: Size, to: Size, regions: [Region], now: Region) {
  require from < regions.size, to < regions.size
  require every parcel in parcels { can_pass(parcel, regions[from], regions[to]) }
  require is_faithful(regions[from].disk.archive, regions)
  require is_faithful(regions[to].disk.archive, regions)
  require now.has_read(from, parcels, regions[to])
  claim is_faithful(now.disk.archive, regions)
  claim every parcel in parcels {
    every fact in parcel.facts {
      now.disk.archive.has(fact) and regions[from].disk.archive.has(fact)
    }
  }

  prove every parcel in parcels {
    every i in 0..parcel.facts.size {
      now.disk.archive.has(parcel.facts[i]) and regions[from].disk.archive.has(parcel.facts[i])
    }
  } by {
    has_original(now.disk.archive, parcel.facts[i], parcel.topic, parcel.first + i, regions)
  }
}

proof fn has_original(archive: Archive, fact: Fact, topic: Topic, at: Int, regions: [Region]) {
  require is_faithful(archive, regions), is_original(fact, topic, at, regions)
  require 0 <= at < archive.count(topic)
  claim archive.has(fact)
}

// No two scores have the same topic.
proof fn Cluster.relays_only_listed_scores(self, id: Size) {
  require id < @regions.size
  claim every topic: Topic {
    every score: Score {
      if @regions[id].passes_on(topic)
          and @regions[id].disk.archive.facts(topic).has(:score(score)) {
        @regions[id].top_list().has(score)
      }
    }
  }

  @regions[id].is_right()
}
