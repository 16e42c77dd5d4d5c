// How a region sends its own news.
//
// It keeps offering each peer two things, until that peer confirms them with a receipt: its own
// removals, apart from those that it kept, and those of its own scores that are on its list.
part of region

pub data Offer {
  scores: List<Score>,
  removals: List<Removal>,
  first_removal: Size,  // The peer has already confirmed this many of the sender's removals.
}

Offer is Bytes

// Says what a region has saved of its peer's. That stays true for good, so a receipt may be late or
// repeated, or outlive a restart.
pub data Receipt { serials: List<Size>, removal_count: Size }

// What one peer has confirmed. Forgetting it only costs a resend.
pub data Confirmed { serials: Set<Size> = Set(), removal_count: Size = 0 }

// Returns its offers, having saved that their scores are out.
pub fn Region.send_offers(edit self) -> List<Offer?> {
  claim @should_send(result) and @has_only_sent_since(old self)
  claim every score: Score {
    @has_disclosed(score)
      == ((old self).has_disclosed(score) or (score.region == @id and @top_list().has(score)))
  }

  listed = @own_listed_scores()
  @disk.disclosed.extend(listed)
  @offers_of(listed)
}

// The offer for each region, by its id, or none where there's nothing to send. They're made
// together because finding the listed scores means going through the whole list.
pub fn Region.offers(self) -> List<Offer?> {
  claim @should_send(result)

  @offers_of(@own_listed_scores())
}

fn Region.own_listed_scores(self) -> List<Score> { @top().filter(score => score.region == @id) }

fn Region.offers_of(self, listed: [Score]) -> List<Offer?> {
  proved require listed == @top_list().filter(score => score.region == @id)
  claim @should_send(result)

  List.filled_by(@confirmed.size, peer => if peer == @id { none } else { @offer_for(peer, listed) })
}

// Returns none if this region has nothing that the peer needs.
fn Region.offer_for(self, peer: Size, listed: [Score]) -> Offer? {
  require peer < @confirmed.size
  proved require listed == @top_list().filter(score => score.region == @id)
  claim (result is none) == @owes_no_offer_to(peer)

  // An offer only has this region's own listed scores. Other regions' go in bulletins.
  claim if result is some(offer) {
    every score in offer.scores { score.region == @id and @top_list().has(score) }
  }

  claim if result is some(offer) { @should_offer(peer, offer) }

  confirmed = @confirmed[peer]
  scores = listed.filter(score => not confirmed.serials.has(score.serial))
  removals = @disk.removals[confirmed.removal_count..]
  if scores.is_empty() and removals.is_empty() { return none }
  Offer { scores, removals, first_removal: confirmed.removal_count }
}

pub fn Region.accept(edit self, from: Size, offer: Offer) -> Receipt {
  claim every fact: Fact { @knows(fact) == ((old self).knows(fact) or offer.has(fact)) }
  claim @disk.scores == old @disk.scores and @disk.removals == old @disk.removals
  claim identical(@confirmed, old @confirmed)
  claim result.answers(offer)
  claim if @relays {
    offer.is_filed(from, old @disk.archive, @disk.archive)
  } else {
    identical(@disk.archive, old @disk.archive)
  }

  facts = facts_of(offer.removals, offer.scores)
  @disk.received.extend(facts)
  @board.learn_all(facts)
  if @relays { offer.file_in(edit @disk.archive, from) }

  Receipt {
    serials: offer.scores.map(score => score.serial),
    removal_count: offer.first_removal + offer.removals.size,
  }
}

pub fn Region.confirm(edit self, peer: Size, receipt: Receipt) {
  require peer < @confirmed.size, receipt.removal_count <= @disk.removals.size
  claim @confirmed[peer].covers(receipt)
  claim @facts() == (old self).facts() and identical(@disk, old @disk)
  claim every other in 0..@confirmed.size {
    other == peer or identical(@confirmed[other], (old @confirmed)[other])
  }

  claim every serial in @confirmed[peer].serials {
    (old @confirmed)[peer].serials.has(serial) or receipt.serials.has(serial)
  }

  claim @confirmed[peer].removal_count
    == max((old @confirmed)[peer].removal_count, receipt.removal_count)

  edit confirmed = @confirmed[peer]
  confirmed.serials.extend(receipt.serials)
  confirmed.removal_count = max(confirmed.removal_count, receipt.removal_count)
}

pub spec fn Offer.has(self, fact: Fact) -> Bool { is_among(fact, @removals, @scores) }

pub spec fn Receipt.answers(self, offer: Offer) -> Bool {
  @serials == offer.scores.map(score => score.serial)
    and @removal_count == offer.first_removal + offer.removals.size
}

pub spec fn Confirmed.covers(self, receipt: Receipt) -> Bool {
  @removal_count >= receipt.removal_count
    and every serial in receipt.serials { @serials.has(serial) }
}

// True if the offer holds all that the peer needs from this region, and nothing else.
pub spec fn Region.should_offer(self, peer: Size, offer: Offer) -> Bool {
  confirmed = @confirmed.get(peer) else return false
  offer.first_removal == confirmed.removal_count
    and offer.removals == @disk.removals[confirmed.removal_count..]
    and offer.scores.size <= @top_size
    and every score: Score {
      offer.scores.has(score)
        == (score.region == @id
          and @top_list().has(score)
          and not confirmed.serials.has(score.serial))
    }
}

// True if there's the right offer for each peer that needs one, by its id, and for no other region.
pub spec fn Region.should_send(self, offers: [Offer?]) -> Bool {
  offers.size == @confirmed.size
    and (every peer, made in offers { (made is none) == (peer == @id or @owes_no_offer_to(peer)) })
    and every peer, made in offers {
      if made is some(offer) { @should_offer(peer, offer) }
    }
}

// True if the peer has confirmed all this region's removals, and all its scores that are on its
// list.
pub spec fn Region.owes_no_offer_to(self, peer: Size) -> Bool {
  @confirmed.get(peer) is some(confirmed) and @is_satisfied_by(confirmed)
}

pub spec fn Region.is_satisfied_by(self, confirmed: Confirmed) -> Bool {
  confirmed.removal_count == @disk.removals.size
    and every score in @top_list() { score.region != @id or confirmed.serials.has(score.serial) }
}

pub spec fn Region.keeps_receipts_of(self, earlier: Region) -> Bool {
  @confirmed.size == earlier.confirmed.size and every peer, confirmed in earlier.confirmed {
    confirmed.removal_count <= @confirmed[peer].removal_count
      and every serial in confirmed.serials { @confirmed[peer].serials.has(serial) }
  }
}

pub spec fn Region.has_no_receipts(self) -> Bool {
  every confirmed in @confirmed {
    confirmed.serials.is_empty() and confirmed.removal_count == 0
  }
}

// True if nothing about it has changed but its record of what it has disclosed.
pub spec fn Region.has_only_sent_since(self, earlier: Region) -> Bool {
  identical(self, Region { ..earlier, disk: Disk { ..earlier.disk, disclosed: @disk.disclosed } })
}
