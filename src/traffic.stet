// Measures what the regions send, and what they'd have sent without holding anything back.
import bytes
import ./cluster { Message }
import ./region { Offer }
import ./scores { Fact, Score }

// A score or a removal counts once for each peer that it's sent to, and again for each resend.
pub data Volume { scores: Int = 0, removals: Int = 0, bytes: Int = 0 }

pub type Traffic {
  pub readonly sent: Volume = Volume {},
  pub readonly messages: Int = 0,
  pub readonly lost: Int = 0,
  pub readonly shared: Set<Score> = Set(),  // The scores that have ever been sent.
  pub readonly released: Int = 0,           // How many of those had been held back.
  // By region, how many scores it had recorded when it last made its offers.
  considered: Map<Size, Size> = Map(),
  // Scores that were seen to be held back between two rounds.
  pub readonly seen_held_back: Set<Score> = Set(),
}

pub fn Traffic.new() -> Traffic { Traffic {} }

pub fn Traffic.note_sent(edit self, message: Message) {
  claim @messages == old @messages + 1 and @lost == old @lost

  @messages += 1
  @sent.bytes += bytes.encode(message).size
  match message.body {
    :offer(offer) => {
      @sent.removals += offer.removals.size
      for score in offer.scores { @note_score(score) }
    }
    :bulletin(parcels) => for parcel in parcels {
      for fact in parcel.facts {
        match fact {
          :score(score) => @note_score(score)
          :removal(_) => @sent.removals += 1
        }
      }
    }
    :receipt(_) | :answer(_) => {}
  }
}

fn Traffic.note_score(edit self, score: Score) {
  @sent.scores += 1
  if @shared.add(score) and @was_held_back(score) { @released += 1 }
}

pub fn Traffic.note_lost(edit self) { @lost += 1 }

pub fn Traffic.note_offers_done(edit self, region: Size, recorded: Size) {
  @considered[region] = recorded
}

pub fn Traffic.note_held_back(edit self, scores: [Score]) { @seen_held_back.extend(scores) }

// Asked when a score is first sent. Only a removal can lift a held-back score onto its region's
// list. If that came in a message, the score had sat out that round's offers. Otherwise the region
// gave the removal itself, and the score was noted just before.
fn Traffic.was_held_back(self, score: Score) -> Bool {
  @seen_held_back.has(score)
    or (@considered.get(score.region) is some(count) and score.serial < count)
}

// The cheapest way to copy everything: each fact goes to each other region once, all in one batch,
// with no receipts or resends.
pub fn full_replication(history: [Fact], region_count: Size) -> Volume {
  if history.is_empty() { return Volume {} }

  var batch = Offer { scores: [], removals: [], first_removal: 0 }
  for fact in history {
    match fact {
      :score(score) => batch.scores.push(score)
      :removal(removal) => batch.removals.push(removal)
    }
  }

  peers = region_count - 1
  Volume {
    scores: peers * batch.scores.size,
    removals: peers * batch.removals.size,
    bytes: peers * bytes.encode(batch).size,
  }
}
