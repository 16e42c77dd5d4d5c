// Measures what the regions send, and what they'd have sent without holding anything back.
import bytes
import ./cluster { Message }
import ./region { Offer }
import ./releases { Releases }
import ./scores { Fact, Score }

// A score or a removal counts once for each peer that it's sent to, and again for each resend.
pub data Volume { scores: Int = 0, removals: Int = 0, bytes: Int = 0 }

pub type Traffic {
  pub readonly sent: Volume = Volume {},
  pub readonly messages: Int = 0,
  pub readonly lost: Int = 0,
  pub readonly shared: Set<Score> = Set(),  // The scores that have ever been sent.
  pub releases: Releases = Releases.new(),  // How many of those had been held back.
}

pub fn Traffic.new() -> Traffic { Traffic {} }

pub fn Traffic.note_sent(edit self, message: Message) {
  claim @messages == old @messages + 1 and @lost == old @lost

  @messages += 1
  @sent.bytes += bytes.encode(message).size
  match message.body {
    :offer(offer) => {
      @sent.removals += offer.removals.size
      for score in offer.scores { @note_score(score) }
    }
    :bulletin(parcels) => for parcel in parcels {
      for fact in parcel.facts {
        match fact {
          :score(score) => @note_score(score)
          :removal(_) => @sent.removals += 1
        }
      }
    }
    :receipt(_) | :answer(_) => {}
  }
}

fn Traffic.note_score(edit self, score: Score) {
  @sent.scores += 1
  if @shared.add(score) { @releases.count_first_send(score) }
}

pub fn Traffic.note_lost(edit self) { @lost += 1 }

// The cheapest way to copy everything: each fact goes to each other region once, all in one batch,
// with no receipts or resends.
pub fn full_replication(history: [Fact], region_count: Size) -> Volume {
  if history.is_empty() { return Volume {} }

  var batch = Offer { scores: [], removals: [], first_removal: 0 }
  for fact in history {
    match fact {
      :score(score) => batch.scores.push(score)
      :removal(removal) => batch.removals.push(removal)
    }
  }

  peers = region_count - 1
  Volume {
    scores: peers * batch.scores.size,
    removals: peers * batch.removals.size,
    bytes: peers * bytes.encode(batch).size,
  }
}
