// Counts the released scores: those that their region was holding back at some moment before it
// first sent them. This is only for the report, and no region acts on it.
//
// Only a removal can lift a held-back score onto its region's list. So in place of watching every
// region at every step, this notes what a region is holding back just before a removal can reach
// it. A score is released if it has been noted by the time that it's first sent.
import ./region { Region }
import ./scores { Fact, Removal, Score }

pub type Releases {
  pub readonly count: Int = 0,
  // By region, how many scores it had recorded at its last offers. It was holding back all those
  // that it hadn't sent by then, so this one number notes them all.
  noted_below_serial: Map<Size, Size> = Map(),
  // The held-back scores that were next in line when their own region gave a removal.
  pub readonly noted_next_in_line: Set<Score> = Set(),
}

pub fn Releases.new() -> Releases { Releases {} }

// A peer's removal only arrives during a round, so this is called as soon as the region's offers
// have been counted. Any score of its own that's still unsent then is held back.
pub fn Releases.note_before_deliveries(edit self, region: Region) {
  @noted_below_serial[region.id] = region.disk.scores.size
}

// The region's own removal comes between rounds, when its newer scores may be listed and not yet
// sent. Telling them all apart would be slow, so this only looks at those that could be lifted.
pub fn Releases.note_before_removal(edit self, region: Region, removal: Removal) {
  claim every score: Score {
    @noted_next_in_line.has(score)
      == ((old @noted_next_in_line).has(score) or could_be_lifted(score, region, removal))
  }

  next = region.board.next_in_line(removal.player(), region.top_size)
  @noted_next_in_line.extend(next.filter(score => region.is_held_back(score)))
}

pub fn Releases.count_first_send(edit self, score: Score) {
  if @is_noted(score) { @count += 1 }
}

fn Releases.is_noted(self, score: Score) -> Bool {
  @noted_next_in_line.has(score)
    or (@noted_below_serial.get(score.region) is some(serial) and score.serial < serial)
}

pub spec fn could_be_lifted(score: Score, region: Region, removal: Removal) -> Bool {
  region.holds_back(score)
    and region.board.is_next_in_line(score, removal.player(), region.top_size)
}

// A removal lifts no held-back score but those that `note_before_removal` notes.
pub proof fn lifts_no_others(earlier: Region, removal: Removal, now: Region) {
  require now.follows(earlier), now.facts() == earlier.facts() + [Fact.removal(removal)]
  claim every score in now.top_list() {
    if earlier.holds_back(score) { could_be_lifted(score, earlier, removal) }
  }

  now.board.lifts_only_next_in_line(earlier.board, removal, now.top_size)
}
