// The rules that each region follows.
//
// A region keeps offering each peer two things, until that peer confirms them: its own removals,
// and those of its own scores that are on its top list. The rest are held back. A score that's
// beaten by the few that one region knows is also beaten globally, so nobody needs it yet. If a
// removal lifts it onto the list, the next offer has it, so releasing a score takes no message of
// its own.
import bytes { Bytes }
import ./board { Board }
import ./scores { Fact, Player, Removal, Score, TopSize }

pub data Offer {
  scores: List<Score>,
  removals: List<Removal>,
  first_removal: Size,  // The peer has already confirmed this many of the sender's removals.
}

Offer is Bytes

// Says what a region has saved of its peer's. That stays true for good, so a receipt may be late or
// repeated, or outlive a restart.
pub data Receipt { serials: List<Size>, removal_count: Size }

// All that survives a restart.
pub data Disk {
  scores: List<Score> = [],      // Recorded here, in order of serial.
  removals: List<Removal> = [],  // Decided here.
  received: List<Fact> = [],
}

// What one peer has confirmed. Forgetting it only costs a resend.
pub data Confirmed { serials: Set<Size> = Set(), removal_count: Size = 0 }

pub type Region {
  pub readonly id: Size,
  pub readonly top_size: TopSize,
  pub readonly disk: Disk,
  pub readonly confirmed: List<Confirmed>,  // By peer.
  board: Board,
}

pub fn Region.new(id: Size, region_count: Size, top_size: TopSize) -> Region {
  confirmed = List.filled(region_count, Confirmed {})
  Region { id, top_size, disk: Disk {}, confirmed, board: Board.new() }
}

pub fn Region.top(self) -> List<Score> { @board.top(@top_size) }

pub fn Region.record(edit self, player: Player, points: Int, time: Int) -> Score {
  score = Score { player, points, time, region: @id, serial: @disk.scores.size }
  @disk.scores.push(score)
  @board.learn(:score(score))
  score
}

pub fn Region.remove(edit self, removal: Removal) {
  @disk.removals.push(removal)
  @board.learn(:removal(removal))
}

// Returns none if this region has nothing that the peer needs.
pub fn Region.offer_for(self, peer: Size) -> Offer? {
  require peer < @confirmed.size

  confirmed = @confirmed[peer]
  scores = @top().filter(score => score.region == @id and not confirmed.serials.has(score.serial))
  removals = @disk.removals[confirmed.removal_count..]
  if scores.is_empty() and removals.is_empty() { return none }
  Offer { scores, removals, first_removal: confirmed.removal_count }
}

pub fn Region.accept(edit self, offer: Offer) -> Receipt {
  for removal in offer.removals { @receive(:removal(removal)) }
  for score in offer.scores { @receive(:score(score)) }

  Receipt {
    serials: offer.scores.map(score => score.serial),
    removal_count: offer.first_removal + offer.removals.size,
  }
}

fn Region.receive(edit self, fact: Fact) {
  @disk.received.push(fact)
  @board.learn(fact)
}

pub fn Region.confirm(edit self, peer: Size, receipt: Receipt) {
  require peer < @confirmed.size, receipt.removal_count <= @disk.removals.size

  edit confirmed = @confirmed[peer]
  confirmed.serials.extend(receipt.serials)
  confirmed.removal_count = max(confirmed.removal_count, receipt.removal_count)
}

// Loses everything in memory, and starts again from the disk.
pub fn Region.restart(edit self) {
  @confirmed = List.filled(@confirmed.size, Confirmed {})
  @board = board_from(@disk)
}

fn board_from(disk: Disk) -> Board {
  var board = Board.new()
  for removal in disk.removals { board.learn(:removal(removal)) }
  for fact in disk.received { board.learn(fact) }
  for score in disk.scores { board.learn(:score(score)) }
  board
}
