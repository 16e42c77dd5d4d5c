// A set of scores that's kept in the order of a leaderboard.
import ./rules { beats }
import ./scores { Score, TopSize }

const largest_block = 256

// The scores are kept in blocks, so that a change only moves a few of them, and a place is found by
// counting whole blocks. A SortedMap has no way to find a place but to go through its entries.
pub type Ranking { blocks: List<List<Score>> = [], pub readonly size: Size = 0 }
  claim are_ranked(@blocks)
  claim @size == @blocks.sum(block => block.size)

spec fn is_ranked(scores: [Score]) -> Bool {
  every j in 0..scores.size {
    every i in 0..j { beats(scores[i], scores[j]) }
  }
}

spec fn all_beat(better: [Score], worse: [Score]) -> Bool {
  every a in better {
    every b in worse { beats(a, b) }
  }
}

spec fn are_ranked(blocks: [List<Score>]) -> Bool {
  (every block in blocks { block.size > 0 and is_ranked(block) }) and every j in 0..blocks.size {
    every i in 0..j { all_beat(blocks[i], blocks[j]) }
  }
}

spec fn joined(blocks: [List<Score>]) -> [Score] { blocks.flat_map(block => block) }

pub spec fn Ranking.has(self, score: Score) -> Bool { @blocks.any(block => block.has(score)) }

pub spec fn Ranking.in_order(self) -> [Score] { joined(@blocks) }

pub proof fn Ranking.lists_its_scores_in_order(self) {
  claim every score: Score { @in_order().has(score) == @has(score) }
  claim is_ranked(@in_order()) and @in_order().size == @size

  joins_in_order(@blocks)
}

proof fn joins_in_order(blocks: [List<Score>]) {
  require are_ranked(blocks)
  claim every score: Score {
    joined(blocks).has(score) == blocks.any(block => block.has(score))
  }

  claim is_ranked(joined(blocks)) and joined(blocks).size == blocks.sum(block => block.size)

  if blocks.size > 0 { joins_in_order(blocks[..blocks.size - 1]) }
}

pub fn Ranking.new() -> Ranking {
  claim every score: Score { not result.has(score) }

  Ranking {}
}

pub fn Ranking.add(edit self, score: Score) {
  claim every other: Score { @has(other) == (other == score or (old self).has(other)) }

  if @blocks.is_empty() {
    @blocks = [[score]]
    @size = 1
    return
  }

  (index, at) = @find(score)
  if @blocks[index].get(at) == score { return }

  @blocks[index].insert(at, score)
  @size += 1
  if @blocks[index].size > largest_block { @split(index) }
}

fn Ranking.split(edit self, index: Size) {
  require index < @blocks.size, @blocks[index].size > 1
  claim every score: Score { @has(score) == (old self).has(score) }

  lower = @blocks[index].split_off(@blocks[index].size / 2)
  @blocks.insert(index + 1, lower)
}

pub fn Ranking.remove(edit self, score: Score) {
  claim every other: Score { @has(other) == (other != score and (old self).has(other)) }

  if @blocks.is_empty() { return }

  (index, at) = @find(score)
  if @blocks[index].get(at) != score { return }

  if @blocks[index].size == 1 { @blocks.remove(index) } else { @blocks[index].remove(at) }
  @size -= 1
}

// The block that a score belongs in, and its position there.
fn Ranking.find(self, score: Score) -> (Size, Size) {
  require not @blocks.is_empty()
  spec found = result.0
  spec at = result.1
  claim found < @blocks.size and at <= @blocks[found].size
  claim every i in 0..found { all_beat(@blocks[i], [score]) }
  claim every i in found + 1..@blocks.size { all_beat([score], @blocks[i]) }
  claim every i, other in @blocks[found] { beats(other, score) == (i < at) }
  claim @has(score) == (@blocks[found].get(at) == score)

  rank = score.rank()
  index = @blocks[..@blocks.size - 1].partition_point(block => block[block.size - 1].rank() < rank)
  (index, @blocks[index].partition_point(other => other.rank() < rank))
}

pub spec fn Ranking.is_best(self, score: Score) -> Bool {
  @has(score) and every other: Score { not (@has(other) and beats(other, score)) }
}

pub fn Ranking.best(self) -> Score? {
  claim every score: Score { @is_best(score) == (result == score) }
  claim every score: Score {
    if @has(score) { result is not none }
  }

  proof @lists_its_scores_in_order()
  @at(0)
}

// The score that has this many better ones. A list may have more places than a Size can count.
pub fn Ranking.at(self, place: Int) -> Score? {
  require place >= 0
  claim result == @in_order().get(place)

  var passed: Size = 0
  for index, block in @blocks {
    invariant passed == joined(@blocks[..index]).size <= place

    if place - passed < block.size { return block[place - passed] }
    passed += block.size
  }

  none
}

// How many times the function whose claim this is in goes through a region's whole list.
//
// A list can have 100,000 places, so doing that for each peer or each removal takes minutes.
// `Ranking.top` is the only way to do it, so the claims that limit a round's work count its calls.
// If you add another way, count that here too, or those claims will pass and say nothing of it.
pub spec fn list_passes() -> Int { Ranking.top.calls.size }

// The best scores, in order. The limits on speed depend on this: see `list_passes`.
pub fn Ranking.top(self, size: TopSize) -> List<Score> {
  claim result == @in_order().first_items(size)

  var top = List<Score>()
  for index, block in @blocks {
    invariant top == joined(@blocks[..index]).first_items(size)

    if top.size == size { break }
    top.extend(block.first_items(size - top.size))
  }

  top
}

pub fn Ranking.has_in_top(self, score: Score, size: TopSize) -> Bool {
  claim result == @in_order().first_items(size).has(score)

  proof @lists_its_scores_in_order()
  if @blocks.is_empty() { return false }

  (index, at) = @find(score)
  if @blocks[index].get(at) != score { return false }

  first_left_out = @at(size) else return true
  score.rank() < first_left_out.rank()
}
