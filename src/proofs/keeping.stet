// Why a kept disqualification misleads nobody, and costs nothing.
//
// Its score was never disclosed, so the only region that knows the score is the one that keeps it.
// Nor was it listed, so that region's list stays as it was, and no other score is released.
part of cluster

spec fn Cluster.is_kept(self, removal: Removal) -> Bool {
  @regions.any(home => home.disk.kept.has(removal))
}

proof fn Cluster.hides_nothing_from(self, id: Size, score: Score) {
  require id < @regions.size, @regions[id].knows(:score(score))
  claim if @is_kept(:disqualify(score)) { @regions[id].knows(:removal(:disqualify(score))) }
  claim not @is_kept(:remove_player(score.player))
}

proof fn brings_only_public_facts(message: Message, regions: [Region]) {
  require is_truthful(message, regions)
  require every id, region in regions {
    region.id == id and is_faithful(region.disk.archive, regions)
  }

  claim every fact: Fact {
    if message.has(fact) { is_public(fact, regions) }
  }
}

proof fn stays_public(earlier: [Region], now: [Region]) {
  require now.size == earlier.size, every id, region in now { region.follows(earlier[id]) }
  claim every fact: Fact {
    if is_public(fact, earlier) { is_public(fact, now) }
  }
}

// A list doesn't change if no score has become valid, and all of its own still are.
proof fn list_stays(earlier: Region, now: Region) {
  require now.top_size == earlier.top_size
  require every score: Score {
    if is_valid(score, now.facts()) { is_valid(score, earlier.facts()) }
  }

  require every score in earlier.top_list() {
    if is_valid(score, earlier.facts()) { is_valid(score, now.facts()) }
  }

  claim now.top_list() == earlier.top_list()

  earlier.is_right()
  now.is_right()  // So each list does right by the other's scores.
  lists_are_equal(now.top_list(), earlier.top_list(), now.top_size, 0)
}
