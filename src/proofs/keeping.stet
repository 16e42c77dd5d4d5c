// Why a kept disqualification misleads nobody.
//
// Its score was never disclosed, so the only region that knows the score is the one that keeps it.
part of cluster

spec fn Cluster.is_kept(self, removal: Removal) -> Bool {
  @regions.any(home => home.disk.kept.has(removal))
}

proof fn Cluster.hides_nothing_from(self, id: Size, score: Score) {
  require id < @regions.size, @regions[id].knows(:score(score))
  claim if @is_kept(:disqualify(score)) { @regions[id].knows(:removal(:disqualify(score))) }
  claim not @is_kept(:remove_player(score.player))
}

proof fn brings_only_public_facts(message: Message, regions: [Region]) {
  require is_truthful(message, regions)
  require every id, region in regions {
    region.id == id and is_faithful(region.disk.archive, regions)
  }

  claim every fact: Fact {
    if message.has(fact) { is_public(fact, regions) }
  }
}

proof fn stays_public(earlier: [Region], now: [Region]) {
  require now.size == earlier.size, every id, region in now { region.follows(earlier[id]) }
  claim every fact: Fact {
    if is_public(fact, earlier) { is_public(fact, now) }
  }
}

proof fn stays_truthful(earlier: [Region], now: [Region]) {
  require now.size == earlier.size
  require every id, region in now {
    region.follows(earlier[id]) and region.has_only_sent_since(earlier[id])
  }

  claim every message: Message {
    if is_truthful(message, earlier) { is_truthful(message, now) }
  }
}
