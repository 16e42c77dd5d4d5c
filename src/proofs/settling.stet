// Why two complete exchanges leave no offer owed, and so are enough to settle without relaying.
//
// The first spreads every removal. After that a region only learns scores, which can push its own
// off its list but never lift one onto it. So the second exchange leaves it nothing more to offer.
part of cluster

// Once the removals have spread, none of a region's own scores joins its list.
proof fn Cluster.lists_nothing_new(self, earlier: Cluster, id: Size, score: Score) {
  require @continues(earlier), earlier.has_spread_removals(), id < @regions.size
  require score.region == id, @regions[id].top_list().has(score)
  claim earlier.regions[id].top_list().has(score)

  then = earlier.regions[id]
  now = @regions[id]
  then.is_right()
  now.is_right()

  // It has heard of no removal since then, so the same scores are valid.
  prove every removal: Removal {
    then.knows(:removal(removal)) == now.knows(:removal(removal))
  } by {
    earlier.has_heard_of(id, removal)
  }

  prove every entry in then.top_list() { is_valid(entry, now.facts()) }
  if now.top_list().find(score) is some(at) {
    was_listed(then.top_list(), now.top_list(), @top_size, at)
  }
}
