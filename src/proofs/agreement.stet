// Why regions that have settled all show the expected list.
//
// Go down the expected list. If every region knows its first n scores, then every region's list
// starts with them. The next one's own region knows that one too, so lists it, and so has sent it
// to all.
part of cluster

proof fn Cluster.shows_expected_list(self, expected: [Score], id: Size) {
  require @owes_no_offer_on_any_link(),
    is_top_list(expected, @top_size, @history),
    id < @regions.size
  claim @regions[id].top_list() == expected

  @all_know_first(expected, expected.size)
  @lists_what_it_knows(expected, id, expected.size)
  @regions[id].is_right()
  shown = @regions[id].top_list()

  // A longer list would have a valid score that the expected one doesn't account for.
  if shown.size > expected.size {
    @judges_rightly(id, shown[expected.size])
    next_is_no_worse(shown, expected, @top_size, expected.size)
  }
}

proof fn Cluster.all_know_first(self, expected: [Score], count: Int) {
  require @owes_no_offer_on_any_link(),
    is_top_list(expected, @top_size, @history),
    0 <= count <= expected.size
  claim every region in @regions {
    every i in 0..count { region.knows(:score(expected[i])) }
  }

  if count > 0 {
    @all_know_first(expected, count - 1)
    score = expected[count - 1]
    @lists_what_it_knows(expected, score.region, count)
    prove every peer in 0..@regions.size { @regions[peer].knows(:score(score)) } by {
      @has_shared(score, peer)
    }
  }
}

proof fn Cluster.has_shared(self, score: Score, peer: Size) {
  require @owes_no_offer_on_any_link(), peer < @regions.size, @history.has(:score(score))
  require score.region < @regions.size, @regions[score.region].top_list().has(score)
  claim @regions[peer].knows(:score(score))

  if peer != score.region { prove @regions[score.region].owes_no_offer_to(peer) }
}

// A region that knows how the expected list starts has a list that starts the same way.
proof fn Cluster.lists_what_it_knows(self, expected: [Score], id: Size, count: Int) {
  require @owes_no_offer_on_any_link(),
    is_top_list(expected, @top_size, @history),
    id < @regions.size
  require 0 <= count <= expected.size,
    every i in 0..count { @regions[id].knows(:score(expected[i])) }
  claim start_alike(@regions[id].top_list(), expected, count)

  if count > 0 {
    at = count - 1
    shown = @regions[id].top_list()
    @lists_what_it_knows(expected, id, at)
    @regions[id].is_right()

    // The region counts the next expected score as valid, so its own next is at least as good.
    @judges_rightly(id, expected[at])
    next_is_no_worse(expected, shown, @top_size, at)

    // The same holds the other way round, so the two scores are equal.
    @judges_rightly(id, shown[at])
    next_is_no_worse(shown, expected, @top_size, at)
  }
}

// Every removal has reached every region that it matters to, so each one is right about the scores
// that it knows.
proof fn Cluster.judges_rightly(self, id: Size, score: Score) {
  require @owes_no_offer_on_any_link(), id < @regions.size, @regions[id].knows(:score(score))
  claim is_valid(score, @regions[id].facts()) == is_valid(score, @history)

  @hides_nothing_from(id, score)
  @has_heard_of(id, :disqualify(score))

  // This is the only other removal that could strike it out.
  @has_heard_of(id, :remove_player(score.player))
}

proof fn Cluster.has_heard_of(self, id: Size, removal: Removal) {
  require @has_spread_removals(), id < @regions.size
  claim @regions[id].knows(:removal(removal))
    == (is_public(:removal(removal), @regions) or @regions[id].has_kept(:removal(removal)))
}
