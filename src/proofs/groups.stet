// Why a group of relaying regions that has settled shows the list for all that its members hold.
//
// Two regions with nothing for each other know each other's lists, and the same removals apart from
// kept ones, so their lists are equal. That spreads along the links to the whole group. Any valid
// score is held by some member, whose list does right by it, and that's everyone's list.
part of cluster

proof fn Cluster.group_shows(
  self,
  expected: [Score],
  held: [Fact],
  group: [Size],
  outages: Outages,
) {
  require @relays,
    @owes_no_message_on_working_links(outages),
    outages.is_group(group, @regions.size)
  require @holds_just(group, held), is_top_list(expected, @top_size, held)
  claim every id in group { @regions[id].top_list() == expected }

  prove every order: List<Size> {
    if outages.joins(group, order) { @all_agree(group) }
  } by {
    @agree_along(order, order.size, outages)
  }

  prove every id in group { @regions[id].top_list() == expected } by {
    @is_right_for_group(id, group, held)
    lists_are_equal(@regions[id].top_list(), expected, @top_size, 0)
  }
}

spec fn Cluster.agree(self, a: Region, b: Region) -> Bool {
  a.top_list() == b.top_list() and every removal: Removal {
    @is_kept(removal) or a.knows(:removal(removal)) == b.knows(:removal(removal))
  }
}

spec fn Cluster.all_agree(self, group: [Size]) -> Bool {
  every a in group {
    every b in group {
      a < @regions.size and b < @regions.size and @agree(@regions[a], @regions[b])
    }
  }
}

proof fn Cluster.is_right_for_group(self, id: Size, group: [Size], held: [Fact]) {
  require id < @regions.size, group.has(id), @all_agree(group), @holds_just(group, held)
  claim is_top_list(@regions[id].top_list(), @top_size, held)

  @regions[id].is_right()
  prove every removal: Removal {
    @is_kept(removal) or held.has(:removal(removal)) == @regions[id].knows(:removal(removal))
  }

  prove every score in @regions[id].top_list() { is_valid(score, held) } by {
    @hides_nothing_from(id, score)
  }

  prove every holder in 0..@regions.size {
    every score: Score {
      if group.has(holder) and @regions[holder].knows(:score(score)) and is_valid(score, held) {
        accounts_for(@regions[id].top_list(), @top_size, score)
      }
    }
  } by {
    @regions[holder].is_right()
    prove @agree(@regions[id], @regions[holder])
  }
}

proof fn Cluster.agree_along(self, order: [Size], count: Int, outages: Outages) {
  require @relays, @owes_no_message_on_working_links(outages), outages.grows_by_links(order)
  require 0 <= count <= order.size, every id in order { id < @regions.size }
  claim every i in 0..count { @agree(@regions[order[0]], @regions[order[i]]) }

  if count > 1 {
    last = count - 1
    @agree_along(order, last, outages)
    prove every i in 0..last {
      if outages.links(order[i], order[last]) { @agree(@regions[order[i]], @regions[order[last]]) }
    } by {
      @neighbors_agree(order[i], order[last])
    }
  }
}

proof fn Cluster.neighbors_agree(self, a: Size, b: Size) {
  require @relays,
    a < @regions.size,
    b < @regions.size,
    @owes_no_message_on_link(a, b),
    @owes_no_message_on_link(b, a)
  claim @agree(@regions[a], @regions[b])

  @has_passed_on(a, b)
  @has_passed_on(b, a)
  @regions[a].is_right()
  @regions[b].is_right()
  prove every score in @regions[a].top_list() { is_valid(score, @regions[b].facts()) } by {
    @hides_nothing_from(a, score)
  }

  prove every score in @regions[b].top_list() { is_valid(score, @regions[a].facts()) } by {
    @hides_nothing_from(b, score)
  }

  lists_are_equal(@regions[a].top_list(), @regions[b].top_list(), @top_size, 0)
}

proof fn Cluster.has_passed_on(self, from: Size, to: Size) {
  require @relays, from < @regions.size, to < @regions.size, @owes_no_message_on_link(from, to)
  claim every removal: Removal {
    if @regions[from].knows(:removal(removal)) and not @is_kept(removal) {
      @regions[to].knows(:removal(removal))
    }
  }

  claim every score in @regions[from].top_list() { @regions[to].knows(:score(score)) }

  carrier = @regions[from]
  carrier.is_right()
  prove every topic: Topic {
    every at in 0..carrier.disk.archive.count(topic) {
      if carrier.passes_on(topic) { @regions[to].knows(carrier.disk.archive.facts(topic)[at]) }
    }
  } by {
    @has_relayed(from, to, topic, at)
  }
}

proof fn Cluster.has_relayed(self, from: Size, to: Size, topic: Topic, at: Int) {
  require from < @regions.size,
    to < @regions.size,
    0 <= at < @regions[from].disk.archive.count(topic)
  require @regions[from].passes_on(topic), not @regions[from].owes(to, topic)
  claim @regions[to].knows(@regions[from].disk.archive.facts(topic)[at])

  fact = @regions[from].disk.archive.facts(topic)[at]
  prove is_original(fact, topic, at, @regions)
  if to != topic.source() {
    has_original(@regions[to].disk.archive, fact, topic, at, @regions)
  }
}
