// Which regions and links of a simulated network are down.

pub type Outages { stopped: Set<Size> = Set(), cut_links: Set<(Size, Size)> = Set() }
  claim every (a, b) in @cut_links { a <= b }

pub spec fn Outages.is_stopped(self, region: Size) -> Bool { @stopped.has(region) }

// A link is cut both ways or not at all.
pub spec fn Outages.is_cut(self, a: Size, b: Size) -> Bool {
  @cut_links.has((a, b)) or @cut_links.has((b, a))
}

// True if the link is working: both its ends are running, and it isn't cut.
pub spec fn Outages.links(self, a: Size, b: Size) -> Bool {
  not (@is_stopped(a) or @is_stopped(b) or @is_cut(a, b))
}

// True if each region but the first has a working link to an earlier one.
pub spec fn Outages.grows_by_links(self, order: [Size]) -> Bool {
  every j in 1..order.size {
    any i in 0..j { @links(order[i], order[j]) }
  }
}

pub spec fn Outages.joins(self, members: [Size], order: [Size]) -> Bool {
  @grows_by_links(order) and every id: Size { order.has(id) == members.has(id) }
}

// True if these are running regions that working links join to each other, and to no other region.
pub spec fn Outages.is_group(self, members: [Size], region_count: Size) -> Bool {
  (any order: List<Size> { @joins(members, order) }) and every member in members {
    member < region_count
      and not @is_stopped(member)
      and every peer in 0..region_count { members.has(peer) or not @links(member, peer) }
  }
}

pub spec fn Outages.has_same_stops(self, other: Outages) -> Bool {
  identical(@stopped, other.stopped)
}

pub spec fn Outages.has_same_cuts(self, other: Outages) -> Bool {
  identical(@cut_links, other.cut_links)
}

pub fn Outages.new() -> Outages {
  claim every a: Size {
    not result.is_stopped(a) and every b: Size { not result.is_cut(a, b) }
  }

  Outages {}
}

pub fn Outages.is_running(self, region: Size) -> Bool {
  claim result == not @is_stopped(region)

  not @stopped.has(region)
}

// The sender needn't be running, since its messages can outlive it.
pub fn Outages.can_reach(self, from: Size, to: Size) -> Bool {
  claim result == not (@is_stopped(to) or @is_cut(from, to))

  @is_running(to) and not @cut_links.has(link(from, to))
}

// The running regions, sorted into those that uncut links join, directly or through one another.
// Each group is in order, and the groups are in the order of their first members.
pub fn Outages.groups(self, region_count: Size) -> List<List<Size>> {
  claim every group in result { @is_group(group, region_count) }
  claim every region in 0..region_count {
    @is_stopped(region) or result.any(group => group.has(region))
  }

  var groups = List<List<Size>>()
  for region in 0..region_count {
    if @is_running(region) and not groups.any(group => group.has(region)) {
      groups.push(@group_of(region, region_count))
    }
  }

  groups
}

fn Outages.group_of(self, region: Size, region_count: Size) -> List<Size> {
  proved require region < region_count and not @is_stopped(region)
  claim result.has(region) and @is_group(result, region_count)

  var members = Set.of([region]), visited = 0
  while visited < members.size {
    invariant members.has(region) and @is_part_of_a_group(members.keys(), region_count)
    invariant every i in 0..visited {
      every peer in 0..region_count { members.has(peer) or not @links(members.keys()[i], peer) }
    }

    @add_neighbors(edit members, members.key_at(visited), region_count)
    visited += 1
  }

  group = members.keys().sorted()
  prove @joins(group, members.keys())
  group
}

spec fn Outages.is_part_of_a_group(self, order: [Size], region_count: Size) -> Bool {
  @grows_by_links(order) and every id in order { id < region_count and not @is_stopped(id) }
}

fn Outages.add_neighbors(self, edit members: Set<Size>, member: Size, region_count: Size) {
  proved require members.has(member) and @is_part_of_a_group(members.keys(), region_count)
  claim (old members.keys()).is_prefix_of(members.keys())
    and @is_part_of_a_group(members.keys(), region_count)
  claim every peer in 0..region_count { members.has(peer) or not @links(member, peer) }

  for peer in 0..region_count {
    invariant (old members.keys()).is_prefix_of(members.keys())
      and @is_part_of_a_group(members.keys(), region_count)
    invariant every id in 0..peer { members.has(id) or not @links(member, id) }

    if @can_reach(member, peer) { members.add(peer) }
  }
}

pub fn Outages.stop(edit self, region: Size) {
  claim every id: Size {
    @is_stopped(id) == (id == region or (old self).is_stopped(id))
  }

  @stopped.add(region)
}

pub fn Outages.start(edit self, region: Size) {
  claim every id: Size {
    @is_stopped(id) == (id != region and (old self).is_stopped(id))
  }

  @stopped.swap_remove(region)
}

pub fn Outages.cut(edit self, a: Size, b: Size) {
  claim every x: Size {
    every y: Size {
      @is_cut(x, y) == ((old self).is_cut(x, y) or is_same_link(x, y, a, b))
    }
  }

  @cut_links.add(link(a, b))
}

pub fn Outages.mend(edit self, a: Size, b: Size) {
  claim every x: Size {
    every y: Size {
      @is_cut(x, y) == ((old self).is_cut(x, y) and not is_same_link(x, y, a, b))
    }
  }

  @cut_links.swap_remove(link(a, b))
}

spec fn is_same_link(x: Size, y: Size, a: Size, b: Size) -> Bool {
  (x, y) == (a, b) or (x, y) == (b, a)
}

fn link(a: Size, b: Size) -> (Size, Size) { (min(a, b), max(a, b)) }
