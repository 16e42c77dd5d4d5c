// Which regions and links of a simulated network are down.

pub type Outages { stopped: Set<Size> = Set(), cut_links: Set<(Size, Size)> = Set() }
  claim every (a, b) in @cut_links { a <= b }

pub spec fn Outages.is_stopped(self, region: Size) -> Bool { @stopped.has(region) }

// A link is cut both ways or not at all.
pub spec fn Outages.is_cut(self, a: Size, b: Size) -> Bool {
  @cut_links.has((a, b)) or @cut_links.has((b, a))
}

// True if the link is working: both its ends are running, and it isn't cut.
pub spec fn Outages.links(self, a: Size, b: Size) -> Bool {
  not (@is_stopped(a) or @is_stopped(b) or @is_cut(a, b))
}

pub spec fn Outages.has_same_stops(self, other: Outages) -> Bool {
  identical(@stopped, other.stopped)
}

pub spec fn Outages.has_same_cuts(self, other: Outages) -> Bool {
  identical(@cut_links, other.cut_links)
}

pub fn Outages.new() -> Outages {
  claim every a: Size {
    not result.is_stopped(a) and every b: Size { not result.is_cut(a, b) }
  }

  Outages {}
}

pub fn Outages.is_running(self, region: Size) -> Bool {
  claim result == not @is_stopped(region)

  not @stopped.has(region)
}

// The sender needn't be running, since its messages can outlive it.
pub fn Outages.can_reach(self, from: Size, to: Size) -> Bool {
  claim result == not (@is_stopped(to) or @is_cut(from, to))

  @is_running(to) and not @cut_links.has(link(from, to))
}

// The running regions, sorted into those that uncut links join, directly or through one another.
// Each group is in order, and the groups are in the order of their first members.
pub fn Outages.groups(self, region_count: Size) -> List<List<Size>> {
  var groups = List<List<Size>>()
  for region in 0..region_count {
    if @is_running(region) and not groups.any(group => group.has(region)) {
      groups.push(@group_of(region, region_count))
    }
  }

  groups
}

fn Outages.group_of(self, region: Size, region_count: Size) -> List<Size> {
  var members = Set.of([region]), visited = 0
  while visited < members.size {
    member = members.key_at(visited)
    for peer in 0..region_count {
      if @can_reach(member, peer) { members.add(peer) }
    }

    visited += 1
  }

  members.keys().sorted()
}

pub fn Outages.stop(edit self, region: Size) {
  claim every id: Size {
    @is_stopped(id) == (id == region or (old self).is_stopped(id))
  }

  @stopped.add(region)
}

pub fn Outages.start(edit self, region: Size) {
  claim every id: Size {
    @is_stopped(id) == (id != region and (old self).is_stopped(id))
  }

  @stopped.swap_remove(region)
}

pub fn Outages.cut(edit self, a: Size, b: Size) {
  claim every x: Size {
    every y: Size {
      @is_cut(x, y) == ((old self).is_cut(x, y) or is_same_link(x, y, a, b))
    }
  }

  @cut_links.add(link(a, b))
}

pub fn Outages.mend(edit self, a: Size, b: Size) {
  claim every x: Size {
    every y: Size {
      @is_cut(x, y) == ((old self).is_cut(x, y) and not is_same_link(x, y, a, b))
    }
  }

  @cut_links.swap_remove(link(a, b))
}

spec fn is_same_link(x: Size, y: Size, a: Size, b: Size) -> Bool {
  (x, y) == (a, b) or (x, y) == (b, a)
}

fn link(a: Size, b: Size) -> (Size, Size) { (min(a, b), max(a, b)) }
