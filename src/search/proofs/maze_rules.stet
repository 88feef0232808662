// Why splitting two groups exactly undoes their merge: a leader's ring has just its group's nodes.
part of maze_rules

// A node's rank is how far round its ring it is from its leader.
spec data RankedGroups { groups: Groups, ranks: List<Int> }

spec fn RankedGroups.rank(self, node: Int) -> Int { @ranks.get(node) else 0 }

spec fn RankedGroups.is_sound(self) -> Bool {
  opaque

  @groups.leaders[outer_wall] == outer_wall
    and @groups.sizes[outer_wall] >= node_count
    and (every node in 0..node_count { @is_in_ring(node) })
    and (every node in 0..node_count { @groups.has_room_for(node) })
    and every a in 0..node_count {
      every b in 0..node_count {
        is_shared = @groups.leaders[a] == @groups.leaders[b] and @rank(a) == @rank(b)
        if is_shared and @groups.leaders[a] != outer_wall { a == b }
      }
    }
}

// The outer wall's ring isn't whole, since it starts with many nodes that aren't linked.
spec fn RankedGroups.is_in_ring(self, node: Int) -> Bool {
  require 0 <= node < node_count

  (leader, next) = (@groups.leaders[node], @groups.next[node])
  if @groups.leaders[leader] != leader or @groups.leaders[next] != leader { return false }
  if leader == outer_wall { return true }
  size = @groups.sizes[leader]
  0 <= @rank(node) < size
    and (@rank(node) == 0) == (node == leader)
    and @rank(next) == if @rank(node) + 1 == size { 0 } else { @rank(node) + 1 }
}

// No other group's size is more than its nodes, so the outer wall's is the largest.
spec fn Groups.has_room_for(self, node: Int) -> Bool {
  require 0 <= node < node_count

  node == outer_wall or @leaders[node] != node or @sizes[node] <= members(@leaders, node)
}

spec fn members(leaders: [Node], leader: Int) -> Int { leaders.count(other => other == leader) }

spec fn Groups.are_apart(self) -> Bool {
  @leaders[outer_wall] == outer_wall and every node in 0..node_count {
    @next[node] == node
      and @sizes[node] == (if node == outer_wall { node_count } else { 1 })
      and (@leaders[node] == node or @leaders[node] == outer_wall)
  }
}

spec fn Groups.can_merge(self, merge: Merge) -> Bool {
  @leaders[merge.kept] == merge.kept
    and @leaders[merge.absorbed] == merge.absorbed
    and merge.absorbed != merge.kept
    and merge.absorbed != outer_wall
}

spec fn Groups.is_merge_of(self, before: Groups, merge: Merge) -> Bool {
  (kept, absorbed) = (merge.kept, merge.absorbed)
  every n in 0..node_count {
    partner = if n == kept { absorbed } else if n == absorbed { kept } else { n }
    @leaders[n] == (if before.leaders[n] == absorbed { kept } else { before.leaders[n] })
      and @next[n] == before.next[partner]
      and @sizes[n] == before.sizes[n] + if n == kept { before.sizes[absorbed] } else { 0 }
  }
}

// Each merge leads from one entry to the next, and they're in the order of their marks.
spec fn is_history(history: [RankedGroups], merges: [Merge]) -> Bool {
  history.size == merges.size + 1
    and (every ranked in history { ranked.is_sound() })
    and (every i, merge in merges {
      history[i].groups.can_merge(merge)
        and history[i + 1].groups.is_merge_of(history[i].groups, merge)
    })
    and every j in 0..merges.size {
      every i in 0..j { merges[i].mark < merges[j].mark }
    }
}

spec fn count_before(merges: [Merge], mark: Int) -> Int {
  claim 0 <= result <= merges.size

  last = merges.last() else return 0
  if last.mark < mark { merges.size } else { count_before(merges[..merges.size - 1], mark) }
}

spec fn ranked_at_start(groups: Groups) -> RankedGroups { RankedGroups { groups, ranks: [] } }

// The new ring goes from the kept leader round all of the absorbed ring, and then round its own.
spec fn ranked_after_merge(before: RankedGroups, groups: Groups, merge: Merge) -> RankedGroups {
  ranks = range_list(0, node_count).map(node => merged_rank(before, merge, node))
  RankedGroups { groups, ranks }
}

spec fn merged_rank(before: RankedGroups, merge: Merge, node: Int) -> Int {
  is_later = node != merge.kept and before.groups.leaders.get(node) == merge.kept
  before.rank(node)
    + if is_later or node == merge.absorbed { before.groups.sizes[merge.absorbed] } else { 0 }
}

proof fn starts_well(groups: Groups) {
  require groups.are_apart()
  claim ranked_at_start(groups).is_sound()
}

proof fn is_never_the_outer_wall(now: RankedGroups, first: Node, second: Node) {
  require now.is_sound(), first != second
  require now.groups.leaders[first] == first, now.groups.leaders[second] == second
  claim outer_wall
    != if now.groups.sizes[first] < now.groups.sizes[second] { first } else { second }
}

proof fn counts_members(before: [Node], after: [Node], merge: Merge, leader: Int) {
  require after.size == before.size, merge.kept != merge.absorbed, leader != merge.absorbed
  require every n, was in before {
    after[n] == if was == merge.absorbed { merge.kept } else { was }
  }

  decreases before.size
  claim members(after, leader)
    == members(before, leader)
      + if leader == merge.kept { members(before, merge.absorbed) } else { 0 }

  if before.size > 0 {
    counts_members(before[..before.size - 1], after[..after.size - 1], merge, leader)
  }
}

proof fn merges_well(before: RankedGroups, groups: Groups, merge: Merge) {
  require before.is_sound(),
    before.groups.can_merge(merge),
    groups.is_merge_of(before.groups, merge)

  spec after = ranked_after_merge(before, groups, merge)
  claim after.is_sound()

  prove every node in 0..node_count { after.rank(node) == merged_rank(before, merge, node) }
  prove every node in 0..node_count { after.is_in_ring(node) }

  prove every node in 0..node_count { groups.has_room_for(node) } by {
    if node != merge.absorbed {
      counts_members(before.groups.leaders, groups.leaders, merge, node)
    }
  }
}
