// Numbers the different ways in which nodes are held up, and counts the threads behind each knot.
must only panic explicitly

import graph
import ./positions { position, too_large }

// The nodes in group k are behind knot k alone. The groups after those are behind several knots.
pub type Groups {
  pub readonly knot_count: Size,
  pub readonly first_knot: List<u32>,
  // The groups that each of the later groups waits for, in order.
  mixtures: Set<List<u32>>,
  // For each group, a flag for each knot that it's behind.
  knots: ProofOnly<List<List<Bool>>>,
}
  claim @first_knot.size == @knot_count + @mixtures.size == @knots.size
  claim every group in 0..@knot_count, knot in 0..@knot_count {
    has(@knots, group, knot) == (group == knot)
  }
  claim every at in 0..@mixtures.size, needed in @mixtures.key_at(at) { needed < @knot_count + at }
  claim every at in 0..@mixtures.size, knot in 0..@knot_count {
    has(@knots, @knot_count + at, knot)
      == any needed in @mixtures.key_at(at) { has(@knots, needed, knot) }
  }
  claim every group, first in @first_knot {
    first < @knot_count
      and has(@knots, group, first)
      and (every knot in 0..first { not has(@knots, group, knot) })
      and (group < @knot_count or any knot in first + 1..@knot_count { has(@knots, group, knot) })
  }

spec fn has(knots: [List<Bool>], group: Int, knot: Int) -> Bool {
  0 <= group < knots.size and 0 <= knot < knots[group].size and knots[group][knot]
}

pub spec fn Groups.is_behind(self, group: u32?, knot: Int) -> Bool {
  group is some(at) and has(@knots, at, knot)
}

// The earlier groups are all still there, and behind the same knots.
pub spec fn Groups.extends(self, earlier: Groups) -> Bool {
  @knot_count == earlier.knot_count
    and @first_knot.size >= earlier.first_knot.size
    and every group in 0..earlier.first_knot.size, knot in 0..@knot_count {
      has(@knots, group, knot) == has(earlier.knots, group, knot)
    }
}

pub spec fn Groups.is_union(self, group: u32, needed: [u32]) -> Bool {
  group < @first_knot.size
    and every knot in 0..@knot_count { has(@knots, group, knot) == has_any(@knots, needed, knot) }
}

spec fn has_any(knots: [List<Bool>], groups: [u32], knot: Int) -> Bool {
  any group in groups { has(knots, group, knot) }
}

spec fn only(knot_count: Int, knot: Int) -> [Bool] {
  range_list(0, knot_count).map(other => other == knot)
}

pub fn Groups.new(knot_count: Size) -> Groups {
  claim result.knot_count == knot_count

  Groups {
    knot_count,
    first_knot: List.filled_by(knot_count, knot => position(knot)),
    mixtures: Set(),
    knots: proof_only(range_list(0, knot_count).map(knot => only(knot_count, knot))),
  }
}

// Returns the group for nodes that wait for these groups.
pub fn Groups.behind(edit self, edit needed: List<u32>) -> u32 {
  proved require needed.size > 0, every group in needed { group < @first_knot.size }
  claim @extends(old self), @is_union(result, old needed)
  claim never panics except [too_large]

  needed.sort()
  needed.dedup()
  prove every knot in 0..@knot_count {
    has_any(@knots, needed, knot) == has_any(@knots, old needed, knot)
  }

  if needed is [single] { return single }
  if @mixtures.position(needed) is some(known) { return position(@knot_count + known) }

  first = needed.map(group => @first_knot[group]).min() else panic("it waits for some group")
  prove needed.size >= 2 and needed[0] != needed[1]
  prove has_any(@knots, needed, first)
    and every knot in 0..first { not has_any(@knots, needed, knot) }
  prove any knot in first + 1..@knot_count { has_any(@knots, needed, knot) }
  @knots =
    proof_only(@knots + [range_list(0, @knot_count).map(knot => has_any(@knots, needed, knot))])
  @first_knot.push(first)
  @mixtures.add(needed)
  position(@first_knot.size - 1)
}

// Given each thread's group, returns how many threads are behind each knot.
pub fn Groups.totals(self, group_of: [u32?]) -> List<Int> {
  proved require every each in group_of { each is not some(group) or group < @first_knot.size }
  claim result.size == @knot_count
  claim every knot, total in result { total == group_of.count(group => @is_behind(group, knot)) }

  sizes = count_members(group_of, @first_knot.size)
  pairs = @waiters()
  waiters = graph.Graph.from_edges(sizes.size, pairs) else too_large()
  var is_counted = List.filled(sizes.size, false), totals = List<Int>()
  for knot in 0..@knot_count {
    invariant is_counted.size == sizes.size and not is_counted.has(true)
    invariant totals.size == knot
      and every done, total in totals { total == group_of.count(group => @is_behind(group, done)) }

    // allow(slow-guard): the list that the guard loops over has one item.
    reached = waiters.mark_reached(edit is_counted, [knot], (_, _) => true)
    prove every i in 0..reached.size { has(@knots, reached[i], knot) }
    prove every group in 0..sizes.size { is_counted[group] == reached.has(u32(group)) }
    prove every pair in pairs {
      if is_counted[pair.0] { is_counted[pair.1] }
    }

    prove every group in 0..sizes.size {
      if has(@knots, group, knot) { is_counted[group] }
    }

    proof sizes_add_up(group_of, sizes, reached)
    proof count_same(group_of, group => is_among(group, reached), group => @is_behind(group, knot))
    prove every group in reached { sizes[group] >= 0 }
    prove reached.sum(group => sizes[group]) <= group_of.size
    totals.push(reached.sum(group => sizes[group]))
    for at, group in reached {
      invariant is_counted.size == sizes.size and every other, flag in is_counted {
        not flag or any i in at..reached.size { reached[i] == other }
      }

      is_counted[group] = false
    }
  }

  totals
}

// Returns a pair for each group and each mixture that waits for it.
fn Groups.waiters(self) -> List<(Int, Int)> {
  claim every pair in result {
    @knot_count <= pair.1 < @first_knot.size
      and any needed in @mixtures.key_at(pair.1 - @knot_count) { needed == pair.0 }
  }

  claim every at in 0..@mixtures.size, needed in @mixtures.key_at(at) {
    result.has((Int(needed), @knot_count + at))
  }

  var pairs = List<(Int, Int)>()
  for at in 0..@mixtures.size {
    for needed in @mixtures.key_at(at) { pairs.push((Int(needed), @knot_count + at)) }
  }

  pairs
}

fn count_members(group_of: [u32?], group_count: Size) -> List<Int> {
  proved require every each in group_of { each is not some(group) or group < group_count }
  claim result.size == group_count
  claim every group, size in result { size == group_of.count(each => is_group(each, group)) }

  var sizes = List.filled(group_count, 0)
  for each in group_of {
    if each is some(group) { sizes[group] += 1 }
  }

  sizes
}

spec fn is_group(each: u32?, group: Int) -> Bool { each is some(own) and own == group }

spec fn is_among(each: u32?, groups: [u32]) -> Bool { each is some(own) and groups.has(own) }

proof fn sizes_add_up(group_of: [u32?], sizes: [Int], groups: [u32]) {
  require every group, size in sizes { size == group_of.count(each => is_group(each, group)) }
  require every j, group in groups {
    group < sizes.size and every i in 0..j { groups[i] != group }
  }

  claim groups.sum(group => sizes[group]) == group_of.count(each => is_among(each, groups))

  if groups.last() is some(last) {
    earlier = groups[..groups.size - 1]
    sizes_add_up(group_of, sizes, earlier)
  }
}
