// Numbers the different ways in which nodes are held up, and counts the threads behind each root.
// blame.stet says what a root is.
must only panic explicitly

import graph
import ./positions { position, too_large }

// The nodes in group k are behind root k alone. The groups after those are behind several roots.
pub type Groups {
  pub readonly root_count: Size,
  pub readonly first_root: List<u32>,
  // The groups that each of the later groups waits for, in order.
  mixtures: Set<List<u32>>,
  // For each group, a flag for each root that it's behind.
  roots: ProofOnly<List<List<Bool>>>,
}
  claim @first_root.size == @root_count + @mixtures.size == @roots.size
  claim every group in 0..@root_count, root in 0..@root_count {
    has(@roots, group, root) == (group == root)
  }
  claim every at in 0..@mixtures.size, needed in @mixtures.key_at(at) { needed < @root_count + at }
  claim every at in 0..@mixtures.size, root in 0..@root_count {
    has(@roots, @root_count + at, root)
      == any needed in @mixtures.key_at(at) { has(@roots, needed, root) }
  }
  claim every group, first in @first_root {
    first < @root_count
      and has(@roots, group, first)
      and (every root in 0..first { not has(@roots, group, root) })
      and (group < @root_count or any root in first + 1..@root_count { has(@roots, group, root) })
  }

spec fn has(roots: [List<Bool>], group: Int, root: Int) -> Bool {
  0 <= group < roots.size and 0 <= root < roots[group].size and roots[group][root]
}

pub spec fn Groups.is_behind(self, group: u32?, root: Int) -> Bool {
  group is some(at) and has(@roots, at, root)
}

// The earlier groups are all still there, and behind the same roots.
pub spec fn Groups.extends(self, earlier: Groups) -> Bool {
  @root_count == earlier.root_count
    and @first_root.size >= earlier.first_root.size
    and every group in 0..earlier.first_root.size, root in 0..@root_count {
      has(@roots, group, root) == has(earlier.roots, group, root)
    }
}

pub spec fn Groups.is_union(self, group: u32, needed: [u32]) -> Bool {
  group < @first_root.size
    and every root in 0..@root_count { has(@roots, group, root) == has_any(@roots, needed, root) }
}

spec fn has_any(roots: [List<Bool>], groups: [u32], root: Int) -> Bool {
  any group in groups { has(roots, group, root) }
}

spec fn only(root_count: Int, root: Int) -> [Bool] {
  range_list(0, root_count).map(other => other == root)
}

pub fn Groups.new(root_count: Size) -> Groups {
  claim result.root_count == root_count

  Groups {
    root_count,
    first_root: List.filled_by(root_count, root => position(root)),
    mixtures: Set(),
    roots: proof_only(range_list(0, root_count).map(root => only(root_count, root))),
  }
}

// Returns the group for nodes that wait for these groups.
pub fn Groups.behind(edit self, edit needed: List<u32>) -> u32 {
  proved require needed.size > 0, every group in needed { group < @first_root.size }
  claim @extends(old self), @is_union(result, old needed)
  claim never panics except [too_large]

  needed.sort()
  needed.dedup()
  prove every root in 0..@root_count {
    has_any(@roots, needed, root) == has_any(@roots, old needed, root)
  }

  if needed is [single] { return single }
  if @mixtures.position(needed) is some(known) { return position(@root_count + known) }

  first = needed.map(group => @first_root[group]).min() else panic("it waits for some group")
  prove needed.size >= 2 and needed[0] != needed[1]
  prove has_any(@roots, needed, first)
    and every root in 0..first { not has_any(@roots, needed, root) }
  prove any root in first + 1..@root_count { has_any(@roots, needed, root) }
  @roots =
    proof_only(@roots + [range_list(0, @root_count).map(root => has_any(@roots, needed, root))])
  @first_root.push(first)
  @mixtures.add(needed)
  position(@first_root.size - 1)
}

// Given each thread's group, returns how many threads are behind each root.
// blame.stet says what a root is.
pub fn Groups.totals(self, group_of: [u32?]) -> List<Int> {
  proved require every each in group_of { each is not some(group) or group < @first_root.size }
  claim result.size == @root_count
  claim every root, total in result { total == group_of.count(group => @is_behind(group, root)) }

  sizes = count_members(group_of, @first_root.size)
  pairs = @waiters()
  waiters = graph.Graph.from_edges(sizes.size, pairs) else too_large()
  var is_counted = List.filled(sizes.size, false), totals = List<Int>()
  for root in 0..@root_count {
    invariant is_counted.size == sizes.size and not is_counted.has(true)
    invariant totals.size == root
      and every done, total in totals { total == group_of.count(group => @is_behind(group, done)) }

    // allow(slow-guard): the list that the guard loops over has one item.
    reached = waiters.mark_reached(edit is_counted, [root], (_, _) => true)
    prove every i in 0..reached.size { has(@roots, reached[i], root) }
    prove every group in 0..sizes.size { is_counted[group] == reached.has(u32(group)) }
    prove every pair in pairs {
      if is_counted[pair.0] { is_counted[pair.1] }
    }

    prove every group in 0..sizes.size {
      if has(@roots, group, root) { is_counted[group] }
    }

    proof sizes_add_up(group_of, sizes, reached)
    proof count_same(group_of, group => is_among(group, reached), group => @is_behind(group, root))
    prove every group in reached { sizes[group] >= 0 }
    prove reached.sum(group => sizes[group]) <= group_of.size
    totals.push(reached.sum(group => sizes[group]))
    for at, group in reached {
      invariant is_counted.size == sizes.size and every other, flag in is_counted {
        not flag or any i in at..reached.size { reached[i] == other }
      }

      is_counted[group] = false
    }
  }

  totals
}

// Returns a pair for each group and each mixture that waits for it.
fn Groups.waiters(self) -> List<(Int, Int)> {
  claim every pair in result {
    @root_count <= pair.1 < @first_root.size
      and any needed in @mixtures.key_at(pair.1 - @root_count) { needed == pair.0 }
  }

  claim every at in 0..@mixtures.size, needed in @mixtures.key_at(at) {
    result.has((Int(needed), @root_count + at))
  }

  var pairs = List<(Int, Int)>()
  for at in 0..@mixtures.size {
    for needed in @mixtures.key_at(at) { pairs.push((Int(needed), @root_count + at)) }
  }

  pairs
}

fn count_members(group_of: [u32?], group_count: Size) -> List<Int> {
  proved require every each in group_of { each is not some(group) or group < group_count }
  claim result.size == group_count
  claim every group, size in result { size == group_of.count(each => is_group(each, group)) }

  var sizes = List.filled(group_count, 0)
  for each in group_of {
    if each is some(group) { sizes[group] += 1 }
  }

  sizes
}

spec fn is_group(each: u32?, group: Int) -> Bool { each is some(own) and own == group }

spec fn is_among(each: u32?, groups: [u32]) -> Bool { each is some(own) and groups.has(own) }

proof fn sizes_add_up(group_of: [u32?], sizes: [Int], groups: [u32]) {
  require every group, size in sizes { size == group_of.count(each => is_group(each, group)) }
  require every j, group in groups {
    group < sizes.size and every i in 0..j { groups[i] != group }
  }

  claim groups.sum(group => sizes[group]) == group_of.count(each => is_among(each, groups))

  if groups.last() is some(last) {
    earlier = groups[..groups.size - 1]
    sizes_add_up(group_of, sizes, earlier)
  }
}
