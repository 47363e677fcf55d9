// Shows that each component's group is behind just the roots that its nodes lead to.
part of blame

spec fn is_traceable(edges: [Edge], found: Components, root_of: [u32?], root_count: Int) -> Bool {
  root_of.size <= found.labels.size <= 1 << 32
    and (every label in found.labels { label < found.count })
    and are_in_order(edges, found.labels)
    and are_connected(edges, found.labels)
    and (every each in root_of { each is not some(root) or root < root_count })
    and every edge in edges { edge.waiter >= root_of.size or root_of[edge.waiter] is none }
}

spec fn has_groups(groups: Groups, group_of: [u32?]) -> Bool {
  every each in group_of { each is not some(group) or group < groups.first_root.size }
}

spec fn group_at(found: Components, group_of: [u32?], node: Int) -> u32? {
  label = found.labels.get(node) else return none
  if label < group_of.size { group_of[label] } else { none }
}

spec fn has_roots(found: Components, root_of: [u32?], group_of: [u32?]) -> Bool {
  every thread, root in root_of { root is none or group_at(found, group_of, thread) == root }
}

// No node is said to be behind a root that it doesn't lead to.
spec fn is_justified(
  edges: [Edge],
  found: Components,
  root_of: [u32?],
  groups: Groups,
  group_of: [u32?],
) -> Bool {
  every node in 0..found.labels.size, root in 0..groups.root_count {
    if groups.is_behind(group_at(found, group_of, node), root) {
      leads_to(edges, root_of, node, root)
    }
  }
}

// Each node in the first `done` components is behind all that it waits for is behind.
spec fn is_passed_on(
  edges: [Edge],
  found: Components,
  groups: Groups,
  group_of: [u32?],
  done: Int,
) -> Bool {
  every edge in edges, root in 0..groups.root_count {
    if found.labels.get(edge.waiter) is some(label)
        and label < done
        and groups.is_behind(group_at(found, group_of, edge.needed), root) {
      groups.is_behind(group_at(found, group_of, edge.waiter), root)
    }
  }
}

proof fn roots_are_alone(edges: [Edge], found: Components, root_of: [u32?], root_count: Int) {
  require is_traceable(edges, found, root_of, root_count)
  claim every thread, root in root_of, node, label in found.labels {
    if root is not none and label == found.labels[thread] { node == thread }
  }

  prove every thread, root in root_of, node, label in found.labels {
    if root is not none and label == found.labels[thread] { node == thread }
  } by {
    others = range_list(0, found.labels.size).map(other => other != thread)
    prove spreads(edges, others)
    prove is_set(others, node) == is_set(others, thread)
  }
}

proof fn roots_lead_to_themselves(
  edges: [Edge],
  found: Components,
  root_of: [u32?],
  groups: Groups,
  group_of: [u32?],
) {
  require is_traceable(edges, found, root_of, groups.root_count)
  require every label, group in group_of {
    group is none or any thread, root in root_of { found.labels[thread] == label and root == group }
  }

  claim is_justified(edges, found, root_of, groups, group_of)
}

proof fn blame_is_passed_on(
  edges: [Edge],
  found: Components,
  root_of: [u32?],
  earlier: Groups,
  group_of: [u32?],
  component: Int,
  needed: [u32],
  groups: Groups,
  group: u32,
) {
  require is_traceable(edges, found, root_of, earlier.root_count),
    group_of.size == found.count,
    0 <= component < found.count
  require has_groups(earlier, group_of), has_roots(found, root_of, group_of)
  require is_justified(edges, found, root_of, earlier, group_of),
    is_passed_on(edges, found, earlier, group_of, component)
  require needed.size > 0,
    every each in needed {
      any edge in edges {
        found.labels[edge.waiter] == component and group_of[found.labels[edge.needed]] == each
      }
    }

  require every edge in edges {
    if found.labels[edge.waiter] == component
        and group_of[found.labels[edge.needed]] is some(each) {
      needed.has(each)
    }
  }

  require groups.extends(earlier), groups.is_union(group, needed)
  claim has_roots(found, root_of, group_of.with_item_at(component, group))
  claim is_justified(edges, found, root_of, groups, group_of.with_item_at(component, group))
  claim is_passed_on(edges, found, groups, group_of.with_item_at(component, group), component + 1)

  roots_are_alone(edges, found, root_of, groups.root_count)
}

proof fn nothing_is_missed(
  edges: [Edge],
  found: Components,
  root_of: [u32?],
  groups: Groups,
  group_of: [u32?],
) {
  require is_traceable(edges, found, root_of, groups.root_count),
    has_roots(found, root_of, group_of)
  require is_passed_on(edges, found, groups, group_of, found.count)
  claim every node in 0..found.labels.size, root in 0..groups.root_count {
    if leads_to(edges, root_of, node, root) {
      groups.is_behind(group_at(found, group_of, node), root)
    }
  }

  prove every node in 0..found.labels.size, root in 0..groups.root_count {
    if leads_to(edges, root_of, node, root) {
      groups.is_behind(group_at(found, group_of, node), root)
    }
  } by {
    marks = range_list(0, found.labels.size)
      .map(other => groups.is_behind(group_at(found, group_of, other), root))
    prove spreads(edges, marks)
    prove marks_root(root_of, root, marks)
    prove is_set(marks, node)
  }
}
