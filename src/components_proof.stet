// Says what holds at each step of the search.
part of components

spec fn is_sound(search: Search, edges: [Edge]) -> Bool {
  has_places(search)
    and has_runs(search)
    and has_cursors(search, edges)
    and has_followed(search, edges)
    and every marks: List<Bool> {
      if spreads(edges, marks) { keeps_marks(search, marks) }
    }
}

spec fn has_places(search: Search) -> Bool {
  search.place.size == search.labels.size == search.next_edge.size
    and search.place.size < unset
    and search.count + search.open.size + search.place.count_of(unset) <= search.place.size
    and (every at, node in search.open {
      node < search.place.size and search.place[node] == at and search.labels[node] == unset
    })
    and every node, place in search.place {
      if search.labels[node] == unset {
        place == unset or (place < search.open.size and search.open[place] == node)
      } else {
        place != unset
          and search.labels[node] < search.count
          and search.next_edge[node] == chain_end
      }
    }
}

spec fn is_rising(places: [u32], end: Int) -> Bool {
  every j, place in places {
    place < end and every i in 0..j { places[i] < place }
  }
}

spec fn has_runs(search: Search) -> Bool {
  is_rising(search.starts, search.open.size)
    and is_rising(search.path, search.open.size)
    and (search.open.size == 0 or search.starts.first() == 0)
    and (every start in search.starts { search.path.has(start) })
    and every at, node in search.open {
      search.next_edge[node] == chain_end or any place in search.path { place == at }
    }
}

spec fn has_cursors(search: Search, edges: [Edge]) -> Bool {
  every node, at in search.next_edge {
    at == chain_end or (at < edges.size and edges[at].waiter == node)
  }
}

// An edge that has been followed leads to a component, or to its own run or a later one.
spec fn has_followed(search: Search, edges: [Edge]) -> Bool {
  every at, edge in edges {
    edge.waiter < search.labels.size
      and edge.needed < search.labels.size
      and if search.next_edge[edge.waiter] == chain_end or search.next_edge[edge.waiter] < at {
        search.place[edge.waiter] != unset
          and search.place[edge.needed] != unset
          and search.labels[edge.needed] <= search.labels[edge.waiter]
          and (search.labels[edge.needed] != unset or every start in search.starts {
            if start <= search.place[edge.waiter] { start <= search.place[edge.needed] }
          })
      }
  }
}

// Marks that spread can only stop at the start of a run.
spec fn keeps_marks(search: Search, marks: [Bool]) -> Bool {
  (every a, label in search.labels, b, other in search.labels {
    if label == other and label != unset { is_set(marks, a) == is_set(marks, b) }
  })
    and every i, early in search.open, j, late in search.open {
      if is_set(marks, early) and not is_set(marks, late) {
        any start in search.starts { i < start <= j }
      }
    }
}

// This falls with each edge that's followed.
spec fn edges_left(search: Search) -> Int {
  search.next_edge.sum(at => if at == chain_end { 0 } else { at + 1 })
}
