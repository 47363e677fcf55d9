import ./small_graphs { node_count, random_graph, reached }

test "nodes share a component just when each leads to the other, and what's needed comes first" {
  for seed in 0..1000 {
    graph = random_graph(u64(seed))
    found = of(graph.edges, node_count)
    leads = List.filled_by(node_count, node => reached(graph, node, _ => true))
    for a, label in found.labels {
      for b, other in found.labels {
        expect (label == other) == (leads[a][b] and leads[b][a])
        if leads[a][b] { expect other <= label }
      }
    }

    expect Set.of(found.labels).size == found.count
  }
}
