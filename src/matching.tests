import random

fn graph_of(node_count: Size, edges: [(Int, Int)]) -> Graph {
  both_ways = edges.flat_map(((a, b)) => [(a, b), (b, a)])
  Graph.from_edges(node_count, both_ways) else panic("the edges are in range")
}

fn partners_in(node_count: Size, edges: [(Int, Int)]) -> List<Int> {
  matching = by_priority(graph_of(node_count, edges), (_, other) => -other)
  matching.partners.map(partner => if partner is some(other) { Int(other) } else { -1 })
}

fn random_edges(edit rng: random.Rng, node_count: Size, count: Int) -> List<(Int, Int)> {
  var edges = List<(Int, Int)>()
  for _ in 0..count {
    a = rng.below(node_count)
    b = rng.below(node_count)
    if a != b { edges.push((a, b)) }
  }

  edges
}

test "a node takes its best free neighbor" {
  edges = graph_of(4, [(0, 1), (0, 2), (0, 3), (1, 3), (2, 3)])
  expect by_priority(edges, (_, other) => if other == 2 { 1 } else { 0 }).partners[0] == 2
}

test "an earlier node changes partners so that another can have one" {
  expect partners_in(4, [(0, 1), (0, 3), (1, 2)]) == [3, 2, 1, 0]
}

test "a later node gives up its partner to an earlier one" {
  matching = by_priority(graph_of(3, [(0, 1), (0, 2)]), (_, other) => other)
  expect matching.partners == [1, 0, none]
}

test "a path may go around an odd cycle" {
  expect partners_in(6, [(0, 1), (2, 3), (4, 0), (1, 2), (3, 4), (0, 5)]) == [5, 2, 1, 4, 3, 0]
}

// Tries every matching, and returns the best set of paired nodes: node 0 counts most, and so on.
fn best_served(edges: [(Int, Int)], take served: List<Bool>) -> List<Bool> {
  var best = copy served
  for index, (a, b) in edges {
    if served[a] or served[b] { continue }
    var more = copy served
    more[a] = true
    more[b] = true
    found = best_served(edges[index + 1..], more)
    if found > best { best = found }
  }

  best
}

test "the nodes that are served are the best of all possible matchings" {
  var rng = random.new(1)
  for _ in 0..3000 {
    node_count = 1 + rng.below(12)
    count = rng.below(2 * node_count)
    edges = random_edges(edit rng, node_count, count)
    scores = List.filled_by(node_count, _ => rng.below(100))
    matching = by_priority(graph_of(node_count, edges), (_, other) => scores[other])
    expect matching.partners.map(partner => partner is not none)
      == best_served(edges, List.filled(node_count, false))
  }
}

test "a large graph gets as many pairs as the library finds, all along its edges" {
  var rng = random.new(2)
  for round in 0..200 {
    edges = random_edges(edit rng, 301, 200 + 4 * round)
    partners = partners_in(301, edges)
    network = graph.Network.from_edges(301, edges) else panic("the edges are in range")
    expect partners.count(other => other >= 0)
      == network.maximum_matching().count(other => other is not none)
    for node, other in partners {
      expect other == -1 or edges.has((node, other)) or edges.has((other, node))
    }
  }
}
