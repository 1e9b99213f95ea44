// Pairs up the nodes of a graph, serving the lower numbers first.
//
// Each node in turn gets a partner if that's possible while every earlier node that has one keeps
// one, though perhaps not the same. The sets of nodes that can all be paired at once form a
// matroid, so this also makes as many pairs as there can be. The graph library's matching has no
// priorities.
import graph { Graph }

pub type Matching { pub readonly partners: List<Size?> }
  // No node is its own partner, or the partner of two others.
  claim every node, partner in @partners {
    if partner is some(other) {
      other < @partners.size and other != node and @partners[other] == node
    }
  }

// Pairs two nodes, and leaves any partners that they had single.
fn Matching.join(edit self, a: Size, b: Size) {
  require a < @partners.size, b < @partners.size, a != b

  if @partners[a] is some(former) { @partners[former] = none }
  if @partners[b] is some(former) { @partners[former] = none }
  @partners[a] = b
  @partners[b] = a
}

// `edges` has each edge in both directions. Of its free neighbors, a node takes the best by
// `score`.
pub fn by_priority(edges: Graph, score: fn(Size, Size) -> Int) -> Matching {
  var matching = Matching { partners: List.filled(edges.node_count, none) }
  var is_settled = List.filled(edges.node_count, false)
  for node in 0..edges.node_count {
    if matching.partners[node] is not none { continue }
    free = edges.successors(node).filter(other => matching.partners[other] is none)
    if free.max_by(other => score(node, other)) is some(best) {
      matching.join(node, best)
      continue
    }

    var search = Search(node, edges.node_count)
    if search.find_path(edges, matching, is_settled) is some(end) {
      search.swap_partners(edit matching, end)
    } else {
      // No later search can succeed by way of these nodes either.
      for other in 0..edges.node_count {
        if search.is_outer[other] or search.parents[other] is not none { is_settled[other] = true }
      }
    }
  }

  matching
}

// Edmonds's blossom search, along paths from `root` whose edges are unpaired and paired by turns.
// A node is outer if such a path ends in its paired edge, so that swapping along it frees the node.
// A blossom is an odd cycle, all of whose nodes are outer, and is treated as one node: its base.
type Search {
  root: Size,
  parents: List<Size?>,  // The next node toward the root, by an unpaired edge.
  bases: List<Size>,
  is_outer: List<Bool>,
  queue: Deque<Size> = Deque(),
}

fn Search.new(root: Size, node_count: Size) -> Search {
  var search = Search {
    root,
    parents: List.filled(node_count, none),
    bases: List.filled_by(node_count, node => node),
    is_outer: List.filled(node_count, false),
  }

  search.mark_outer(root)
  search
}

fn Search.mark_outer(edit self, node: Size) {
  if @is_outer[node] { return }
  @is_outer[node] = true
  @queue.push_back(node)
}

// Returns the far end of a path. That node is single, or else its partner comes after the root, and
// so has to give way.
fn Search.find_path(edit self, edges: Graph, matching: Matching, is_settled: [Bool]) -> Size? {
  while @queue.pop_front() is some(node) {
    if node > @root { return matching.partners[node] }
    for other in edges.successors(node) {
      if is_settled[other] or @bases[other] == @bases[node] { continue }
      if @is_outer[other] {
        @shrink_blossom(matching, node, other)
      } else if @parents[other] is none {
        @parents[other] = node
        @mark_outer(matching.partners[other] else return other)
      }
    }
  }

  none
}

// Shrinks the cycle that's closed by the edge between two outer nodes.
fn Search.shrink_blossom(edit self, matching: Matching, a: Size, b: Size) {
  base = @common_base(matching, a, b)
  var is_inside = List.filled(@bases.size, false)
  for (start, across) in [(a, b), (b, a)] {
    var node = start, previous = across
    while @bases[node] != base {
      partner = matching.partners[node] else panic("only the root is single")
      is_inside[@bases[node]] = true
      is_inside[@bases[partner]] = true
      @parents[node] = previous  // This lets a path go the other way around the cycle.
      previous = partner
      node = @parent_of(partner)
    }
  }

  for node in 0..@bases.size {
    if is_inside[@bases[node]] {
      @bases[node] = base
      @mark_outer(node)
    }
  }
}

// Returns where the paths from two outer nodes to the root meet.
fn Search.common_base(self, matching: Matching, a: Size, b: Size) -> Size {
  var above_a = Set.of([@root]), base = @bases[a]
  while above_a.add(base) { base = @base_above(matching, base) }

  base = @bases[b]
  while not above_a.has(base) { base = @base_above(matching, base) }
  base
}

fn Search.base_above(self, matching: Matching, base: Size) -> Size {
  @bases[@parent_of(matching.partners[base] else panic("only the root is single"))]
}

fn Search.parent_of(self, node: Size) -> Size {
  @parents[node] else panic("an outer node's partner has a parent")
}

// Makes pairs of the unpaired edges on the path from `end` to the root.
fn Search.swap_partners(self, edit matching: Matching, end: Size) {
  var next: Size? = end
  while next is some(node) {
    parent = @parent_of(node)
    next = matching.partners[parent]
    matching.join(node, parent)
  }
}
