// Follows the edges of a graph in which most nodes have none.
import graph

pub type Edges<Node: Key + Copy + Owned> { targets: Map<Node, List<Node>> }

pub spec fn Edges.has(self, from: Node, to: Node) -> Bool {
  @targets.get(from) is some(targets) and targets.has(to)
}

// Whether a path of this many edges leads from one node to the other.
pub spec fn Edges.has_path(self, from: Node, to: Node, length: Int) -> Bool {
  decreases length

  if length <= 0 { return from == to }
  any next: Node { @has(from, next) and @has_path(next, to, length - 1) }
}

// `any length: Int` would only cover 64 bits, so a proof couldn't always add one more edge to a
// path. An Int in a spec record has no limit.
pub spec data Chain { length: Int }

pub spec fn Edges.reaches(self, from: Node, to: Node) -> Bool {
  any chain: Chain { @has_path(from, to, chain.length) }
}

pub fn Edges.new<Node: Key + Copy + Owned>() -> Edges<Node> {
  claim every from: Node {
    every to: Node { not result.has(from, to) }
  }

  Edges { targets: Map() }
}

pub fn Edges.add(edit self, from: Node, to: Node) {
  claim every a: Node {
    every b: Node {
      @has(a, b) == ((old self).has(a, b) or (a == from and b == to))
    }
  }

  @targets.get_or_insert(from, []).push(to)
}

pub fn Edges.leaving(self, from: Node) -> List<Node> {
  claim every to: Node { result.has(to) == @has(from, to) }

  @targets.get(from) else []
}

pub fn Edges.has_any_from(self, from: Node) -> Bool {
  claim result == any to: Node { @has(from, to) }

  @targets.get(from) is some(targets) and targets.first() is not none
}

// Returns the starts, and every node that they lead to.
pub fn Edges.reached_from(self, starts: [Node]) -> Set<Node> {
  claim every node: Node {
    result.has(node) == any start in starts { @reaches(start, node) }
  }

  reached = graph.reachable(starts, node => @targets.get(node) else [])
  prove every node in reached {
    any start in starts { @reaches(start, node) }
  } by {
    if reached.keys().find(node) is some(at) { all_are_reached(self, reached.keys(), starts, at) }
  }

  prove every start in starts {
    every node: Node {
      every chain: Chain {
        if @has_path(start, node, chain.length) { reached.has(node) }
      }
    }
  } by {
    paths_stay_inside(self, reached, start, node, chain.length)
  }

  reached
}

// Each start has a rank. Returns the least rank among the starts that lead to each node.
pub fn Edges.least_ranks(self, starts: [(Node, Int)]) -> Map<Node, Int> {
  claim every node, rank in result {
    any start in starts { start.1 == rank and @reaches(start.0, node) }
  }

  claim every start in starts {
    every node: Node {
      if @reaches(start.0, node) { is_ranked_by(result, node, start.1) }
    }
  }

  // With the least first, a node never needs another rank, so each edge is followed only once.
  sorted = starts.sorted_by(start => start.1)
  var ranks = Map<Node, Int>()
  for at, start in sorted {
    invariant every node, rank in ranks {
      any i in 0..at { sorted[i].1 == rank and @reaches(sorted[i].0, node) }
    }

    invariant every i in 0..at { is_ranked_by(ranks, sorted[i].0, sorted[i].1) }

    // This is why a later start can stop at the nodes that already have a rank.
    invariant @never_raise(ranks)

    @spread(edit ranks, start.0, start.1)
  }

  prove every start in starts {
    every node: Node {
      every chain: Chain {
        if @has_path(start.0, node, chain.length) { is_ranked_by(ranks, node, start.1) }
      }
    }
  } by {
    paths_never_raise(self, ranks, start.0, node, start.1, chain.length)
  }

  ranks
}

// Whether the node has a rank, which is no more than this.
pub spec fn is_ranked_by<Node: Key + Copy + Owned>(
  ranks: Map<Node, Int>,
  node: Node,
  most: Int,
) -> Bool {
  ranks.get(node) is some(rank) and rank <= most
}

// Whether each edge from a node with a rank leads to one whose rank is no higher.
spec fn Edges.never_raise(self, ranks: Map<Node, Int>) -> Bool {
  every node, rank in ranks {
    every next: Node {
      if @has(node, next) { is_ranked_by(ranks, next, rank) }
    }
  }
}

// Gives the rank to the start and all that it leads to, apart from those that already have one.
fn Edges.spread(self, edit ranks: Map<Node, Int>, start: Node, rank: Int) {
  proved require @never_raise(ranks) and every _, given in ranks { given <= rank }
  claim @never_raise(ranks) and is_ranked_by(ranks, start, rank)
  claim every node, given in old ranks { ranks.get(node) == given }
  claim every node, given in ranks {
    (old ranks).has(node) or (given == rank and @reaches(start, node))
  }

  // In a long chain, this saves all but one start a search.
  if ranks.has(start) { return }

  reached = graph.reachable([start], node => if ranks.has(node) { [] } else { @leaving(node) })
  prove every node in reached { @reaches(start, node) } by {
    if reached.keys().find(node) is some(at) { all_are_reached(self, reached.keys(), [start], at) }
  }

  prove every node in reached {
    every next: Node {
      if not ranks.has(node) and @has(node, next) { reached.has(next) }
    }
  }

  for node in reached {
    invariant every other: Node {
      ranks.get(other)
        == if (old ranks).has(other) or not reached.has(other) or _rest.has(other) {
          (old ranks).get(other)
        } else {
          rank
        }
    }

    if not ranks.has(node) { ranks[node] = rank }
  }
}

proof fn paths_never_raise<Node: Key + Copy + Owned>(
  edges: Edges<Node>,
  ranks: Map<Node, Int>,
  from: Node,
  to: Node,
  most: Int,
  length: Int,
) {
  require edges.never_raise(ranks)
  claim if is_ranked_by(ranks, from, most) and edges.has_path(from, to, length) {
    is_ranked_by(ranks, to, most)
  }

  decreases length

  if length > 0 {
    prove every next: Node {
      if is_ranked_by(ranks, next, most) and edges.has_path(next, to, length - 1) {
        is_ranked_by(ranks, to, most)
      }
    } by {
      paths_never_raise(edges, ranks, next, to, most, length - 1)
    }
  }
}

proof fn all_are_reached<Node: Key + Copy + Owned>(
  edges: Edges<Node>,
  found: [Node],
  starts: [Node],
  at: Int,
) {
  require 0 <= at < found.size
  require every i, node in found {
    starts.has(node) or any earlier in 0..i { edges.has(found[earlier], node) }
  }

  claim any start in starts { edges.reaches(start, found[at]) }
  decreases at

  reaches_itself(edges, found[at])
  prove every earlier in 0..at {
    if edges.has(found[earlier], found[at]) {
      any start in starts { edges.reaches(start, found[at]) }
    }
  } by {
    all_are_reached(edges, found, starts, earlier)
    prove every start in starts {
      every chain: Chain {
        if edges.has_path(start, found[earlier], chain.length) { edges.reaches(start, found[at]) }
      }
    } by {
      path_goes_on(edges, start, found[earlier], found[at], max(chain.length, 0))
    }
  }
}

proof fn reaches_itself<Node: Key + Copy + Owned>(edges: Edges<Node>, node: Node) {
  claim edges.reaches(node, node)
}

proof fn path_goes_on<Node: Key + Copy + Owned>(
  edges: Edges<Node>,
  from: Node,
  via: Node,
  to: Node,
  length: Int,
) {
  require length >= 0, edges.has(via, to)
  claim if edges.has_path(from, via, length) { edges.has_path(from, to, length + 1) }
  decreases length

  if length > 0 {
    prove every next: Node {
      if edges.has_path(next, via, length - 1) { edges.has_path(next, to, length) }
    } by {
      path_goes_on(edges, next, via, to, length - 1)
    }
  }
}

proof fn paths_stay_inside<Node: Key + Copy + Owned>(
  edges: Edges<Node>,
  inside: Set<Node>,
  from: Node,
  to: Node,
  length: Int,
) {
  require every node in inside {
    every next: Node {
      if edges.has(node, next) { inside.has(next) }
    }
  }

  claim if inside.has(from) and edges.has_path(from, to, length) { inside.has(to) }
  decreases length

  if length > 0 {
    prove every next: Node {
      if inside.has(next) and edges.has_path(next, to, length - 1) { inside.has(to) }
    } by {
      paths_stay_inside(edges, inside, next, to, length - 1)
    }
  }
}

pub proof fn reaching_turns_round<Node: Key + Copy + Owned>(
  edges: Edges<Node>,
  reversed: Edges<Node>,
  from: Node,
  to: Node,
) {
  require every a: Node {
    every b: Node { edges.has(a, b) == reversed.has(b, a) }
  }

  claim edges.reaches(from, to) == reversed.reaches(to, from)

  prove every chain: Chain {
    edges.has_path(from, to, chain.length) == reversed.has_path(to, from, chain.length)
  } by {
    path_turns_round(edges, reversed, from, to, chain.length)

    // The same goes the other way.
    path_turns_round(reversed, edges, to, from, chain.length)
  }
}

proof fn path_turns_round<Node: Key + Copy + Owned>(
  edges: Edges<Node>,
  reversed: Edges<Node>,
  from: Node,
  to: Node,
  length: Int,
) {
  require every a: Node {
    every b: Node { edges.has(a, b) == reversed.has(b, a) }
  }

  claim if edges.has_path(from, to, length) { reversed.has_path(to, from, length) }
  decreases length

  if length > 0 {
    prove every next: Node {
      if edges.has(from, next) and edges.has_path(next, to, length - 1) {
        reversed.has_path(to, from, length)
      }
    } by {
      path_turns_round(edges, reversed, next, to, length - 1)
      path_goes_on(reversed, to, next, from, length - 1)
    }
  }
}
