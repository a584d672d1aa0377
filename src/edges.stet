// Follows the edges of a graph in which most nodes have none.
import graph

pub type Edges<Node: Key + Copy + Owned> { targets: Map<Node, List<Node>> }

pub fn Edges.new<Node: Key + Copy + Owned>() -> Edges<Node> { Edges { targets: Map() } }

pub fn Edges.add(edit self, from: Node, take to: Node) { @targets.get_or_insert(from, []).push(to) }

pub fn Edges.leaving(self, from: Node) -> List<Node> { @targets.get(from) else [] }

// Returns the starts, and every node that they lead to.
pub fn Edges.reached_from(self, starts: [Node]) -> Set<Node> {
  graph.reachable(starts, node => @leaving(node))
}
