// What a checkpoint saves of a node.

// Nodes are numbered from 0.
pub type NodeId = Size

// A number for each node, which is 0 until it's set.
pub data Counts { by_node: Map<NodeId, Size> = Map() }

pub fn Counts.of(self, node: NodeId) -> Size { @by_node.get(node) else 0 }

pub fn Counts.set(edit self, node: NodeId, count: Size) { @by_node[node] = count }

// One line of a script can take 2^32 steps, and each rollback can lose them again, so a total may
// not fit in an Int.
pub type Steps = i128

// Messages between two nodes are received in order, so a count says which ones they are.
pub data State {
  actions: Size = 0,  // How far the node has got in its own part of the test run.
  steps: Steps = 0,   // Its units of work, plus the messages that it has sent and received.
  sent: Counts = Counts {},
  received: Counts = Counts {},
}
