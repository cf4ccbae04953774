// A list of counts that can add up the ones before an index, and search by that sum, in logarithmic
// time. Each walk takes the same number of steps and has no branch to mispredict, which a Fenwick
// tree's would.

// Node 1 is the root, and node n holds the sum of nodes 2n and 2n + 1. The counts are the last
// `width` nodes, padded with zeros to a power of two.
pub type SumTree { width: Size, nodes: List<Int> }

pub fn SumTree.of(counts: [Int]) -> SumTree {
  var width = 1
  while width < counts.size { width *= 2 }
  var nodes = List.filled(2 * width, 0)
  nodes[width..width + counts.size].copy_from(counts)
  for node in reverse 1..width { nodes[node] = nodes[2 * node] + nodes[2 * node + 1] }
  SumTree { width, nodes }
}

pub fn SumTree.total(self) -> Int { @nodes[1] }

// The counts, and then the padding.
pub fn SumTree.counts(self) -> [Int] { @nodes[@width..] }

pub fn SumTree.add(edit self, index: Int, amount: Int) {
  var node = @width + index
  while node >= 1 {
    @nodes[node] += amount
    node >>= 1
  }
}

pub fn SumTree.sum_before(self, index: Int) -> Int {
  var node = @width + index, sum = 0
  while node > 1 {
    sum += (node & 1) * @nodes[node - 1]
    node >>= 1
  }

  sum
}

// Lays the counts end to end, and returns the index of the one that covers `unit`, along with the
// sum of those before it.
pub fn SumTree.find(self, unit: Int) -> (Int, Int) {
  var node = 1, sum = 0
  while node < @width {
    left = @nodes[2 * node]
    goes_right = Int(sum + left <= unit)
    sum += goes_right * left
    node = 2 * node + goes_right
  }

  (node - @width, sum)
}
