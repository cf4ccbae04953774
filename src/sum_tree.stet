// A list of counts that can add up the ones before an index, and search by that sum, in logarithmic
// time. Each walk takes the same number of steps and has no branch to mispredict, which a Fenwick
// tree's would.

// Node 1 is the root, and node n holds the sum of nodes 2n and 2n + 1. The counts start at node
// `width`, and are padded with zeros to a power of two.
pub type SumTree { pub readonly size: Size, width: Size, nodes: List<Int> }
  claim 1 <= @width and @size <= @width and @nodes.size == 2 * @width
  claim is_power_of_two(@width) and adds_up(@nodes)
  claim every node in @width + @size..@nodes.size { @nodes[node] == 0 }
  claim @nodes[1] == @nodes[@width..@width + @size].sum()

pub fn SumTree.of(counts: [Int]) -> SumTree {
  proved require counts.all(count => count >= 0) and counts.sum() <= Int.max_value()

  claim result.counts() == counts and result.total() == counts.sum()
  claim never panics

  var width = 1
  while width < counts.size { width *= 2 }
  var nodes = List.filled(2 * width, 0)
  nodes[width..width + counts.size].copy_from(counts)
  prove nodes[width..width + counts.size] == counts
  for node in reverse 1..width {
    invariant nodes[node..2 * node].sum() == counts.sum()
    invariant nodes.all(count => count >= 0)

    nodes[node] = nodes[2 * node] + nodes[2 * node + 1]
  }

  SumTree { size: counts.size, width, nodes }
}

pub fn SumTree.total(self) -> Int { @nodes[1] }
pub fn SumTree.counts(self) -> [Int] { @nodes[@width..@width + @size] }

pub fn SumTree.add(edit self, index: Int, amount: Int) {
  proved require 0 <= index < @size and -@counts()[index] <= amount <= Int.max_value() - @total()

  claim @counts() == (old self).counts().with_item_at(index, (old self).counts()[index] + amount)
  claim @total() == (old self).total() + amount
  claim never panics

  prove every each in 1..@nodes.size { @nodes[each] <= @nodes[1] }

  var node = @width + index
  while node >= 1 {
    invariant every each in 0..=node { @nodes[each] == (old @nodes)[each] }
    invariant every parent in 1..@width {
      @nodes[parent] + (if parent == node { amount } else { 0 })
        == @nodes[2 * parent] + @nodes[2 * parent + 1]
    }

    invariant node < @width or node == @width + index
    invariant @nodes.all(count => count >= 0) and (node == 0 or @nodes[node] + amount >= 0)
    invariant every leaf in @width..@nodes.size {
      @nodes[leaf]
        == (old @nodes)[leaf] + (if leaf == @width + index and node < leaf { amount } else { 0 })
    }

    @nodes[node] += amount
    node >>= 1
  }
}

pub fn SumTree.sum_before(self, index: Int) -> Int {
  proved require 0 <= index < @size

  claim result == @start(index) and 0 <= result <= @total() - @counts()[index]
  claim result == @counts()[..index].sum() by {
    starts_after_the_rest(@nodes, @width, @width + index)
  }

  claim never panics

  proof lies_within_root(@nodes, @width + index)
  var node = @width + index, sum = 0
  while node > 1 {
    invariant sum + start_of(@nodes, node) == @start(index)

    proof lies_within_root(@nodes, node / 2)
    sum += (node & 1) * @nodes[node - 1]
    node >>= 1
  }

  sum
}

// Lays the counts end to end, and returns the index of the one that covers `unit`, along with the
// sum of those before it.
pub fn SumTree.find(self, unit: Int) -> (Int, Int) {
  proved require 0 <= unit < @total()

  claim 0 <= result.0 < @size and result.1 == @start(result.0)
  claim 0 <= result.1 <= unit < result.1 + @counts()[result.0] <= @total()
  claim every index in 0..@size {
    if @start(index) <= unit < @start(index) + @counts()[index] { index == result.0 }
  }

  claim never panics

  var node = 1, sum = 0
  while node < @width {
    invariant 1 <= node < @nodes.size
      and sum == start_of(@nodes, node)
      and covers(@nodes, node, unit)

    proof lies_within_root(@nodes, 2 * node)
    left = @nodes[2 * node]
    goes_right = Int(sum + left <= unit)
    sum += goes_right * left
    node = 2 * node + goes_right
  }

  prove every leaf in @width..@nodes.size {
    if covers(@nodes, leaf, unit) { leaf == node }
  } by {
    never_overlap(@nodes, min(leaf, node), max(leaf, node), unit)
  }

  (node - @width, sum)
}

// The rest of this file is only for proofs.

// Where a count starts, when they're laid end to end.
pub spec fn SumTree.start(self, index: Int) -> Int { start_of(@nodes, @width + index) }

spec fn start_of(nodes: [Int], node: Int) -> Int {
  if node <= 1 or node >= nodes.size { return 0 }
  start_of(nodes, node / 2) + if node % 2 == 1 { nodes[node - 1] } else { 0 }
}

spec fn covers(nodes: [Int], node: Int, unit: Int) -> Bool {
  1 <= node < nodes.size and start_of(nodes, node) <= unit < start_of(nodes, node) + nodes[node]
}

spec fn adds_up(nodes: [Int]) -> Bool {
  nodes.size % 2 == 0
    and nodes.all(count => count >= 0)
    and every node in 1..nodes.size / 2 { nodes[node] == nodes[2 * node] + nodes[2 * node + 1] }
}

spec fn is_power_of_two(n: Int) -> Bool {
  n == 1 or (n > 1 and n % 2 == 0 and is_power_of_two(n / 2))
}

// A node starts after all of the others in its row of the tree, whose first node is `row`.
proof fn starts_after_the_rest(nodes: [Int], row: Int, node: Int) {
  require adds_up(nodes), is_power_of_two(row), row <= node < 2 * row <= nodes.size

  claim start_of(nodes, node) == nodes[row..node].sum()

  starts_after_its_neighbor(nodes, row, node)
  if node > row { starts_after_the_rest(nodes, row, node - 1) }
}

proof fn starts_after_its_neighbor(nodes: [Int], row: Int, node: Int) {
  require adds_up(nodes), is_power_of_two(row), row <= node < 2 * row <= nodes.size

  claim start_of(nodes, node)
    == if node == row { 0 } else { start_of(nodes, node - 1) + nodes[node - 1] }

  if row > 1 { starts_after_its_neighbor(nodes, row / 2, node / 2) }
}

proof fn lies_within_root(nodes: [Int], node: Int) {
  require adds_up(nodes), 1 <= node < nodes.size

  claim 0 <= start_of(nodes, node) <= nodes[1] - nodes[node]

  if node > 1 { lies_within_root(nodes, node / 2) }
}

// The range of `right` keeps it from being below `left` in the tree.
proof fn never_overlap(nodes: [Int], left: Int, right: Int, unit: Int) {
  require adds_up(nodes), left <= right < 2 * left
  require covers(nodes, left, unit), covers(nodes, right, unit)
  decreases right

  claim left == right

  if left < right / 2 * 2 { never_overlap(nodes, right / 2, left, unit) }
}
