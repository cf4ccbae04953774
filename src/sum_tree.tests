test "a tree agrees with a plain list" (start: [u8], additions: [(Size, u8)]) {
  var counts = start.map(Int) + [0]
  var tree = SumTree.of(counts)
  for (pick, amount) in additions {
    tree.add(pick % counts.size, amount)
    counts[pick % counts.size] += amount
  }

  expect tree.total() == counts.sum()
  expect tree.counts() == counts
  for index, count in counts {
    before = counts[..index].sum()
    expect tree.sum_before(index) == before
    if count == 0 { continue }
    expect tree.find(before) == (index, before)
    expect tree.find(before + count - 1) == (index, before)
  }
}
