// Decides which items stayed put when a list was rearranged.

// `rank` is where the item used to be. Weights add up part by part, and the first part counts most.
pub data Item { rank: Size, weight: (Size, Size) }

// The weight of a run of items whose ranks rise, and the position of its last item.
data Run { weight: (Size, Size) = (0, 0), last: Size? = none }

// Says that a run is empty, or ends among the first `count` items with a rank below `rank`.
spec fn ends_below(last: Size?, items: [Item], count: Int, rank: Int) -> Bool {
  if last is some(at) { at < min(count, items.size) and items[at].rank < rank }
}

// Returns the item before each one in the heaviest run that ends with it, and the last item of the
// heaviest run of all.
fn heaviest_runs(items: [Item]) -> (List<Size?>, Size?) {
  claim result.0.size == items.size
  claim every at in 0..items.size { ends_below(result.0[at], items, at, items[at].rank) }

  // This is a Fenwick tree of the heaviest runs so far, by the rank that they end with.
  var tree = List.filled((items.map(item => item.rank).max() else 0) + 2, Run {})
  var previous = List<Size?>(), heaviest = Run {}
  for at, item in items {
    invariant previous.size == at
    invariant every done in 0..at { ends_below(previous[done], items, done, items[done].rank) }
    invariant every rank in 0..tree.size { ends_below(tree[rank].last, items, at, rank) }

    var below = Run {}, node: Int = item.rank
    while node > 0 {
      invariant node <= item.rank and ends_below(below.last, items, at, item.rank)

      if tree[node].weight > below.weight { below = tree[node] }
      node -= node & -node
    }

    previous.push(below.last)
    run = Run { weight: (below.weight.0 + item.weight.0, below.weight.1 + item.weight.1), last: at }
    if run.weight > heaviest.weight { heaviest = run }
    node = item.rank + 1
    while node < tree.size {
      invariant node > item.rank

      if run.weight > tree[node].weight { tree[node] = run }
      node += node & -node
    }
  }

  (previous, heaviest.last)
}

// Returns whether each item is in the heaviest run of items that are still in their old order.
pub fn unmoved(items: [Item]) -> List<Bool> {
  claim result.size == items.size
  claim every j in 0..items.size {
    every i in 0..j {
      if result[i] and result[j] { items[i].rank < items[j].rank }
    }
  }

  claim if every at in 1..items.size { items[at - 1].rank < items[at].rank } {
    every has_stayed in result { has_stayed }
  }

  is_in_order = every at in 1..items.size { items[at - 1].rank < items[at].rank }
  if is_in_order { return List.filled(items.size, true) }

  (previous, last) = heaviest_runs(items)
  var stayed = List.filled(items.size, false), next = last
  while next is some(at) {
    invariant every j in 0..items.size {
      if stayed[j] { ends_below(next, items, j, items[j].rank) }
    }

    stayed[at] = true
    next = previous[at]
  }

  stayed
}
