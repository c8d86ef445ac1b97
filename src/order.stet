// Decides which items stayed put when a list was rearranged.

// `rank` is where the item used to be. Weights add up part by part, and the first part counts most.
pub data Item { rank: Size, weight: (Size, Size) }

// The weight of a run of items whose ranks rise, and the position of its last item.
data Run { weight: (Size, Size) = (0, 0), last: Size? = none }

// Returns whether each item is in the heaviest run of items that are still in their old order.
pub fn unmoved(items: [Item]) -> List<Bool> {
  // This is a Fenwick tree of the heaviest runs so far, by the rank that they end with.
  var tree = List.filled((items.map(item => item.rank).max() else 0) + 2, Run {})
  var previous = List<Size?>(), heaviest = Run {}
  for at, item in items {
    var below = Run {}, node: Int = item.rank
    while node > 0 {
      if tree[node].weight > below.weight { below = tree[node] }
      node -= node & -node
    }

    previous.push(below.last)
    run = Run { weight: (below.weight.0 + item.weight.0, below.weight.1 + item.weight.1), last: at }
    if run.weight > heaviest.weight { heaviest = run }
    node = item.rank + 1
    while node < tree.size {
      if run.weight > tree[node].weight { tree[node] = run }
      node += node & -node
    }
  }

  var stayed = List.filled(items.size, false), next = heaviest.last
  while next is some(at) {
    stayed[at] = true
    next = previous[at]
  }

  stayed
}
