test "the first part of a weight counts most" {
  items = [Item { rank: 1, weight: (0, 90) }, Item { rank: 0, weight: (1, 5) }]
  expect unmoved(items) == [false, true]
}

// Returns the weight of the chosen items, or none if they're out of order.
fn weight_of(items: [Item], is_chosen: [Bool]) -> (Int, Int)? {
  var total = (0, 0), last = -1
  for at, item in items {
    if not is_chosen[at] { continue }
    if item.rank <= last { return none }
    (total, last) = ((total.0 + item.weight.0, total.1 + item.weight.1), item.rank)
  }

  total
}

test "no other choice of items is heavier" (drawn: List<(u8, u8)>) {
  items = drawn.first_items(7).map(((rank, weight)) => {
    Item { rank: rank % 9, weight: (weight % 2, 1 + weight % 5) }
  })

  var heaviest = (0, 0)
  for choice in 0..(1 << items.size) {
    is_chosen = List.filled_by(items.size, at => ((choice >> at) & 1) == 1)
    if weight_of(items, is_chosen) is some(weight) and weight > heaviest { heaviest = weight }
  }

  expect weight_of(items, unmoved(items)) == heaviest
}
