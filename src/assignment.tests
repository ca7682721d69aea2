import random

// Tries every free row in the next column.
fn least_by_trying_all(costs: [List<Int>], taken: [Int]) -> Int {
  var totals = List<Int>()
  for row in 0..costs.size {
    if taken.has(row) { continue }
    totals.push(costs[row][taken.size] + least_by_trying_all(costs, taken + [row]))
  }

  totals.min() else 0
}

test "nothing that's found by trying every arrangement is cheaper" {
  size = each(0..=6)
  spread = each(3, 200)  // The small one makes many ties.
  var rng = random.new(size)
  for _ in 0..30 {
    costs = List.filled_by(size, _ => List.filled_by(size, _ => rng.below(spread)))
    rows = cheapest(costs)
    expect rows.sorted() == List.filled_by(size, row => row)
    expect List.filled_by(size, column => costs[rows[column]][column]).sum()
      == least_by_trying_all(costs, [])
  }
}

test "a column is tied just when two of its rows each lead to the least cost" {
  size = each(1..=5)
  var rng = random.new(size)
  for _ in 0..60 {
    costs = List.filled_by(size, _ => List.filled_by(size, _ => rng.below(4)))
    for column in 0..size {
      var moved = copy costs
      for edit row in moved { row.swap(0, column) }
      totals = List.filled_by(size, row => moved[row][0] + least_by_trying_all(moved, [row]))
      expect tied_columns(costs, List.filled_by(size, at => at)).has(column)
        == (totals.count(it => it == totals.min()) > 1)
    }
  }
}

test "rows that can only trade columns of one kind aren't tied" {
  costs: List<List<Int>> = [[0, 0, 9], [0, 0, 9], [9, 9, 0]]
  expect tied_columns(costs, [0, 1, 2]) == [0, 1]
  expect tied_columns(costs, [0, 0, 2]) == []
  expect tied_columns([[0, 0, 0], [0, 0, 0], [0, 0, 9]], [0, 0, 2]).size == 2
}
