// The cheapest way to give each row of a square table its own column, by the Hungarian method. It
// has the same result as trying every arrangement, in cubic time.

// Returns each column's row. `costs` is indexed by row, and then by column.
pub fn cheapest(costs: [List<Int>]) -> List<Int> {
  require every row in costs { row.size == costs.size }

  var matching = Matching {
    row_at: List.filled(costs.size, none),
    row_price: List.filled(costs.size, 0),
    column_price: List.filled(costs.size, 0),
  }

  for row in 0..costs.size { matching.add(costs, row) }
  matching.row_at.map(row => row else panic("each column has a row"))
}

// Returns the columns whose row could as cheaply go to another kind of column. `kinds` has a number
// for each column, and those with the same one are interchangeable.
pub fn tied_columns(costs: [List<Int>], kinds: [Size]) -> List<Int> {
  best = cheapest(costs)
  var dearer = copy costs, tied = List<Int>()
  for column, row in best {
    // If the least total doesn't rise with these cells, some other assignment does without them.
    for other, kind in kinds {
      if kind == kinds[column] { dearer[row][other] += 1 }
    }

    if total(dearer, cheapest(dearer)) == total(costs, best) { tied.push(column) }
    dearer[row] = costs[row]
  }

  tied
}

fn total(costs: [List<Int>], row_at: [Int]) -> Int {
  List.filled_by(row_at.size, column => costs[row_at[column]][column]).sum()
}

// For the rows so far, no cell costs less than its row's and its column's prices together, and the
// chosen cells cost just that. So no other choice can be cheaper.
type Matching { row_at: List<Int?>, row_price: List<Int>, column_price: List<Int> }

// A column in the search for a free one. `from` is the column whose row would move here.
type Step { extra_cost: Int = Int.max_value(), from: Int? = none, is_reached: Bool = false }

// Finds the cheapest chain of moves that makes room for a new row, and makes them.
fn Matching.add(edit self, costs: [List<Int>], new_row: Int) {
  var steps = List.filled(costs.size, Step {}), row = new_row
  var last: Int? = none
  loop {
    for column, edit step in steps {
      extra_cost = costs[row][column] - @row_price[row] - @column_price[column]
      if not step.is_reached and extra_cost < step.extra_cost {
        step = Step { extra_cost, from: last }
      }
    }

    next = steps.find_min_by(step => (step.is_reached, step.extra_cost)) else panic("has a column")
    @raise_prices(edit steps, new_row, steps[next].extra_cost)
    steps[next].is_reached = true
    last = next
    row = @row_at[next] else break
  }

  while last is some(column) {
    last = steps[column].from
    @row_at[column] = if last is some(previous) { @row_at[previous] } else { new_row }
  }
}

fn Matching.raise_prices(edit self, edit steps: [Step], new_row: Int, amount: Int) {
  @row_price[new_row] += amount
  for column, edit step in steps {
    if step.is_reached and @row_at[column] is some(row) {
      @row_price[row] += amount
      @column_price[column] -= amount
    } else {
      step.extra_cost -= amount
    }
  }
}
