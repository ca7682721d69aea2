type Antenna = Int where 0 <= it < 7

// Without ports, each signal has one cable.
const separate: List<Size> = [0, 1, 2, 3, 4, 5, 6]

fn mixed(exchanges: [(Antenna, Antenna)]) -> Arrangement {
  var cables = Arrangement.planned(7)
  for (first, second) in exchanges { cables.exchange(Exchange { first, second }) }
  cables
}

test "three cables that are each one antenna along take two exchanges" {
  cables = mixed([(0, 1), (1, 2), (4, 6)])
  expect cables.source_at == [1, 2, 0, 3, 6, 5, 4]
  expect cables.crossed() == [0, 1, 2, 4, 6]
  expect cables.groups(separate) == [mixed([(0, 1), (1, 2)]), mixed([(4, 6)])]
  expect cables.groups(separate)[0].repair()
    == [Exchange { first: 0, second: 2 }, Exchange { first: 1, second: 2 }]
}

test "the loops share no cable, and repairing them all takes the fewest exchanges" (
  exchanges: List<(Antenna, Antenna)>,
) {
  var cables = mixed(exchanges)
  loops = cables.groups(separate)
  expect loops.flat_map(one => one.crossed()).sorted() == cables.crossed()

  for one in reverse loops {
    expect one.repair().size == one.crossed().size - 1
    for exchange in one.repair() { cables.exchange(exchange) }
  }

  expect cables == Arrangement.planned(7)
}

test "loops that share a signal are one group, even by way of a third" {
  cables = mixed([(0, 6), (1, 2), (3, 4)])
  expect cables.groups([0, 1, 2, 2, 3, 4, 4]) == [mixed([(0, 6)]), mixed([(1, 2), (3, 4)])]
  expect cables.groups([0, 1, 2, 2, 3, 3, 3]) == [cables]
}

test "a port is exchanged with the first that feeds its antenna, preferring one that's put right" {
  owners: List<Size> = [0, 0, 2, 2, 4, 4, 6]
  ring = mixed([(0, 4), (3, 4)])
  expect ring.feeds(owners) == [2, 0, 2, 4, 0, 4, 6]
  expect ring.repair_at_radio(owners)
    == [Exchange { first: 0, second: 4 }, Exchange { first: 3, second: 4 }]

  pairs = mixed([(0, 5), (1, 2)])
  expect pairs.repair_at_radio(owners)
    == [Exchange { first: 0, second: 5 }, Exchange { first: 1, second: 2 }]
}

test "the exchanges at the radio work whichever connectors the cables are on" (
  exchanges: List<(Antenna, Antenna)>,
) {
  owners: List<Size> = [0, 0, 0, 3, 3, 5, 6]
  cables = mixed(exchanges)
  var feeds = cables.feeds(owners)
  for group in cables.groups(owners) {
    for exchange in group.repair_at_radio(owners) {
      expect feeds[exchange.first] != owners[exchange.first]
      expect feeds[exchange.second] != owners[exchange.second]
      feeds.swap(exchange.first, exchange.second)
    }

    expect group.ports_touched(owners).all(port => feeds[port] == owners[port])
  }

  expect feeds == owners
}
