// A way in which a band's cables could be connected.
//
// Sources and antennas are numbered by their place in the plan, which has source 0 on antenna 0,
// and so on. On a band with ports, each port is a source, and each connector counts as an antenna.
// Where that matters, `owners` has a number for each port, which only one signal's ports share. It
// also stands for the antenna that the plan has them on.

// `signal_at` has the source that each antenna carries.
pub type Arrangement { pub readonly source_at: List<Size> }
  // Each of the band's sources is on exactly one antenna, and no antenna carries any other source.
  claim every source in 0..@source_at.size { @source_at.count_of(source) == 1 }
  claim every source in @source_at { source < @source_at.size }

pub Arrangement is Equal

// Two antennas, or two radio ports, whose cables change places.
pub data Exchange { first: Size, second: Size }

pub fn Arrangement.planned(size: Size) -> Arrangement {
  claim result.source_at.size == size
  claim every antenna, source in result.source_at { source == antenna }

  Arrangement { source_at: List.filled_by(size, antenna => antenna) }
}

pub fn Arrangement.antenna_of(self, source: Size) -> Size {
  require source < @source_at.size
  claim result < @source_at.size and @source_at[result] == source

  @source_at.find(source) else panic("each source is on an antenna")
}

pub fn Arrangement.exchange(edit self, exchange: Exchange) {
  require exchange.first < @source_at.size, exchange.second < @source_at.size
  claim @source_at == after_one(old @source_at, exchange)

  @source_at.swap(exchange.first, exchange.second)
}

// Puts a source on an antenna. The source that was there takes its place.
pub fn Arrangement.connect(edit self, source: Size, antenna: Size) {
  require source < @source_at.size, antenna < @source_at.size
  claim @source_at.size == (old @source_at).size and @source_at[antenna] == source

  @exchange(Exchange { first: antenna, second: @antenna_of(source) })
}

// Returns the antennas that carry another source than the planned one.
pub fn Arrangement.crossed(self) -> List<Int> {
  claim result == range_list(0, @source_at.size).filter(antenna => @is_crossed(antenna))

  List.filled_by(@source_at.size, at => at).filter(antenna => @source_at[antenna] != antenna)
}

// Splits the crossed cables into the smallest groups that can be put right by themselves, without
// leaving a signal half repaired. Each result has one group crossed, and everything else as
// planned.
pub fn Arrangement.groups(self, owners: [Size]) -> List<Arrangement> {
  require owners.size == @source_at.size
  claim every one in result { one.is_group_of(self, owners) }
  claim every antenna in 0..@source_at.size {
    result.count(one => one.is_crossed(antenna)) == if @is_crossed(antenna) { 1 } else { 0 }
  }

  var groups = List<Arrangement>()
  for start in 0..@source_at.size {
    invariant every one in groups { one.is_group_of(self, owners) }
    invariant every antenna in 0..@source_at.size {
      groups.count(one => one.is_crossed(antenna)) <= 1
    }

    invariant every antenna in 0..start {
      if @is_crossed(antenna) { groups.any(one => one.is_crossed(antenna)) }
    }

    if @source_at[start] == start { continue }
    if groups.any(found => found.source_at[start] != start) { continue }
    groups.push(@group_through(start, owners))
  }

  groups
}

fn Arrangement.group_through(self, start: Size, owners: [Size]) -> Arrangement {
  require start < @source_at.size, @source_at[start] != start, owners.size == @source_at.size
  claim result.is_group_of(self, owners) and result.is_crossed(start)

  // No other group can have one of these cables without having them all.
  claim every other: Arrangement {
    if other.is_group_of(self, owners) and not other.is_crossed(start) {
      result.is_apart_from(other)
    }
  }

  var one = Arrangement.planned(@source_at.size)
  @add_loop(edit one, start)
  loop {
    invariant one.is_part_of(self) and one.is_crossed(start)
    invariant every other: Arrangement {
      if other.is_group_of(self, owners) and not other.is_crossed(start) {
        one.is_apart_from(other)
      }
    }

    next = @crossed().first_where(at => one.source_at[at] == at and one.touches(owners, at))
      else return one
    @add_loop(edit one, next)
  }
}

// Returns every port of each signal that has a crossed one.
pub fn Arrangement.ports_touched(self, owners: [Size]) -> List<Int> {
  require owners.size == @source_at.size

  List.filled_by(owners.size, at => at).filter(port => @touches(owners, port))
}

// True if this port, or another of its signal's, is crossed.
pub fn Arrangement.touches(self, owners: [Size], port: Int) -> Bool {
  require owners.size == @source_at.size, 0 <= port < owners.size
  claim never panics
  claim result == any at, owner in owners { owner == owners[port] and @is_crossed(at) }

  for at, owner in owners {
    if owner == owners[port] and @source_at[at] != at { return true }
  }

  false
}

// Crosses in `one` the cable at `start`, the one whose place that has taken, and so on round.
fn Arrangement.add_loop(self, edit one: Arrangement, start: Size) {
  require start < @source_at.size, @source_at[start] != start
  proved require one.is_part_of(self) and not one.is_crossed(start)
  claim one.is_part_of(self) and one.is_crossed(start)
  claim every at in 0..@source_at.size {
    if (old one).is_crossed(at) { one.is_crossed(at) }
  }

  claim every other: Arrangement {
    if other.is_part_of(self) and not other.is_crossed(start) and (old one).is_apart_from(other) {
      one.is_apart_from(other)
    }
  }

  var antenna = start
  while @source_at[antenna] != start {
    invariant one.source_at.size == @source_at.size and @is_crossed(antenna)
    invariant one.source_at[antenna] == start
    invariant antenna == start or one.is_crossed(start)
    invariant every at, source in one.source_at {
      at == antenna or source == at or source == @source_at[at]
    }

    invariant every at in 0..@source_at.size {
      if (old one).is_crossed(at) { one.is_crossed(at) }
    }

    invariant every other: Arrangement {
      if other.is_part_of(self) and not other.is_crossed(start) and (old one).is_apart_from(other) {
        not other.is_crossed(antenna) and one.is_apart_from(other)
      }
    }

    next = @source_at[antenna]
    proof has_one_antenna(self, next)
    proof has_one_antenna(one, next)
    prove every other: Arrangement {
      if other.is_part_of(self) and not other.is_crossed(antenna) { not other.is_crossed(next) }
    } by {
      has_one_antenna(other, next)
    }

    one.connect(next, antenna)
    antenna = next
  }
}

pub proof fn has_one_antenna(cables: Arrangement, source: Size) {
  require source < cables.source_at.size
  claim any at in 0..cables.source_at.size { cables.source_at[at] == source }
  claim every a in 0..cables.source_at.size {
    every b in 0..cables.source_at.size {
      if cables.source_at[a] == source and cables.source_at[b] == source { a == b }
    }
  }
}

// Returns the exchanges that bring back the planned arrangement, when they're made in order.
pub fn Arrangement.repair(self) -> List<Exchange> {
  claim every antenna, source in after_all(@source_at, result) { source == antenna }

  // A cable that's in the right place is left alone.
  claim every exchange in result { @is_crossed(exchange.first) and @is_crossed(exchange.second) }

  // They work just the same if other cables are crossed too, and leave those where they are.
  claim every whole: Arrangement {
    if @is_part_of(whole) {
      every antenna, source in after_all(whole.source_at, result) {
        source == if @is_crossed(antenna) { antenna } else { whole.source_at[antenna] }
      }
    }
  }

  var cables = copy self, exchanges = List<Exchange>()
  for antenna in 0..@source_at.size {
    // `cables` is what the crew has after the exchanges so far.
    invariant cables.source_at == after_all(@source_at, exchanges)
    invariant every done in 0..antenna { cables.source_at[done] == done }
    invariant every at, source in @source_at {
      if source == at { cables.source_at[at] == at }
    }

    invariant every whole: Arrangement {
      if @is_part_of(whole) {
        every at, source in after_all(whole.source_at, exchanges) {
          source == if @is_crossed(at) { cables.source_at[at] } else { whole.source_at[at] }
        }
      }
    }

    if cables.source_at[antenna] == antenna { continue }
    exchange = Exchange { first: antenna, second: cables.antenna_of(antenna) }
    cables.exchange(exchange)
    exchanges.push(exchange)
  }

  exchanges
}

// Returns the antenna that each port feeds, as one of the `owners`.
pub fn Arrangement.feeds(self, owners: [Size]) -> List<Size> {
  require owners.size == @source_at.size
  claim result.size == owners.size
  claim every connector, port in @source_at { result[port] == owners[connector] }

  prove every connector, port in @source_at { @antenna_of(port) == connector } by {
    has_one_antenna(self, port)
  }

  List.filled_by(owners.size, port => owners[@antenna_of(port)])
}

// True if one of the signals with a crossed port has its ports on several antennas.
pub fn Arrangement.splits_a_signal(self, owners: [Size]) -> Bool {
  feeds = @feeds(owners)
  ports = @ports_touched(owners)
  ports.any(a => ports.any(b => owners[a] == owners[b] and feeds[a] != feeds[b]))
}

// Returns exchanges of radio ports that put each port on its planned antenna, when they're made in
// order. They don't depend on which of an antenna's connectors a cable is on, which is never known.
pub fn Arrangement.repair_at_radio(self, owners: [Size]) -> List<Exchange> {
  require owners.size == @source_at.size
  claim after_all(@feeds(owners), result) == owners

  // A port that's on the right antenna is left alone.
  claim every exchange in result { @is_crossed(exchange.first) and @is_crossed(exchange.second) }

  // They work just the same if other ports are crossed too, and leave those where they are.
  claim every whole: List<Size> {
    if @agrees_with(whole, @feeds(owners)) {
      every port, antenna in after_all(whole, result) {
        antenna == if @is_crossed(port) { owners[port] } else { whole[port] }
      }
    }
  }

  var feeds = @feeds(owners), exchanges = List<Exchange>()
  spec before = feeds
  for port, needed in owners {
    // `feeds` is what the crew has after the exchanges so far.
    invariant feeds == after_all(before, exchanges)
    invariant every done in 0..port { feeds[done] == owners[done] }
    invariant every at in 0..owners.size { @is_crossed(at) or feeds[at] == owners[at] }
    invariant every whole: List<Size> {
      if @agrees_with(whole, before) {
        every at, antenna in after_all(whole, exchanges) {
          antenna == if @is_crossed(at) { feeds[at] } else { whole[at] }
        }
      }
    }

    if feeds[port] == needed { continue }
    partners = @crossed().filter(other => feeds[other] == needed and owners[other] != needed)
    partner = partners.first_where(other => owners[other] == feeds[port])
      else partners.first()
      else panic("another port has this one's connector")
    feeds.swap(port, partner)
    exchanges.push(Exchange { first: port, second: partner })
  }

  exchanges
}

pub spec fn Arrangement.is_crossed(self, antenna: Int) -> Bool {
  0 <= antenna < @source_at.size and @source_at[antenna] != antenna
}

// Each cable is either as planned, or where `whole` has it.
pub spec fn Arrangement.is_part_of(self, whole: Arrangement) -> Bool {
  @source_at.size == whole.source_at.size and every antenna, source in @source_at {
    source == antenna or source == whole.source_at[antenna]
  }
}

// It's a part of `whole` that has all of a signal's crossed ports, or none of them.
pub spec fn Arrangement.is_group_of(self, whole: Arrangement, owners: [Size]) -> Bool {
  @is_part_of(whole) and every at, owner in owners {
    every other, its in owners {
      if owner == its and @is_crossed(at) and whole.is_crossed(other) { @is_crossed(other) }
    }
  }
}

// Both lists have each crossed port feeding the same antenna.
spec fn Arrangement.agrees_with(self, whole: [Size], feeds: [Size]) -> Bool {
  whole.size == feeds.size and every port, antenna in feeds {
    if @is_crossed(port) { whole[port] == antenna }
  }
}

spec fn Arrangement.is_apart_from(self, other: Arrangement) -> Bool {
  every at in 0..@source_at.size { not (@is_crossed(at) and other.is_crossed(at)) }
}

// What each antenna carries, or each radio port feeds, once the crew has made one exchange.
spec fn after_one(source_at: [Size], exchange: Exchange) -> [Size] {
  claim result.size == source_at.size

  if exchange.first >= source_at.size or exchange.second >= source_at.size { return source_at }
  range_list(0, source_at.size).map(antenna => {
    if antenna == exchange.first {
      source_at[exchange.second]
    } else if antenna == exchange.second {
      source_at[exchange.first]
    } else {
      source_at[antenna]
    }
  })
}

spec fn after_all(source_at: [Size], exchanges: [Exchange]) -> [Size] {
  claim result.size == source_at.size

  last = exchanges.last() else return source_at
  after_one(after_all(source_at, exchanges[..exchanges.size - 1]), last)
}
