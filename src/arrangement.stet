// A way in which a band's cables could be connected.
//
// Signals and antennas are numbered by their place in the plan, which has signal 0 on antenna 0,
// and so on.

// `signal_at` has the signal that each antenna carries.
pub type Arrangement { pub readonly signal_at: List<Size> }
  // Each of the band's signals is on exactly one antenna, and no antenna carries any other signal.
  claim every signal in 0..@signal_at.size { @signal_at.count_of(signal) == 1 }
  claim every signal in @signal_at { signal < @signal_at.size }

pub Arrangement is Equal

// Two antennas whose cables change places.
pub data Exchange { first: Size, second: Size }

pub fn Arrangement.planned(size: Size) -> Arrangement {
  claim result.signal_at.size == size
  claim every antenna, signal in result.signal_at { signal == antenna }

  Arrangement { signal_at: List.filled_by(size, antenna => antenna) }
}

pub fn Arrangement.antenna_of(self, signal: Size) -> Size {
  require signal < @signal_at.size
  claim result < @signal_at.size and @signal_at[result] == signal

  @signal_at.find(signal) else panic("each signal is on an antenna")
}

pub fn Arrangement.exchange(edit self, exchange: Exchange) {
  require exchange.first < @signal_at.size, exchange.second < @signal_at.size
  claim @signal_at == after_one(old @signal_at, exchange)

  @signal_at.swap(exchange.first, exchange.second)
}

// Puts a signal on an antenna. The signal that was there takes its place.
pub fn Arrangement.connect(edit self, signal: Size, antenna: Size) {
  require signal < @signal_at.size, antenna < @signal_at.size
  claim @signal_at.size == (old @signal_at).size and @signal_at[antenna] == signal

  @exchange(Exchange { first: antenna, second: @antenna_of(signal) })
}

// Returns the antennas that carry another signal than the planned one.
pub fn Arrangement.crossed(self) -> List<Int> {
  claim result == range_list(0, @signal_at.size).filter(antenna => @is_crossed(antenna))

  List.filled_by(@signal_at.size, at => at).filter(antenna => @signal_at[antenna] != antenna)
}

// Splits the crossed cables into the smallest groups that can be put right by themselves. Each
// result has one group crossed, and everything else as planned.
pub fn Arrangement.loops(self) -> List<Arrangement> {
  var loops = List<Arrangement>()
  for start in @crossed() {
    if loops.any(found => found.signal_at[start] != start) { continue }
    var one = Arrangement.planned(@signal_at.size), antenna = start
    while @signal_at[antenna] != start {
      one.connect(@signal_at[antenna], antenna)
      antenna = @signal_at[antenna]
    }

    loops.push(one)
  }

  loops
}

// Returns the exchanges that bring back the planned arrangement, when they're made in order.
pub fn Arrangement.repair(self) -> List<Exchange> {
  claim every antenna, signal in after_all(@signal_at, result) { signal == antenna }

  // A cable that's in the right place is left alone.
  claim every exchange in result { @is_crossed(exchange.first) and @is_crossed(exchange.second) }

  var cables = copy self, exchanges = List<Exchange>()
  for antenna in 0..@signal_at.size {
    invariant cables.signal_at == after_all(@signal_at, exchanges)
    invariant every done in 0..antenna { cables.signal_at[done] == done }
    invariant every at, signal in @signal_at {
      if signal == at { cables.signal_at[at] == at }
    }

    if cables.signal_at[antenna] == antenna { continue }
    exchange = Exchange { first: antenna, second: cables.antenna_of(antenna) }
    cables.exchange(exchange)
    exchanges.push(exchange)
  }

  exchanges
}

pub spec fn Arrangement.is_crossed(self, antenna: Int) -> Bool {
  0 <= antenna < @signal_at.size and @signal_at[antenna] != antenna
}

// What each antenna carries once the crew has made one exchange.
spec fn after_one(signal_at: [Size], exchange: Exchange) -> [Size] {
  claim result.size == signal_at.size

  if exchange.first >= signal_at.size or exchange.second >= signal_at.size { return signal_at }
  range_list(0, signal_at.size).map(antenna => {
    if antenna == exchange.first {
      signal_at[exchange.second]
    } else if antenna == exchange.second {
      signal_at[exchange.first]
    } else {
      signal_at[antenna]
    }
  })
}

spec fn after_all(signal_at: [Size], exchanges: [Exchange]) -> [Size] {
  claim result.size == signal_at.size

  last = exchanges.last() else return signal_at
  after_one(after_all(signal_at, exchanges[..exchanges.size - 1]), last)
}
