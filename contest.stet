// Who may have a tick. The claims of `resolve` about clashes are written in these terms, which
// follow README.md and not the sweep. None of this is compiled.

part of cmdqueue

// Does the challenger outrank the holder at this tick?
pub spec data Question<T: Owned> { challenger: T, holder: T, tick: Tick }

// The contest for one tick. `ticks` says where commands were placed, and only the earlier ones
// matter.
pub spec data Contest<T: Owned> { queue: Queue<T>, ticks: SpecMap<Id<T>, Tick>, tick: Tick }

pub spec fn Timeline.contest(self, queue: Queue<T>, tick: Tick) -> Contest<T> {
  Contest { queue, ticks: ticks_of(@placed), tick }
}

pub spec fn ticks_of<T: Owned>(placed: [Placed<T>]) -> SpecMap<Id<T>, Tick> {
  claim every each in placed { result.has(each.id) }
  claim every id, tick in result {
    any each in placed { each.id == id and each.tick == tick }
  }

  last = placed.last() else return SpecMap<Id<T>, Tick>()
  ticks_of(placed[..placed.size - 1]).with_entry(last.id, last.tick)
}

// Where a command was placed, if that's before this tick.
pub spec fn Contest.earlier_tick(self, id: Id<T>) -> Tick? {
  if @ticks.get(id) is some(tick) and tick < @tick { tick } else { none }
}

// The tick that a command is tagged for, if it has yet to run and could take this one.
pub spec fn Contest.bid(self, id: Id<T>) -> Int? {
  command = try @queue.get(id)
  tagged = match command.tag {
    :at(tick) => tick
    :after(anchor, offset) => (try @earlier_tick(anchor)) + offset
  }

  if @earlier_tick(id) is none and tagged <= @tick <= tagged + command.slack {
    tagged
  } else {
    none
  }
}

// A command that has lost its own tick only enters for one that nobody is tagged for.
pub spec fn Contest.is_entrant(self, id: Id<T>) -> Bool {
  @bid(id) is some(tagged) and (tagged == @tick or @is_free())
}

pub spec fn Contest.is_free(self) -> Bool {
  every id: Id<T> { @bid(id) != @tick }
}

// True if these are the payloads of two different entrants.
pub spec fn Contest.are_rivals(self, challenger: T, holder: T) -> Bool {
  opaque
  any a: Id<T> {
    any b: Id<T> {
      a != b and @enters_with(a, challenger) and @enters_with(b, holder)
    }
  }
}

pub spec fn Contest.enters_with(self, id: Id<T>, payload: T) -> Bool {
  @is_entrant(id) and @queue.get(id) is some(command) and identical(command.payload, payload)
}
