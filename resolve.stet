// Turns a queue into a timeline, and a report of the commands that didn't fit.

part of cmdqueue

// Each command in the queue is in just one of the two lists.
pub data Timeline<T: Owned> {
  // In tick order, ready to encode.
  placed: List<Placed<T>>,
  // In the order in which the commands were inserted.
  bumped: List<Bumped<T>>,
}

pub data Placed<T: Owned> { id: Id<T>, payload: T, tick: Tick }
pub data Bumped<T: Owned> { id: Id<T>, payload: T, reason: Reason<T> }

// Why a command has no place in the timeline.
pub type Reason<T: Owned> =
  // It wanted this tick, which went to this command, and the rest of its slack was taken too.
  | no_free_tick(Tick, Id<T>)
  // Its anchor, which is this command, was bumped.
  | anchor_bumped(Id<T>)
  | anchor_deleted
  // Its anchor's tick plus its offset is more than a Tick can hold.
  | past_end_of_clock

// Gives each command a tick of its own, or else bumps it. The queue is left as it was.
//
// `outranks(challenger, holder, tick)` is asked only about two commands that both want `tick`, and
// says whether the challenger ranks strictly higher there. If it fails, then so does this call.
pub fn Queue.resolve<T: Owned + Copy, E>(
  self,
  outranks: readonly fn(T, T, Tick) -> Bool fails E,
) -> Timeline<T> fails E {
  // The timeline is in tick order, and no two commands share a tick.
  claim if succeeds {
    every j in 0..result.placed.size {
      every i in 0..j { result.placed[i].tick < result.placed[j].tick }
    }
  }

  claim if succeeds {
    every placed in result.placed { placed.tick >= @horizon }
  }

  claim if succeeds {
    every placed in result.placed {
      @get(placed.id) is some(command)
        and identical(placed.payload, command.payload)
        and result.obeys_tag(command, placed.tick)
    }
  }

  var sweep = Sweep.start(self)
  while sweep.find_next_contest() {
    invariant sweep.is_sound()

    sweep.award(sweep.winner(outranks))
  }

  Timeline { placed: sweep.placed(), bumped: sweep.bumped() }
}

fn Sweep.placed<T: Owned + Copy>(self) -> List<Placed<T>> {
  proved require @is_sound()
  claim every j in 0..result.size {
    every i in 0..j { result[i].tick < result[j].tick }
  }

  claim every placed in result {
    @ticks.get(placed.id) == placed.tick
      and @queue.get(placed.id) is some(command)
      and identical(placed.payload, command.payload)
  }

  claim every id, tick in @ticks {
    any placed in result { placed.id == id and placed.tick == tick }
  }

  @holders.map((tick, id) => Placed { id, payload: @queue.commands.at(id).payload, tick })
}

fn Sweep.bumped<T: Owned + Copy>(self) -> List<Bumped<T>> {
  var bumped = List<Bumped<T>>()
  for id in @queue.ids() {
    if @ticks.has(id) { continue }
    command = @queue.commands.at(id)
    bumped.push(Bumped { id, payload: command.payload, reason: @reason_for(command.tag) })
  }

  bumped
}

// Explains why the finished sweep didn't place a command that has this tag.
fn Sweep.reason_for(self, tag: Tag<T>) -> Reason<T> {
  wanted = match tag {
    :at(tick) => tick
    :after(anchor, offset) => {
      if not @queue.commands.has(anchor) { return :anchor_deleted }
      anchor_tick = @ticks.get(anchor) else return :anchor_bumped(anchor)
      anchor_tick.checked_add(offset) else return :past_end_of_clock
    }
  }

  :no_free_tick(wanted, @holders.get(wanted) else panic("a tick that's wanted is always given out"))
}

// The claims of `resolve` are written in these terms.

// True if `tick` is the one that the command is tagged for, or at most its slack later.
pub spec fn Timeline.obeys_tag(self, command: Command<T>, tick: Int) -> Bool {
  match command.tag {
    :at(wanted) => wanted <= tick <= wanted + command.slack
    :after(id, offset) => any anchor in @placed {
      anchor.id == id and anchor.tick + offset <= tick <= anchor.tick + offset + command.slack
    }
  }
}
