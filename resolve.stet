// Turns a queue into a timeline, and a report of the commands that didn't fit.

part of cmdqueue

// Each command in the queue is in just one of the two lists.
pub data Timeline<T: Owned> {
  // In tick order, ready to encode.
  placed: List<Placed<T>>,
  // In the order in which the commands were inserted.
  bumped: List<Bumped<T>>,
}

pub data Placed<T: Owned> { id: Id<T>, payload: T, tick: Tick }
pub data Bumped<T: Owned> { id: Id<T>, payload: T, reason: Reason<T> }

// Why a command has no place in the timeline.
pub type Reason<T: Owned> =
  // It wanted this tick, which went to this command, and the rest of its slack was taken too.
  | no_free_tick(Tick, Id<T>)
  // Its anchor, which is this command, was bumped.
  | anchor_bumped(Id<T>)
  | anchor_deleted
  // Its anchor's tick plus its offset is more than a Tick can hold.
  | past_end_of_clock

// Gives each command a tick of its own, or else bumps it. The queue is left as it was.
//
// `outranks(challenger, holder, tick)` is asked only about two commands that both want `tick`, and
// says whether the challenger ranks strictly higher there. If it fails, then so does this call.
pub fn Queue.resolve<T: Owned + Copy, E>(
  self,
  outranks: readonly fn(T, T, Tick) -> Bool fails E,
) -> Timeline<T> fails E {
  var sweep = Sweep.start(self)
  while sweep.find_next_contest() {
    winner = sweep.winner(
      (challenger, holder) => outranks(
        @commands.at(challenger).payload,
        @commands.at(holder).payload,
        sweep.tick,
      )
    )
    sweep.award(self, winner)
  }

  Timeline { placed: @placed_by(sweep), bumped: @bumped_by(sweep) }
}

fn Queue.placed_by<T: Owned + Copy>(self, sweep: Sweep<T>) -> List<Placed<T>> {
  sweep.holders.map((tick, id) => Placed { id, payload: @commands.at(id).payload, tick })
}

fn Queue.bumped_by<T: Owned + Copy>(self, sweep: Sweep<T>) -> List<Bumped<T>> {
  var bumped = List<Bumped<T>>()
  for id in @ids() {
    if sweep.ticks.has(id) { continue }
    command = @commands.at(id)
    bumped.push(Bumped { id, payload: command.payload, reason: @reason_for(command.tag, sweep) })
  }

  bumped
}

// Explains why the finished sweep didn't place a command that has this tag.
fn Queue.reason_for(self, tag: Tag<T>, sweep: Sweep<T>) -> Reason<T> {
  wanted = match tag {
    :at(tick) => tick
    :after(anchor, offset) => {
      if not @commands.has(anchor) { return :anchor_deleted }
      anchor_tick = sweep.ticks.get(anchor) else return :anchor_bumped(anchor)
      anchor_tick.checked_add(offset) else return :past_end_of_clock
    }
  }

  :no_free_tick(
    wanted,
    sweep.holders.get(wanted) else panic("a tick that's wanted is always given out"),
  )
}
