// Turns a queue into a timeline, and a report of the commands that didn't fit.

part of cmdqueue

// Each command in the queue is in just one of `placed` and `bumped`.
pub data Timeline<T: Owned> {
  // In tick order, ready to encode.
  placed: List<Placed<T>>,
  // In the order in which the commands were inserted.
  bumped: List<Bumped<T>>,
  // The heads that were delayed or withdrawn, also in the order of inserts.
  set_back: List<SetBack<T>>,
}

pub data Placed<T: Owned> { id: Id<T>, payload: T, tick: Tick }
pub data Bumped<T: Owned> { id: Id<T>, payload: T, reason: Reason<T> }

// Why a command has no place in the timeline.
pub type Reason<T: Owned> =
  // It wanted this tick, which went to this command, and the rest of its slack was taken too.
  | no_free_tick(Tick, Id<T>)
  // Its anchor, which is this command, was bumped.
  | anchor_bumped(Id<T>)
  | anchor_deleted
  // Its anchor's tick plus its offset and any delay is more than a Tick can hold.
  | past_end_of_clock
  // It heads an activity that couldn't run whole. Its entry in `set_back` says why.
  | withdrawn

// Gives each command a tick of its own, or else bumps it. The queue is left as it was.
//
// A command only runs if its essential followers do. So this goes in rounds, and after each one
// delays or withdraws the heads of broken activities, until none is broken.
//
// `outranks(challenger, holder, tick)` is asked only about two commands that both want `tick`, and
// says whether the challenger ranks strictly higher there. If it fails, then so does this call.
pub fn Queue.resolve<T: Owned + Copy, E>(
  self,
  outranks: readonly fn(T, T, Tick) -> Bool fails E,
) -> Timeline<T> fails E {
  // The timeline is in tick order, and no two commands share a tick.
  claim if succeeds {
    every j in 0..result.placed.size {
      every i in 0..j { result.placed[i].tick < result.placed[j].tick }
    }
  }

  claim if succeeds {
    every placed in result.placed { placed.tick >= @horizon }
  }

  claim if succeeds {
    every placed in result.placed {
      @get(placed.id) is some(command)
        and identical(placed.payload, command.payload)
        and result.obeys_tag(placed.id, command, placed.tick)
    }
  }

  // Each command is either placed or reported, and only once.
  claim if succeeds {
    every id: Id<T> {
      result.placed.count(placed => placed.id == id)
          + result.bumped.count(bumped => bumped.id == id)
        == Int(@get(id) is not none)
    }
  }

  claim if succeeds {
    every bumped in result.bumped {
      @get(bumped.id) is some(command)
        and identical(bumped.payload, command.payload)
        and result.bears_out(bumped, command, self)
    }
  }

  // The bumped commands are in the order in which they were inserted, and so are the setbacks.
  claim if succeeds {
    @is_oldest_first(result.bumped.map(each => each.id))
      and @is_oldest_first(result.set_back.map(each => each.id))
  }

  // A command never runs unless all of its essential followers run.
  claim if succeeds {
    every id: Id<T> {
      if @is_essential(id)
          and @get(id)?.tag is some(:after(anchor, _))
          and (any placed in result.placed { placed.id == anchor }) {
        any placed in result.placed { placed.id == id }
      }
    }
  }

  claim if succeeds {
    every id: Id<T> { not result.round(self).has_failed(id) }
  }

  // Only heads are set back, so with nothing marked none is.
  claim if succeeds { @allows(setbacks_of(result.set_back)) }
  claim if succeeds and (every id: Id<T> { not @is_essential(id) }) { result.set_back.is_empty() }

  // The lookup's answers decide who gets each tick.
  claim if succeeds {
    every placed in result.placed { ticks_of(result.placed).get(placed.id) == placed.tick }
  }

  claim if succeeds {
    every answers: Answers<T> {
      if were_given(answers) { result.round(self).is_decided_by(answers) }
    }
  }

  claim if succeeds { result.round(self).is_possible() }

  // The setbacks are just those that the earlier rounds called for, and the lookup is only asked
  // about two commands that could both take the tick in question.
  claim if succeeds {
    any earlier: Rounds<T> {
      @goes_through(earlier.list, setbacks_of(result.set_back))
        and follow_the_lookup(earlier.list)
        and account_for_the_questions(earlier.list + [result.round(self)])
    }
  }

  // The claims about the lookup cover its calls in every round, and only this loop sees them all.
  // So the proof keeps the `earlier` rounds here, with the last of them as `before`.
  var sweep = Sweep.new(self)
  spec var earlier = Rounds<T> { list: [] }
  spec var before = Round<T>.of_nothing()
  loop {
    // The sweep holds the last round's timeline, and the setbacks that all the rounds called for.
    invariant identical(sweep.queue, self) and sweep.is_ready_after(before)
    invariant sweep.comes_after(earlier.list)
    invariant follow_the_lookup(earlier.list) and account_for_the_questions(earlier.list)
    invariant every answers: Answers<T> {
      if were_given(answers) { before.is_decided_by(answers) }
    }

    decreases @setbacks_left(earlier.list, SpecMap.of(sweep.setbacks))

    sweep.run(proof_only(before), outranks)
    failed = sweep.failures()
    if failed.is_empty() { return sweep.timeline(proof_only(earlier)) }

    spec before = sweep.round()
    sweep.prepare_next_round(failed, proof_only(earlier))
    spec earlier = Rounds { list: earlier.list + [before] }
  }
}

// Lists the round that the sweep has just finished.
fn Sweep.timeline<T: Owned + Copy>(self, earlier: ProofOnly<Rounds<T>>) -> Timeline<T> {
  proved require @is_finished() and @comes_after(earlier.list)
  claim never panics
  claim @is_listed_by(result.placed) and @is_reported_by(result.bumped)
  claim @queue.is_oldest_first(result.bumped.map(each => each.id))
    and @queue.is_oldest_first(result.set_back.map(each => each.id))
  claim every placed in result.placed {
    @queue.get(placed.id) is some(command) and result.obeys_tag(placed.id, command, placed.tick)
  }

  claim every bumped in result.bumped {
    @queue.get(bumped.id) is some(command) and result.bears_out(bumped, command, @queue)
  }

  claim result.round(@queue).stands_for(@round())
  claim @queue.goes_through(earlier.list, setbacks_of(result.set_back))

  timeline = Timeline { placed: @placed(), bumped: @bumped(), set_back: @listed_setbacks() }
  proof placements_obey_tags(self, timeline)
  proof reasons_are_true(self, timeline)
  proof timeline_stands_for_the_round(self, timeline, earlier.list)
  timeline
}

fn Sweep.listed_setbacks<T: Owned + Copy>(self) -> List<SetBack<T>> {
  proved require @queue.allows(SpecMap.of(@setbacks))
  claim never panics
  claim @has_setbacks_of(result) and @queue.is_oldest_first(result.map(each => each.id))

  var heads = @setbacks.keys()
  @queue.sort_oldest_first(edit heads)
  heads.map(head => @setbacks.get(head) else panic("it's one of the keys"))
}

fn Sweep.placed<T: Owned + Copy>(self) -> List<Placed<T>> {
  proved require @maps_agree() and @round().keeps_the_horizon()
  claim never panics
  claim @is_listed_by(result)

  var placed = List<Placed<T>>()
  for tick, id in @holders {
    placed.push(Placed { id, payload: @queue.command(id).payload, tick })
  }

  prove @is_listed_in_any_order_by(placed)
  placed.sort_by(each => each.tick)
  prove @is_listed_in_any_order_by(placed)
  placed
}

fn Sweep.bumped<T: Owned + Copy>(self) -> List<Bumped<T>> {
  proved require @is_finished()
  claim never panics
  claim @is_reported_by(result)
  claim @queue.is_oldest_first(result.map(each => each.id))

  var bumped = List<Bumped<T>>()
  ids = @queue.ids()
  for done, id in ids {
    invariant every other: Id<T> {
      bumped.count(each => each.id == other)
        == Int(ids[..done].has(other) and not @ticks.has(other))
    }

    invariant every each in bumped { @round().explains(each) }
    invariant @queue.is_oldest_first(bumped.map(each => each.id))
    invariant every each in bumped {
      every later in ids[done..] { @queue.is_older(each.id, later) }
    }

    if @ticks.has(id) { continue }
    command = @queue.command(id)
    bumped.push(Bumped { id, payload: command.payload, reason: @reason_for(id, command.tag) })
  }

  bumped
}

// Explains why the finished sweep didn't place this command, which has this tag.
fn Sweep.reason_for(self, id: Id<T>, tag: Tag<T>) -> Reason<T> {
  proved require @is_finished() and @queue.commands.has(id) and not @ticks.has(id)
  claim never panics

  if @setbacks.get(id)?.is_withdrawn == true { return :withdrawn }
  if tag is :after(anchor, _) {
    if not @queue.commands.has(anchor) { return :anchor_deleted }
    if not @ticks.has(anchor) { return :anchor_bumped(anchor) }
  }

  wanted = @wanted(id) else return :past_end_of_clock
  prove @queue.allows(SpecMap.of(@setbacks))
  proof passed_tick_is_taken(self, id, wanted)
  :no_free_tick(wanted, @holders.get(wanted) else panic("a tick that's wanted is always given out"))
}

// The claims of `resolve` are written in these terms.

// The delay that's reported for a command, which is 0 if there's none, or none if it's withdrawn.
pub spec fn Timeline.delay(self, id: Id<T>) -> Int? { delay_of(setbacks_of(@set_back), id) }

// True if the command is tagged for `tick`, directly or by where this timeline puts its anchor.
pub spec fn Timeline.is_wanted(self, command: Command<T>, tick: Int) -> Bool {
  match command.tag {
    :at(tagged) => tick == tagged
    :after(anchor, offset) => @places(anchor, tick - offset)
  }
}

// True if `tick` is the one that the command is tagged for, or at most its slack later, and after
// its delay it has only passed over ticks that are taken.
pub spec fn Timeline.obeys_tag(self, id: Id<T>, command: Command<T>, tick: Int) -> Bool {
  delay = @delay(id) else return false
  match command.tag {
    :at(tagged) => @is_first_free(tick, tagged + delay, command.slack - delay)
    :after(anchor_id, offset) => any anchor in @placed {
      anchor.id == anchor_id
        and @is_first_free(tick, anchor.tick + offset + delay, command.slack - delay)
    }
  }
}

pub spec fn Timeline.is_first_free(self, tick: Int, wanted: Int, slack: Int) -> Bool {
  wanted <= tick <= wanted + slack and @is_full(wanted, tick - 1)
}

// True if the reason that's given for bumping the command is so.
pub spec fn Timeline.bears_out(
  self,
  entry: Bumped<T>,
  command: Command<T>,
  queue: Queue<T>,
) -> Bool {
  delay = @delay(entry.id) else return entry.reason is :withdrawn
  match entry.reason {
    :no_free_tick(wanted, holder) => @is_wanted(command, wanted - delay)
      and @places(holder, wanted)
      and @is_full(wanted, wanted + command.slack - delay)
    :anchor_bumped(id) => command.tag is :after(anchor, _)
      and anchor == id
      and any bumped in @bumped { bumped.id == id }
    :anchor_deleted => command.tag is :after(anchor, _) and queue.get(anchor) is none
    :past_end_of_clock => match command.tag {
      :at(tagged) => tagged + delay > Int.max_value()
      :after(id, offset) => any anchor in @placed {
        anchor.id == id and anchor.tick + offset + delay > Int.max_value()
      }
    }
    :withdrawn => false
  }
}

pub spec fn Timeline.places(self, id: Id<T>, tick: Int) -> Bool {
  any placed in @placed { placed.id == id and placed.tick == tick }
}

// True if each of the clock's ticks from `first` to `last` has a command.
pub spec fn Timeline.is_full(self, first: Int, last: Int) -> Bool {
  every tick: Tick {
    if first <= tick <= last {
      any placed in @placed { placed.tick == tick }
    }
  }
}
