// What's true of a sweep between any two of its steps. None of this is compiled.
//
// The proofs see a sweep as the Round of rounds.stet that it holds so far, `@round()`. `before` is
// always the last round, and `end` is the first tick that this one hasn't reached. Each round takes
// the sweep through four states:
//
//   is_ready_after     before `run`, with the new setbacks recorded
//   is_between_visits  each time round the loop in `run`
//   is_visiting        from `begin_visit` to `end_visit`, while the lookup is asked
//   is_finished        after `run`, and all that judging the round or listing its timeline needs
//
// The middle two each say that the cursor's lists are right (contenders.stet), and that the sweep
// itself `is_swept_to` the cursor, or `is_open_at` the tick that's being visited. Those come to:
//
//   is_sound_before     the earlier ticks are given out by the rules
//   is_unvisited_from   the later ones are as `before` left them
//   notes_what_differs  no tick that needs a visit will be skipped (noted_changes.stet)
//   can_find_everyone   no visit will miss a command (noted_changes.stet)
//
// sweep_progress.stet shows that each step leads to the next state, and sweep_contests.stet that
// the right command wins each tick. From `is_finished`, judging.stet gets the next setbacks, and
// sweep_results.stet the timeline.

part of cmdqueue

spec fn Sweep.round(self) -> Round<T> {
  Round { queue: @queue, setbacks: SpecMap.of(@setbacks), ticks: SpecMap.of(@ticks) }
}

spec fn Sweep.contest(self, tick: Tick) -> Contest<T> { @round().contest(tick) }

// A lemma's Tick can be any size, unless it requires this.
spec fn is_on_the_clock(tick: Int) -> Bool { Int.min_value() <= tick <= Int.max_value() }

// What the first round starts from. Nothing was queued, so each tag is a change.
spec fn Round.of_nothing() -> Round<T> {
  Round {
    queue: Queue<T>.new(0),
    setbacks: SpecMap<Id<T>, SetBack<T>>(),
    ticks: SpecMap<Id<T>, Tick>(),
  }
}

// The first tick that the round hasn't reached, which may be just past the end of the clock.
spec fn Cursor.end(self) -> Int {
  if @tick is some(tick) { tick } else { Int.max_value() + 1 }
}

// True if what a round only reads is as it was.
spec fn Sweep.has_inputs_of(self, was: Sweep<T>) -> Bool {
  identical(@queue, was.queue)
    and identical(@followers, was.followers)
    and identical(@setbacks, was.setbacks)
    and identical(@times_delayed, was.times_delayed)
}

// True if a round can start, and `before` is the last one.
spec fn Sweep.is_ready_after(self, before: Round<T>) -> Bool {
  opaque
  @can_note_from(@queue.horizon)
    and @queue.allows(SpecMap.of(@setbacks))
    and @maps_agree()
    and @can_find_everyone()
    and before.is_possible()
    and before.is_quiet_at(@queue.horizon)
    and (every id: Id<T> { @ticks.get(id) == before.ticks.get(id) })
    and @notes_what_differs(before, @queue.horizon)
}

// True between two visits.
spec fn Sweep.is_between_visits(self, cursor: Cursor<T>, before: Round<T>) -> Bool {
  opaque
  @is_swept_to(cursor.end(), before)
    and @round().is_waited_by(cursor.end(), cursor.waiting)
    and if cursor.is_quiet {
      cursor.waiting.is_empty() and before.is_quiet_at(cursor.end())
    }
}

// True while a visit waits for the lookup's answers.
spec fn Sweep.is_visiting(self, visit: Visit<T>, cursor: Cursor<T>, before: Round<T>) -> Bool {
  opaque
  @is_open_at(visit.tick, before)
    and @can_find_everyone_during(visit.tick, visit.ids)
    and @round().is_waited_by(visit.tick, cursor.waiting)
    and @round().is_tagged_by(visit.tick, visit.tagged)
}

// True if a round is over.
spec fn Sweep.is_finished(self) -> Bool {
  opaque
  @is_sound_before(Int.max_value() + 1) and @can_find_everyone() and @round().is_possible()
}

// True if the round has dealt with each tick before `end`, and hasn't touched the rest.
spec fn Sweep.is_swept_to(self, end: Int, before: Round<T>) -> Bool {
  @is_sound_before(end)
    and @can_find_everyone()
    and @is_unvisited_from(end, before)
    and @notes_what_differs(before, end)
}

// The same, once a visit has taken this tick's changes and losers out of the sweep. It holds them
// itself, so only `is_visiting` can say that everyone can be found.
spec fn Sweep.is_open_at(self, tick: Tick, before: Round<T>) -> Bool {
  @is_sound_before(tick)
    and @is_unvisited_from(tick, before)
    and @notes_what_differs(before, tick + 1)
}

// True if the ticks from `end` on are as `before` left them.
spec fn Sweep.is_unvisited_from(self, end: Int, before: Round<T>) -> Bool {
  opaque
  before.is_possible()
    and @round().follows_from(end, before)
    and (every tick, id in @holders { tick < end or before.ticks.get(id) == tick })
    and every id, tick in before.ticks { tick < end or @holders.get(tick) == id }
}

// True if each command that this round hasn't placed yet has the tick that `before` gave it, or
// none if that tick has been passed.
spec fn Round.follows_from(self, end: Int, before: Round<T>) -> Bool {
  every id: Id<T> {
    @time(id) < end
      or @ticks.get(id) == if before.time(id) >= end { before.ticks.get(id) } else { none }
  }
}

// True if the ticks before `end` are given out as some lookup could have, and the sweep's own
// records are in order.
spec fn Sweep.is_sound_before(self, end: Int) -> Bool {
  opaque
  @can_note_from(end)
    and @queue.allows(SpecMap.of(@setbacks))
    and @maps_agree_before(end)
    and @round().is_possible_before(end)
}

// These two are `is_possible` and `is_decided_by`, for just the ticks before `end`.
spec fn Round.is_possible_before(self, end: Int) -> Bool {
  (every id, tick in @ticks { tick >= end or @contest(tick).bid(id) is not none })
    and every tick: Tick {
      every id: Id<T> {
        tick >= end or @contest(tick).bid(id) is none or @contest(tick).is_awarded()
      }
    }
}

spec fn Round.is_decided_before(self, end: Int, answers: Answers<T>) -> Bool {
  opaque
  every id, tick in @ticks { tick >= end or @contest(tick).is_won_by(id, answers) }
}

spec fn Round.keeps_the_horizon(self) -> Bool {
  every id, tick in @ticks { @queue.commands.has(id) and tick >= @queue.horizon }
}

spec fn Sweep.maps_agree(self) -> Bool { @maps_agree_before(Int.max_value() + 1) }

// True if `ticks` and `holders` say the same, except that a command which has won a tick before
// `end` may still be the holder of a later one.
spec fn Sweep.maps_agree_before(self, end: Int) -> Bool {
  (every id, tick in @ticks { @holders.get(tick) == id })
    and every tick, id in @holders { @ticks.get(id) == tick or @round().time(id) < end <= tick }
}

// True if the timeline is that of `was`, but for who has this tick.
spec fn Sweep.is_award_of(self, was: Sweep<T>, tick: Tick) -> Bool {
  opaque
  (every other: Tick {
    other == tick or @holders.get(other) == was.holders.get(other)
  }) and @round().is_award_of(was.round(), tick, @holders.get(tick))
}

spec fn Round.is_award_of(self, was: Round<T>, tick: Tick, winner: Id<T>?) -> Bool {
  identical(@queue, was.queue) and identical(@setbacks, was.setbacks) and every id: Id<T> {
    @ticks.get(id)
      == if winner == id {
        some(tick)
      } else if was.ticks.get(id) == tick {
        none
      } else {
        was.ticks.get(id)
      }
  }
}

// True if the winner could take the tick, or there's none and nobody could.
spec fn Round.may_award(self, tick: Tick, winner: Id<T>?) -> Bool {
  if winner is some(id) {
    @contest(tick).bid(id) is not none
  } else {
    every id: Id<T> { @contest(tick).bid(id) is none }
  }
}

// True if this is what a visit to the tick makes of `was`.
spec fn Sweep.is_visit_of(self, was: Sweep<T>, tick: Tick) -> Bool {
  opaque
  @is_award_of(was, tick)
    and was.round().may_award(tick, @holders.get(tick))
    and @can_note_from(tick + 1)
    and @can_find_everyone()
    and @notes_what_differs(was.round(), tick + 1)
    and @keeps_changes_after(tick, was)
}
