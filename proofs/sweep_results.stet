// Carries what's known of a finished sweep over to its timeline. None of this is compiled.

part of cmdqueue

spec fn Sweep.is_listed_by(self, list: [Placed<T>]) -> Bool {
  (every j in 0..list.size {
    every i in 0..j { list[i].tick < list[j].tick }
  }) and @is_listed_in_any_order_by(list)
}

spec fn Sweep.is_listed_in_any_order_by(self, list: [Placed<T>]) -> Bool {
  (every id: Id<T> { list.count(placed => placed.id == id) == Int(@ticks.has(id)) })
    and (every tick, id in @holders {
      any placed in list { placed.id == id and placed.tick == tick }
    })
    and every placed in list {
      @ticks.get(placed.id) == placed.tick
        and @queue.get(placed.id) is some(command)
        and identical(placed.payload, command.payload)
    }
}

spec fn Sweep.is_reported_by(self, report: [Bumped<T>]) -> Bool {
  (every id: Id<T> {
    report.count(bumped => bumped.id == id) == Int(@queue.commands.has(id) and not @ticks.has(id))
  }) and every bumped in report { @round().explains(bumped) }
}

spec fn Sweep.has_setbacks_of(self, list: [SetBack<T>]) -> Bool {
  every id: Id<T> {
    identical(setbacks_of(list).get(id), SpecMap.of(@setbacks).get(id))
  }
}

spec fn Round.explains(self, bumped: Bumped<T>) -> Bool {
  command = @queue.get(bumped.id) else return false
  identical(bumped.payload, command.payload)
    and (bumped.reason is :withdrawn) == (delay_of(@setbacks, bumped.id) is none)
    and match bumped.reason {
      :no_free_tick(_, _) | :past_end_of_clock => @failed_for(bumped.id, bumped.reason)
      :anchor_bumped(anchor) => @queue.anchor_of(bumped.id) == anchor
        and @queue.commands.has(anchor)
        and not @ticks.has(anchor)
      :anchor_deleted =>
        @queue.anchor_of(bumped.id) is some(anchor) and not @queue.commands.has(anchor)
      :withdrawn => true
    }
}

// No tick is wasted, so each one that a command passed over is taken. One at an offset of 0 can't
// bid for the tick that it wants, but its anchor has that.
proof fn passed_tick_is_taken<T: Owned>(sweep: Sweep<T>, id: Id<T>, tick: Tick) {
  require sweep.is_finished() and is_on_the_clock(tick)

  spec round = sweep.round()
  spec is_passed = round.wanted(id) is some(wanted)
    and round.last(id) is some(last)
    and wanted <= tick <= min(last, round.time(id) - 1)
  claim if is_passed { sweep.holders.has(tick) }

  prove sweep.maps_agree() and round.is_possible_before(tick + 1)
  prove if is_passed {
    round.contest(tick).bid(id) is not none
      or (sweep.queue.anchor_of(id) is some(anchor) and round.ticks.get(anchor) == tick)
  }
}

proof fn passed_ticks_are_listed<T: Owned>(sweep: Sweep<T>, timeline: Timeline<T>, id: Id<T>) {
  require sweep.is_finished() and sweep.is_listed_by(timeline.placed)

  spec round = sweep.round()
  claim if round.wanted(id) is some(wanted) and round.last(id) is some(last) {
    timeline.is_full(wanted, min(last, round.time(id) - 1))
  }

  if round.wanted(id) is some(wanted) and round.last(id) is some(last) {
    prove every tick: Tick {
      if wanted <= tick <= min(last, round.time(id) - 1) { sweep.holders.has(tick) }
    } by {
      passed_tick_is_taken(sweep, id, tick)
    }
  }
}

proof fn placements_obey_tags<T: Owned>(sweep: Sweep<T>, timeline: Timeline<T>) {
  require sweep.is_finished() and sweep.is_listed_by(timeline.placed)
  require sweep.has_setbacks_of(timeline.set_back)
  claim every placed in timeline.placed {
    sweep.queue.get(placed.id) is some(command)
      and timeline.obeys_tag(placed.id, command, placed.tick)
  }

  prove every placed in timeline.placed {
    sweep.queue.get(placed.id) is some(command)
      and timeline.obeys_tag(placed.id, command, placed.tick)
  } by {
    placement_obeys_tag(sweep, timeline, placed.id, placed.tick)
  }
}

proof fn placement_obeys_tag<T: Owned>(
  sweep: Sweep<T>,
  timeline: Timeline<T>,
  id: Id<T>,
  tick: Tick,
) {
  require sweep.is_finished()
    and sweep.is_listed_by(timeline.placed)
    and sweep.ticks.get(id) == tick
  require sweep.has_setbacks_of(timeline.set_back)
  claim sweep.queue.get(id) is some(command) and timeline.obeys_tag(id, command, tick)

  passed_ticks_are_listed(sweep, timeline, id)
}

proof fn reasons_are_true<T: Owned>(sweep: Sweep<T>, timeline: Timeline<T>) {
  require sweep.is_finished()
    and sweep.is_listed_by(timeline.placed)
    and sweep.is_reported_by(timeline.bumped)
    and sweep.has_setbacks_of(timeline.set_back)
  claim every bumped in timeline.bumped {
    sweep.queue.get(bumped.id) is some(command) and timeline.bears_out(bumped, command, sweep.queue)
  } by {
    reason_is_true(sweep, timeline, bumped)
  }
}

proof fn reason_is_true<T: Owned>(sweep: Sweep<T>, timeline: Timeline<T>, bumped: Bumped<T>) {
  require sweep.is_finished()
    and sweep.is_listed_by(timeline.placed)
    and sweep.is_reported_by(timeline.bumped)
    and sweep.has_setbacks_of(timeline.set_back)
    and sweep.round().explains(bumped)
    and not sweep.ticks.has(bumped.id)
  claim sweep.queue.get(bumped.id) is some(command)
    and timeline.bears_out(bumped, command, sweep.queue)

  prove sweep.maps_agree()

  passed_ticks_are_listed(sweep, timeline, bumped.id)
}

// True if the rounds differ at most in the order of their maps.
spec fn Round.is_like(self, other: Round<T>) -> Bool {
  identical(@queue, other.queue)
    and (every id: Id<T> { identical(@setbacks.get(id), other.setbacks.get(id)) })
    and every id: Id<T> { @ticks.get(id) == other.ticks.get(id) }
}

// A timeline's round has its maps in another order than the sweep's, so the prover doesn't take
// them for the same. This is true if all that `resolve` claims of `other` carries over.
spec fn Round.stands_for(self, other: Round<T>) -> Bool {
  @is_like(other)
    and @is_possible()
    and (every answers: Answers<T> {
      if other.is_decided_by(answers) { @is_decided_by(answers) }
    })
    and every tick: Tick {
      every challenger: T {
        every holder: T {
          if other.contest(tick).are_rivals(challenger, holder) {
            @contest(tick).are_rivals(challenger, holder)
          }
        }
      }
    }
}

proof fn like_round_stands_for<T: Owned>(round: Round<T>, other: Round<T>) {
  require round.is_like(other) and other.is_possible()
  claim round.stands_for(other)

  prove round.is_possible()

  wins_stand(other, round, Int.max_value())
  rivals_stay_rivals(other, round, Int.max_value())
}

proof fn timeline_stands_for_the_round<T: Owned>(
  sweep: Sweep<T>,
  timeline: Timeline<T>,
  earlier: [Round<T>],
) {
  require sweep.is_finished() and sweep.comes_after(earlier)
  require sweep.is_listed_by(timeline.placed) and sweep.has_setbacks_of(timeline.set_back)
  claim timeline.round(sweep.queue).stands_for(sweep.round())
  claim sweep.queue.goes_through(earlier, setbacks_of(timeline.set_back))

  prove every id: Id<T> { ticks_of(timeline.placed).get(id) == sweep.ticks.get(id) }

  like_round_stands_for(timeline.round(sweep.queue), sweep.round())
  same_setbacks_same_rounds(
    sweep.queue,
    earlier,
    SpecMap.of(sweep.setbacks),
    setbacks_of(timeline.set_back),
  )
}
