// Why a round that only visits some ticks is as good as one that visits them all. None of this is
// compiled.

part of cmdqueue

proof fn ready_is_at_the_horizon<T: Owned>(sweep: Sweep<T>, cursor: Cursor<T>, before: Round<T>) {
  require sweep.is_ready_after(before)
    and cursor.tick == sweep.queue.horizon
    and cursor.waiting.is_empty()
  claim sweep.is_between_visits(cursor, before)
  claim every answers: Answers<T> { sweep.round().is_decided_before(cursor.end(), answers) }

  prove sweep.is_swept_to(sweep.queue.horizon, before)
  prove sweep.round().is_quiet_at(sweep.queue.horizon)
}

proof fn reopening_begins_a_visit<T: Owned>(
  was: Sweep<T>,
  sweep: Sweep<T>,
  before: Round<T>,
  tick: Tick,
) {
  require was.is_swept_to(tick, before)
    and identical(sweep, Sweep { ..was, changes: sweep.changes, losers: sweep.losers })
  require sweep.can_note_from(tick) and sweep.keeps_changes_after(tick, was)
  claim sweep.is_open_at(tick, before)
}

// From `end` to `next`, no tag has changed and nobody is waiting at the start. So each contest is
// the one that the last round held.
proof fn quiet_ticks_stand<T: Owned>(sweep: Sweep<T>, before: Round<T>, end: Int, next: Int) {
  require sweep.is_swept_to(end, before)
    and sweep.round().is_quiet_at(end)
    and before.is_quiet_at(end)
  require is_on_the_clock(end)
    and end <= next <= Int.max_value() + 1
    and sweep.keeps_changes_from(next)
  require next == end or next > Int.max_value() or not sweep.holders.has(next - 1)

  spec round = sweep.round()
  claim sweep.is_swept_to(next, before) and round.is_quiet_at(next)
  claim every answers: Answers<T> {
    if before.is_decided_by(answers) and round.is_decided_before(end, answers) {
      round.is_decided_before(next, answers)
    }
  }

  prove round.is_unchanged_between(end, next, before)
  unchanged_ticks_have_the_same_bids(round, before, end, next)
  same_bids_same_wins(round, before, end, next)
  prove round.is_possible_before(next)
  if end < next <= Int.max_value() { empty_tick_leaves_quiet(round, next - 1) }
}

spec fn Round.is_unchanged_between(self, end: Int, next: Int, before: Round<T>) -> Bool {
  @follows_from(end, before)
    and @is_possible_before(end)
    and before.is_possible_before(Int.max_value() + 1)
    and @is_quiet_at(end)
    and before.is_quiet_at(end)
    and every id: Id<T> {
      if (@wanted(id) is some(tick) and end <= tick < next)
          or (before.wanted(id) is some(was) and end <= was < next) {
        @tags_alike(before, id)
      }
    }
}

// True if each tick from `end` up to `next` has the same bids and the same holder as in `before`.
spec fn Round.has_same_contests_between(self, end: Int, next: Int, before: Round<T>) -> Bool {
  every tick: Tick {
    every id: Id<T> {
      if end <= tick < next {
        @contest(tick).bid(id) == before.contest(tick).bid(id)
          and (@ticks.get(id) == tick) == (before.ticks.get(id) == tick)
          and (@ticks.get(id) != tick or identical(@queue, before.queue))
      }
    }
  }
}

proof fn unchanged_ticks_have_the_same_bids<T: Owned>(
  round: Round<T>,
  before: Round<T>,
  end: Int,
  next: Int,
) {
  require round.is_unchanged_between(end, next, before)
  claim round.has_same_contests_between(end, next, before)
}

proof fn same_bids_same_wins<T: Owned>(round: Round<T>, before: Round<T>, end: Int, next: Int) {
  require round.has_same_contests_between(end, next, before)
  claim every answers: Answers<T> {
    every id, tick in round.ticks {
      if end <= tick < next and before.contest(tick).is_won_by(id, answers) {
        round.contest(tick).is_won_by(id, answers)
      }
    }
  } by {
    if end <= tick < next and round.ticks.get(id) == tick {
      same_bids_same_winner(before.contest(tick), round.contest(tick), id, answers)
    }
  }
}

// Whoever was waiting would have taken an empty tick.
proof fn empty_tick_leaves_quiet<T: Owned>(round: Round<T>, tick: Tick) {
  require is_on_the_clock(tick)
  require round.is_possible_before(tick + 1) and not round.contest(tick).is_awarded()
  claim round.is_quiet_at(tick + 1)
}

proof fn award_hides_nobody<T: Owned>(was: Sweep<T>, sweep: Sweep<T>, tick: Tick, ids: [Id<T>]) {
  require was.can_find_everyone_during(tick, ids) and identical(sweep.losers, was.losers)
  require identical(sweep.queue, was.queue)
  require sweep.has_noted_changes_since(was) and sweep.is_award_of(was, tick)
  claim sweep.can_find_everyone_during(tick, ids)
}

proof fn steps_make_a_visit<T: Owned>(
  was: Sweep<T>,
  awarded: Sweep<T>,
  sweep: Sweep<T>,
  tick: Tick,
) {
  require awarded.can_note_from(tick)
    and awarded.has_noted_changes_since(was)
    and awarded.is_award_of(was, tick)
  require was.round().may_award(tick, awarded.holders.get(tick))
  require identical(sweep.round(), awarded.round()) and identical(sweep.holders, awarded.holders)
  require identical(sweep.followers, awarded.followers)
    and identical(sweep.suspects, awarded.suspects)
  require sweep.keeps_changes_after(tick, awarded) and sweep.can_find_everyone()
  claim sweep.is_visit_of(was, tick)
}

proof fn losers_join_the_waiting<T: Owned>(
  was: Round<T>,
  round: Round<T>,
  tick: Tick,
  winner: Id<T>?,
  waiting: [Contender<T>],
  losers: [Contender<T>],
) {
  require is_on_the_clock(tick)
  require was.is_possible_before(tick)
    and was.may_award(tick, winner)
    and round.is_award_of(was, tick, winner)
  require was.is_left_waiting(tick, winner, waiting) and round.is_lost_by(tick, winner, losers)
  claim round.is_waited_by(tick + 1, waiting + losers)

  prove every loser in losers { round.time(loser.id) > tick }
  prove every contender in waiting {
    contender.is_sound(round) and round.time(contender.id) > tick
  }

  prove round.is_in_tie_order(waiting + losers)
}

proof fn visit_reaches_further<T: Owned>(
  was: Sweep<T>,
  sweep: Sweep<T>,
  before: Round<T>,
  tick: Tick,
) {
  require is_on_the_clock(tick)
  require was.is_open_at(tick, before) and sweep.is_visit_of(was, tick)

  spec winner = copy sweep.holders.get(tick)
  claim sweep.is_swept_to(tick + 1, before)
  claim sweep.round().is_award_of(was.round(), tick, winner) and was.round().may_award(tick, winner)
  claim was.holders.has(tick) or before.is_quiet_at(tick + 1)

  award_is_possible(was.round(), sweep.round(), tick, winner)
  prove sweep.is_sound_before(tick + 1)
  prove sweep.round().follows_from(tick + 1, before)
  prove sweep.notes_what_differs(before, tick + 1)
  if not was.holders.has(tick) { empty_tick_leaves_quiet(before, tick) }
}

proof fn award_is_possible<T: Owned>(was: Round<T>, round: Round<T>, tick: Tick, winner: Id<T>?) {
  require is_on_the_clock(tick)
  require was.is_possible_before(tick)
    and was.may_award(tick, winner)
    and round.is_award_of(was, tick, winner)
  claim round.is_possible_before(tick + 1)

  prove agree_before(was, round, tick)
  prove every earlier: Tick {
    every id: Id<T> {
      earlier > tick or round.contest(earlier).bid(id) == was.contest(earlier).bid(id)
    }
  } by {
    if earlier <= tick {
      only_the_past_matters(was.contest(earlier), round.contest(earlier))
    }
  }
}

// A contest only depends on earlier ticks, so a win stands whatever is awarded after it.
proof fn visit_keeps_the_wins<T: Owned>(
  was: Round<T>,
  round: Round<T>,
  tick: Tick,
  winner: Id<T>?,
) {
  require is_on_the_clock(tick)
  require was.may_award(tick, winner) and round.is_award_of(was, tick, winner)
  claim agree_before(was, round, tick)
  claim every answers: Answers<T> {
    if was.is_decided_before(tick, answers)
        and (if winner is some(id) { was.contest(tick).is_won_by(id, answers) }) {
      round.is_decided_before(tick + 1, answers)
    }
  }

  wins_stand(was, round, tick)
}

proof fn noted_changes_keep_it_ready<T: Owned>(was: Sweep<T>, sweep: Sweep<T>, before: Round<T>) {
  require was.is_ready_after(before) and sweep.has_noted_changes_since(was)
  require identical(sweep.queue, was.queue)
    and identical(sweep.holders, was.holders)
    and identical(sweep.losers, was.losers)
  claim sweep.can_find_everyone() and sweep.notes_what_differs(before, sweep.queue.horizon)
}
