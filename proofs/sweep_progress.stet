// Why a round that only visits some ticks is as good as one that visits them all. None of this is
// compiled.

part of cmdqueue

proof fn ready_is_at_the_horizon<T: Owned>(sweep: Sweep<T>, before: Round<T>) {
  require sweep.is_ready_after(before)
  claim sweep.has_reached(sweep.queue.horizon, before)
  claim sweep.round().is_quiet_at(sweep.queue.horizon) and before.is_quiet_at(sweep.queue.horizon)
}

// From `end` to `next`, no tag has changed and nobody is waiting at the start. So each contest is
// the one that the last round held.
proof fn quiet_ticks_stand<T: Owned>(sweep: Sweep<T>, before: Round<T>, end: Int, next: Int) {
  require sweep.has_reached(end, before)
    and sweep.round().is_quiet_at(end)
    and before.is_quiet_at(end)
  require end <= next <= Int.max_value() + 1 and sweep.keeps_changes_from(next)
  require next == end or next > Int.max_value() or not sweep.holders.has(next - 1)
  claim sweep.has_reached(next, before) and sweep.round().is_quiet_at(next)
  claim every answers: Answers<T> {
    if before.is_decided_by(answers) and sweep.round().is_decided_before(end, answers) {
      sweep.round().is_decided_before(next, answers)
    }
  }
}

proof fn visit_reaches_further<T: Owned>(
  was: Sweep<T>,
  sweep: Sweep<T>,
  before: Round<T>,
  tick: Tick,
) {
  require was.has_reached(tick, before) and sweep.is_visit_of(was, tick)
  claim sweep.has_reached(tick + 1, before)
}

proof fn last_tick_ends_the_round<T: Owned>(sweep: Sweep<T>, before: Round<T>) {
  require sweep.has_reached(Int.max_value() + 1, before)
  claim sweep.is_at_rest()
}
