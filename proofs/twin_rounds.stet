// Why twin queues set back the same heads, and so go through the same rounds. None of this is
// compiled.

part of proved

spec fn have_same_setbacks(
  twins: Twins,
  a: SpecMap<Id<Text>, SetBack<Text>>,
  b: SpecMap<Id<Text>, SetBack<Text>>,
) -> Bool {
  every x: Id<Text> {
    if twins.a.get(x) is not none { is_same_entry(twins, a.get(x), b.get(twins.of(x))) }
  }
}

spec fn is_same_entry(twins: Twins, a: SetBack<Text>?, b: SetBack<Text>?) -> Bool {
  if a is some(setback) {
    b is some(twin) and twins.are_same_setback(setback, twin)
  } else {
    b is none
  }
}

spec fn start_alike(twins: Twins, a: Round<Text>, b: Round<Text>) -> Bool {
  twins.hold_the_same()
    and identical(a.queue, twins.a)
    and identical(b.queue, twins.b)
    and have_same_setbacks(twins, a.setbacks, b.setbacks)
}

spec fn are_twin_rounds(twins: Twins, a: Round<Text>, b: Round<Text>) -> Bool {
  opaque
  start_alike(twins, a, b)
    and (every id, _ in a.ticks { twins.a.get(id) is not none })
    and (every id, _ in b.ticks { twins.b.get(id) is not none })
    and every x: Id<Text> {
      if twins.a.get(x) is not none { a.ticks.get(x) == b.ticks.get(twins.of(x)) }
    }
}

proof fn rounds_end_alike(twins: Twins, a: Round<Text>, b: Round<Text>, answers: Answers<Text>) {
  require start_alike(twins, a, b) and a.is_possible() and b.is_possible()
  require a.is_decided_by(answers) and b.is_decided_by(answers)
  claim are_twin_rounds(twins, a, b)

  ticks_agree(twins, a, b, answers, int_max + 1)
}

// Each command has just one twin, and each of the other queue's is a twin.
proof fn twins_pair_off(twins: Twins, a: Round<Text>, b: Round<Text>) {
  require are_twin_rounds(twins, a, b)
  claim identical(a.queue, twins.a) and identical(b.queue, twins.b)
  claim every x: Id<Text> {
    every other: Id<Text> {
      if twins.are(x, twins.of(other)) and twins.a.get(other) is not none { x == other }
    }
  }

  claim every y: Id<Text> {
    twins.b.get(y) is none or any x: Id<Text> { twins.are(x, y) }
  }
}

proof fn twins_fare_alike(twins: Twins, a: Round<Text>, b: Round<Text>, x: Id<Text>) {
  require are_twin_rounds(twins, a, b) and twins.a.get(x) is not none

  spec y = twins.of(x)
  claim a.ticks.get(x) == b.ticks.get(y) and a.wanted(x) == b.wanted(y)
  claim twins.a.is_essential(x) == twins.b.is_essential(y)
  claim if a.placed_anchor(x) is some(anchor) {
    twins.a.get(anchor) is not none and b.placed_anchor(y) == twins.of(anchor)
  } else {
    b.placed_anchor(y) is none
  }
}

proof fn heads_are_twins(twins: Twins, a: Round<Text>, b: Round<Text>, x: Id<Text>) {
  require are_twin_rounds(twins, a, b) and twins.a.get(x) is not none
  decreases a.time(x) - int_min
  claim twins.are(a.head_of(x), b.head_of(twins.of(x)))

  twins_fare_alike(twins, a, b, x)
  if a.placed_anchor(x) is some(anchor) { heads_are_twins(twins, a, b, anchor) }
}

proof fn twins_break_alike(twins: Twins, a: Round<Text>, b: Round<Text>, head: Id<Text>) {
  require are_twin_rounds(twins, a, b) and twins.a.get(head) is not none
  claim every x: Id<Text> {
    if twins.a.get(x) is not none { a.breaks(x, head) == b.breaks(twins.of(x), twins.of(head)) }
  } by {
    heads_are_twins(twins, a, b, x)
  }

  claim a.is_broken(head) == b.is_broken(twins.of(head))

  twins_pair_off(twins, a, b)
}

proof fn twins_settle_alike(
  twins: Twins,
  a: Round<Text>,
  b: Round<Text>,
  x: Id<Text>,
  judged: Id<Text>,
) {
  require are_twin_rounds(twins, a, b)
    and twins.a.get(x) is not none
    and twins.a.get(judged) is not none
  decreases a.time(x) - int_min
  claim a.is_unsettled(x, judged) == b.is_unsettled(twins.of(x), twins.of(judged))

  twins_pair_off(twins, a, b)
  twins_fare_alike(twins, a, b, x)
  twins_break_alike(twins, a, b, x)
  if a.placed_anchor(x) is some(anchor) { twins_settle_alike(twins, a, b, anchor, judged) }
}

proof fn twins_lose_alike(
  twins: Twins,
  a: Round<Text>,
  b: Round<Text>,
  x: Id<Text>,
  judged: Id<Text>,
) {
  require are_twin_rounds(twins, a, b)
    and twins.a.get(x) is not none
    and twins.a.get(judged) is not none
  claim a.lost_to_unsettled(x, judged) == b.lost_to_unsettled(twins.of(x), twins.of(judged))

  twins_pair_off(twins, a, b)
  twins_fare_alike(twins, a, b, x)
  prove every holder: Id<Text> {
    if twins.a.get(holder) is not none {
      a.ticks.get(holder) == b.ticks.get(twins.of(holder))
        and a.is_unsettled(holder, judged) == b.is_unsettled(twins.of(holder), twins.of(judged))
    }
  } by {
    twins_fare_alike(twins, a, b, holder)
    twins_settle_alike(twins, a, b, holder, judged)
  }
}

proof fn twins_wait_alike(twins: Twins, a: Round<Text>, b: Round<Text>, head: Id<Text>) {
  require are_twin_rounds(twins, a, b) and twins.a.get(head) is not none
  claim a.waits(head) == b.waits(twins.of(head))

  twins_pair_off(twins, a, b)
  twins_break_alike(twins, a, b, head)
  twins_settle_alike(twins, a, b, head, head)
  prove every x: Id<Text> {
    if twins.a.get(x) is not none {
      a.lost_to_unsettled(x, head) == b.lost_to_unsettled(twins.of(x), twins.of(head))
    }
  } by {
    twins_lose_alike(twins, a, b, x, head)
  }
}

proof fn broken_heads_are_queued(round: Round<Text>) {
  require every id, _ in round.ticks { round.queue.get(id) is not none }
  claim every head: Id<Text> {
    if round.is_broken(head) { round.queue.get(head) is not none }
  }
}

proof fn twins_are_set_back_alike(twins: Twins, a: Round<Text>, b: Round<Text>) {
  require are_twin_rounds(twins, a, b)
  claim every x: Id<Text> {
    if twins.a.get(x) is not none { a.sets_back(x) == b.sets_back(twins.of(x)) }
  }

  claim (any x: Id<Text> { a.is_broken(x) }) == any y: Id<Text> { b.is_broken(y) }

  twins_pair_off(twins, a, b)
  broken_heads_are_queued(a)
  broken_heads_are_queued(b)
  prove every x: Id<Text> {
    if twins.a.get(x) is not none {
      a.is_broken(x) == b.is_broken(twins.of(x))
        and a.waits(x) == b.waits(twins.of(x))
        and a.time(x) == b.time(twins.of(x))
    }
  } by {
    twins_break_alike(twins, a, b, x)
    twins_wait_alike(twins, a, b, x)
  }
}

proof fn setbacks_are_twins(
  twins: Twins,
  a: Round<Text>,
  b: Round<Text>,
  head: Id<Text>,
  times: Int,
  setback: SetBack<Text>,
  twin: SetBack<Text>,
) {
  require are_twin_rounds(twins, a, b) and b.is_possible()
  require a.makes(head, times, setback) and b.makes(twins.of(head), times, twin)
  claim twins.are_same_setback(setback, twin)

  twins_pair_off(twins, a, b)
  twins_fare_alike(twins, a, b, head)
  twins_break_alike(twins, a, b, head)
  prove twins.are(setback.failed, twin.failed)
  twins_fare_alike(twins, a, b, setback.failed)
  prove twins.are_same_reason(setback.reason, twin.reason)
}

spec fn have_same_counts(twins: Twins, xs: [Round<Text>], ys: [Round<Text>]) -> Bool {
  every x: Id<Text> {
    if twins.a.get(x) is not none { times_set_back(xs, x) == times_set_back(ys, twins.of(x)) }
  }
}

proof fn next_rounds_start_alike(
  twins: Twins,
  xs: [Round<Text>],
  a: Round<Text>,
  ys: [Round<Text>],
  b: Round<Text>,
  next_a: SpecMap<Id<Text>, SetBack<Text>>,
  next_b: SpecMap<Id<Text>, SetBack<Text>>,
) {
  require are_twin_rounds(twins, a, b)
    and b.is_possible()
    and have_same_counts(twins, xs, ys)
    and a.leads_to(xs, next_a)
    and b.leads_to(ys, next_b)
  claim have_same_setbacks(twins, next_a, next_b)
  claim have_same_counts(twins, xs + [a], ys + [b])

  twins_are_set_back_alike(twins, a, b)
  prove every x: Id<Text> {
    if twins.a.get(x) is not none { is_same_entry(twins, next_a.get(x), next_b.get(twins.of(x))) }
  } by {
    if a.sets_back(x) and next_a.get(x) is some(setback) and next_b.get(twins.of(x)) is some(twin) {
      setbacks_are_twins(twins, a, b, x, times_set_back(xs, x), setback, twin)
    }
  }
}

// All that `resolve` claims of its rounds, for one set of answers.
spec fn is_history(earlier: [Round<Text>], last: Round<Text>, answers: Answers<Text>) -> Bool {
  opaque
  last.queue.goes_through(earlier, last.setbacks)
    and (every round in earlier { round.is_decided_by(answers) })
    and last.is_possible()
    and last.is_decided_by(answers)
    and every id: Id<Text> { not last.has_failed(id) }
}

spec fn nth(earlier: [Round<Text>], last: Round<Text>, i: Int) -> Round<Text> {
  if 0 <= i < earlier.size { earlier[i] } else { last }
}

proof fn nth_round_is_sound(
  earlier: [Round<Text>],
  last: Round<Text>,
  answers: Answers<Text>,
  i: Int,
) {
  require is_history(earlier, last, answers) and 0 <= i <= earlier.size

  spec round = nth(earlier, last, i)
  claim identical(round.queue, last.queue) and round.is_possible() and round.is_decided_by(answers)
  claim if i == 0 {
    every id: Id<Text> { not round.setbacks.has(id) }
  }

  claim if i < earlier.size {
    round.leads_to(earlier[..i], nth(earlier, last, i + 1).setbacks)
  }

  claim (i < earlier.size) == any head: Id<Text> { round.is_broken(head) }
}

proof fn nth_rounds_are_twins(
  twins: Twins,
  xs: [Round<Text>],
  a: Round<Text>,
  ys: [Round<Text>],
  b: Round<Text>,
  answers: Answers<Text>,
  i: Int,
) {
  require twins.hold_the_same() and identical(a.queue, twins.a) and identical(b.queue, twins.b)
  require is_history(xs, a, answers)
    and is_history(ys, b, answers)
    and 0 <= i <= min(xs.size, ys.size)
  claim are_twin_rounds(twins, nth(xs, a, i), nth(ys, b, i))
  claim have_same_counts(twins, xs[..i], ys[..i])

  nth_round_is_sound(xs, a, answers, i)
  nth_round_is_sound(ys, b, answers, i)
  if i > 0 {
    nth_rounds_are_twins(twins, xs, a, ys, b, answers, i - 1)

    // Each side's round leads to its next one.
    nth_round_is_sound(xs, a, answers, i - 1)
    nth_round_is_sound(ys, b, answers, i - 1)
    next_rounds_start_alike(
      twins,
      xs[..i - 1],
      nth(xs, a, i - 1),
      ys[..i - 1],
      nth(ys, b, i - 1),
      nth(xs, a, i).setbacks,
      nth(ys, b, i).setbacks,
    )
  }

  rounds_end_alike(twins, nth(xs, a, i), nth(ys, b, i), answers)
}

// Neither side can stop first, since its twin would have nothing broken either.
proof fn last_rounds_are_twins(
  twins: Twins,
  xs: [Round<Text>],
  a: Round<Text>,
  ys: [Round<Text>],
  b: Round<Text>,
  answers: Answers<Text>,
) {
  require twins.hold_the_same() and identical(a.queue, twins.a) and identical(b.queue, twins.b)
  require is_history(xs, a, answers) and is_history(ys, b, answers)
  claim are_twin_rounds(twins, a, b)

  spec count = min(xs.size, ys.size)
  nth_rounds_are_twins(twins, xs, a, ys, b, answers, count)
  nth_round_is_sound(xs, a, answers, count)
  nth_round_is_sound(ys, b, answers, count)
  twins_are_set_back_alike(twins, nth(xs, a, count), nth(ys, b, count))
}
