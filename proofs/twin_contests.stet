// Why twin queues, which hold the same commands, give each tick of a round to twins if they have
// the same delays. None of this is compiled.

part of proved

// True if the two sides have placed the same commands at the same ticks, before `tick`.
spec fn have_same_ticks_before(
  twins: Twins,
  a: SpecMap<Id<Text>, Tick>,
  b: SpecMap<Id<Text>, Tick>,
  tick: Int,
) -> Bool {
  every x: Id<Text> {
    if twins.a.get(x) is not none {
      placed_before(a, x, tick) == placed_before(b, twins.of(x), tick)
    }
  }
}

spec fn placed_before(ticks: SpecMap<Id<Text>, Tick>, id: Id<Text>, tick: Int) -> Tick? {
  if ticks.get(id) is some(placed) and placed < tick { placed } else { none }
}

spec fn have_same_delays(
  twins: Twins,
  a: SpecMap<Id<Text>, SetBack<Text>>,
  b: SpecMap<Id<Text>, SetBack<Text>>,
) -> Bool {
  every x: Id<Text> {
    if twins.a.get(x) is not none { delay_of(a, x) == delay_of(b, twins.of(x)) }
  }
}

spec fn are_twin_contests(twins: Twins, a: Contest<Text>, b: Contest<Text>) -> Bool {
  twins.hold_the_same()
    and identical(a.queue, twins.a)
    and identical(b.queue, twins.b)
    and a.tick == b.tick
    and have_same_delays(twins, a.setbacks, b.setbacks)
    and (every id, _ in a.ticks { twins.a.get(id) is not none })
    and (every id, _ in b.ticks { twins.b.get(id) is not none })
    and have_same_ticks_before(twins, a.ticks, b.ticks, a.tick)
}

proof fn twins_bid_alike(twins: Twins, a: Contest<Text>, b: Contest<Text>) {
  require are_twin_contests(twins, a, b)
  claim every x: Id<Text> {
    if twins.a.get(x) is not none { a.bid(x) == b.bid(twins.of(x)) }
  }
}

proof fn twins_enter_alike(twins: Twins, a: Contest<Text>, b: Contest<Text>) {
  require are_twin_contests(twins, a, b)
  claim every x: Id<Text> {
    if twins.a.get(x) is not none { a.is_entrant(x) == b.is_entrant(twins.of(x)) }
  }

  twins_bid_alike(twins, a, b)
}

proof fn twins_line_up_alike(
  twins: Twins,
  a: Contest<Text>,
  b: Contest<Text>,
  xs: [Id<Text>],
  ys: [Id<Text>],
) {
  require are_twin_contests(twins, a, b) and a.is_lineup(xs) and b.is_lineup(ys)
  claim twins.are_listed_by(xs, ys)

  twins_bid_alike(twins, a, b)
  twins_enter_alike(twins, a, b)
  same_members_sorted(xs.map(x => twins.of(x)), ys, (y, z) => b.wins_tie(y, z))
}

spec fn Twins.are_listed_by(self, xs: [Id<Text>], ys: [Id<Text>]) -> Bool {
  xs.size == ys.size and every i in 0..xs.size { @are(xs[i], ys[i]) }
}

proof fn best_are_twins(
  twins: Twins,
  a: Contest<Text>,
  b: Contest<Text>,
  xs: [Id<Text>],
  ys: [Id<Text>],
  count: Int,
  answers: Answers<Text>,
) {
  require are_twin_contests(twins, a, b) and twins.are_listed_by(xs, ys) and 0 < count <= xs.size
  claim twins.are(a.best_of(xs, count, answers), b.best_of(ys, count, answers))

  if count > 1 { best_are_twins(twins, a, b, xs, ys, count - 1, answers) }
}

proof fn winners_are_twins(
  twins: Twins,
  a: Contest<Text>,
  b: Contest<Text>,
  x: Id<Text>,
  y: Id<Text>,
  answers: Answers<Text>,
) {
  require are_twin_contests(twins, a, b)
  claim if a.is_won_by(x, answers) and b.is_won_by(y, answers) { twins.are(x, y) }

  prove every xs: List<Id<Text>> {
    every ys: List<Id<Text>> {
      if a.is_lineup(xs) and b.is_lineup(ys) and not xs.is_empty() and not ys.is_empty() {
        twins.are(a.best_of(xs, xs.size, answers), b.best_of(ys, ys.size, answers))
      }
    }
  } by {
    twins_line_up_alike(twins, a, b, xs, ys)
    best_are_twins(twins, a, b, xs, ys, xs.size, answers)
  }
}

// All that's needed of one side's round.
spec fn is_decided(round: Round<Text>, answers: Answers<Text>) -> Bool {
  (every id, _ in round.ticks { round.queue.get(id) is not none })
    and round.is_decided_by(answers)
    and round.wastes_no_tick()
}

spec fn round_of(contest: Contest<Text>) -> Round<Text> {
  Round { queue: contest.queue, setbacks: contest.setbacks, ticks: contest.ticks }
}

proof fn ticks_agree(
  twins: Twins,
  a: Round<Text>,
  b: Round<Text>,
  answers: Answers<Text>,
  end: Int,
) {
  require twins.hold_the_same() and int_min <= end <= int_max + 1
  require identical(a.queue, twins.a)
    and identical(b.queue, twins.b)
    and have_same_delays(twins, a.setbacks, b.setbacks)
  require is_decided(a, answers) and is_decided(b, answers)
  decreases end - int_min
  claim have_same_ticks_before(twins, a.ticks, b.ticks, end)

  if end > int_min {
    ticks_agree(twins, a, b, answers, end - 1)
    prove every x: Id<Text> {
      if twins.a.get(x) is not none {
        (a.ticks.get(x) == end - 1) == (b.ticks.get(twins.of(x)) == end - 1)
      }
    } by {
      tick_goes_to_twins(twins, a.contest(end - 1), b.contest(end - 1), x, answers)
    }
  }
}

proof fn tick_goes_to_twins(
  twins: Twins,
  a: Contest<Text>,
  b: Contest<Text>,
  x: Id<Text>,
  answers: Answers<Text>,
) {
  require are_twin_contests(twins, a, b) and twins.a.get(x) is not none
  require is_decided(round_of(a), answers) and is_decided(round_of(b), answers)
  claim (a.ticks.get(x) == a.tick) == (b.ticks.get(twins.of(x)) == b.tick)

  twins_bid_alike(twins, a, b)
  if a.ticks.get(x) == a.tick {
    winner_has_bid(a, x, answers)
    prove b.is_awarded()
    prove every y, tick in b.ticks { tick != b.tick or y == twins.of(x) } by {
      winners_are_twins(twins, a, b, x, y, answers)
    }
  } else if b.ticks.get(twins.of(x)) == b.tick {
    winner_has_bid(b, twins.of(x), answers)
    prove a.is_awarded()
    prove every other, tick in a.ticks { tick != a.tick or other == x } by {
      winners_are_twins(twins, a, b, other, twins.of(x), answers)
    }
  }
}

proof fn winner_has_bid(contest: Contest<Text>, winner: Id<Text>, answers: Answers<Text>) {
  require contest.is_won_by(winner, answers)
  claim contest.bid(winner) is not none
}
