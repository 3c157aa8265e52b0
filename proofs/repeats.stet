// Why two queues that hold the same commands resolve alike. None of this is compiled.

part of proved

// True if the two sides have placed the same commands at the same ticks, before `tick`.
spec fn have_same_ticks_before(
  twins: Twins,
  a: SpecMap<Id<Text>, Tick>,
  b: SpecMap<Id<Text>, Tick>,
  tick: Int,
) -> Bool {
  every x: Id<Text> {
    if twins.a.get(x) is not none {
      placed_before(a, x, tick) == placed_before(b, twins.of(x), tick)
    }
  }
}

spec fn placed_before(ticks: SpecMap<Id<Text>, Tick>, id: Id<Text>, tick: Int) -> Tick? {
  if ticks.get(id) is some(placed) and placed < tick { placed } else { none }
}

spec fn have_same_delays(
  twins: Twins,
  a: SpecMap<Id<Text>, SetBack<Text>>,
  b: SpecMap<Id<Text>, SetBack<Text>>,
) -> Bool {
  every x: Id<Text> {
    if twins.a.get(x) is not none { delay_of(a, x) == delay_of(b, twins.of(x)) }
  }
}

spec fn are_twin_contests(twins: Twins, a: Contest<Text>, b: Contest<Text>) -> Bool {
  twins.hold_the_same()
    and identical(a.queue, twins.a)
    and identical(b.queue, twins.b)
    and a.tick == b.tick
    and have_same_delays(twins, a.setbacks, b.setbacks)
    and (every id, _ in a.ticks { twins.a.get(id) is not none })
    and (every id, _ in b.ticks { twins.b.get(id) is not none })
    and have_same_ticks_before(twins, a.ticks, b.ticks, a.tick)
}

proof fn twins_bid_alike(twins: Twins, a: Contest<Text>, b: Contest<Text>) {
  require are_twin_contests(twins, a, b)
  claim every x: Id<Text> {
    if twins.a.get(x) is not none { a.bid(x) == b.bid(twins.of(x)) }
  }
}

proof fn twins_enter_alike(twins: Twins, a: Contest<Text>, b: Contest<Text>) {
  require are_twin_contests(twins, a, b)
  claim every x: Id<Text> {
    if twins.a.get(x) is not none { a.is_entrant(x) == b.is_entrant(twins.of(x)) }
  }

  twins_bid_alike(twins, a, b)
}

proof fn twins_line_up_alike(
  twins: Twins,
  a: Contest<Text>,
  b: Contest<Text>,
  xs: [Id<Text>],
  ys: [Id<Text>],
) {
  require are_twin_contests(twins, a, b) and a.is_lineup(xs) and b.is_lineup(ys)
  claim twins.are_listed_by(xs, ys)

  twins_bid_alike(twins, a, b)
  twins_enter_alike(twins, a, b)
  same_members_sorted(xs.map(x => twins.of(x)), ys, (y, z) => b.wins_tie(y, z))
}

spec fn Twins.are_listed_by(self, xs: [Id<Text>], ys: [Id<Text>]) -> Bool {
  xs.size == ys.size and every i in 0..xs.size { @are(xs[i], ys[i]) }
}

proof fn best_are_twins(
  twins: Twins,
  a: Contest<Text>,
  b: Contest<Text>,
  xs: [Id<Text>],
  ys: [Id<Text>],
  count: Int,
  answers: Answers<Text>,
) {
  require are_twin_contests(twins, a, b) and twins.are_listed_by(xs, ys) and 0 < count <= xs.size
  claim twins.are(a.best_of(xs, count, answers), b.best_of(ys, count, answers))

  if count > 1 { best_are_twins(twins, a, b, xs, ys, count - 1, answers) }
}

proof fn winners_are_twins(
  twins: Twins,
  a: Contest<Text>,
  b: Contest<Text>,
  x: Id<Text>,
  y: Id<Text>,
  answers: Answers<Text>,
) {
  require are_twin_contests(twins, a, b)
  claim if a.is_won_by(x, answers) and b.is_won_by(y, answers) { twins.are(x, y) }

  prove every xs: List<Id<Text>> {
    every ys: List<Id<Text>> {
      if a.is_lineup(xs) and b.is_lineup(ys) and not xs.is_empty() and not ys.is_empty() {
        twins.are(a.best_of(xs, xs.size, answers), b.best_of(ys, ys.size, answers))
      }
    }
  } by {
    twins_line_up_alike(twins, a, b, xs, ys)
    best_are_twins(twins, a, b, xs, ys, xs.size, answers)
  }
}

// All that's needed of one side's round.
spec fn is_decided(round: Round<Text>, answers: Answers<Text>) -> Bool {
  (every id, _ in round.ticks { round.queue.get(id) is not none })
    and round.is_decided_by(answers)
    and round.wastes_no_tick()
}

spec fn round_of(contest: Contest<Text>) -> Round<Text> {
  Round { queue: contest.queue, setbacks: contest.setbacks, ticks: contest.ticks }
}

proof fn ticks_agree(
  twins: Twins,
  a: Round<Text>,
  b: Round<Text>,
  answers: Answers<Text>,
  end: Int,
) {
  require twins.hold_the_same() and int_min <= end <= int_max + 1
  require identical(a.queue, twins.a)
    and identical(b.queue, twins.b)
    and have_same_delays(twins, a.setbacks, b.setbacks)
  require is_decided(a, answers) and is_decided(b, answers)
  decreases end - int_min
  claim have_same_ticks_before(twins, a.ticks, b.ticks, end)

  if end > int_min {
    ticks_agree(twins, a, b, answers, end - 1)
    prove every x: Id<Text> {
      if twins.a.get(x) is not none {
        (a.ticks.get(x) == end - 1) == (b.ticks.get(twins.of(x)) == end - 1)
      }
    } by {
      tick_goes_to_twins(twins, a.contest(end - 1), b.contest(end - 1), x, answers)
    }
  }
}

proof fn tick_goes_to_twins(
  twins: Twins,
  a: Contest<Text>,
  b: Contest<Text>,
  x: Id<Text>,
  answers: Answers<Text>,
) {
  require are_twin_contests(twins, a, b) and twins.a.get(x) is not none
  require is_decided(round_of(a), answers) and is_decided(round_of(b), answers)
  claim (a.ticks.get(x) == a.tick) == (b.ticks.get(twins.of(x)) == b.tick)

  twins_bid_alike(twins, a, b)
  if a.ticks.get(x) == a.tick {
    winner_has_bid(a, x, answers)
    prove b.is_awarded()
    prove every y, tick in b.ticks { tick != b.tick or y == twins.of(x) } by {
      winners_are_twins(twins, a, b, x, y, answers)
    }
  } else if b.ticks.get(twins.of(x)) == b.tick {
    winner_has_bid(b, twins.of(x), answers)
    prove a.is_awarded()
    prove every other, tick in a.ticks { tick != a.tick or other == x } by {
      winners_are_twins(twins, a, b, other, twins.of(x), answers)
    }
  }
}

proof fn winner_has_bid(contest: Contest<Text>, winner: Id<Text>, answers: Answers<Text>) {
  require contest.is_won_by(winner, answers)
  claim contest.bid(winner) is not none
}

// The rest of what `resolve` claims, as far as it's needed here.
spec fn is_resolution(queue: Queue<Text>, timeline: Timeline<Text>) -> Bool {
  ticks = ticks_of(timeline.placed)
  (every j in 0..timeline.placed.size {
    every i in 0..j { timeline.placed[i].tick < timeline.placed[j].tick }
  })
    and (every placed in timeline.placed {
      queue.get(placed.id)?.payload == placed.payload and ticks.get(placed.id) == placed.tick
    })
    and (every id: Id<Text> {
      timeline.placed.count(placed => placed.id == id)
          + timeline.bumped.count(bumped => bumped.id == id)
        == Int(queue.get(id) is not none)
    })
    and (every bumped in timeline.bumped {
      queue.get(bumped.id) is some(command)
        and command.payload == bumped.payload
        and timeline.bears_out(bumped, command, queue)
    })
    and queue.is_oldest_first(timeline.bumped.map(each => each.id))
    and queue.is_oldest_first(timeline.set_back.map(each => each.id))
    and queue.allows(setbacks_of(timeline.set_back))
}

spec fn have_same_ticks(twins: Twins, first: Timeline<Text>, second: Timeline<Text>) -> Bool {
  twins.hold_the_same()
    and is_resolution(twins.a, first)
    and is_resolution(twins.b, second)
    and every x: Id<Text> {
      if twins.a.get(x) is not none {
        ticks_of(first.placed).get(x) == ticks_of(second.placed).get(twins.of(x))
      }
    }
}

proof fn placements_pair_up(twins: Twins, first: Timeline<Text>, second: Timeline<Text>) {
  require have_same_ticks(twins, first, second)
  claim twins.are_listed_by(
    first.placed.map(placed => placed.id),
    second.placed.map(placed => placed.id),
  )

  ticks = ticks_of(second.placed)
  same_members_sorted(
    first.placed.map(placed => twins.of(placed.id)),
    second.placed.map(placed => placed.id),
    (y, z) => (ticks.get(y) else 0) < (ticks.get(z) else 0),
  )
}

proof fn bumped_is_the_rest(queue: Queue<Text>, timeline: Timeline<Text>) {
  require is_resolution(queue, timeline)
  claim every id: Id<Text> {
    (any bumped in timeline.bumped { bumped.id == id })
      == (queue.get(id) is not none and not ticks_of(timeline.placed).has(id))
  }
}

proof fn bumps_pair_up(twins: Twins, first: Timeline<Text>, second: Timeline<Text>) {
  require have_same_ticks(twins, first, second)
  claim twins.are_listed_by(
    first.bumped.map(bumped => bumped.id),
    second.bumped.map(bumped => bumped.id),
  )

  bumped_is_the_rest(twins.a, first)
  bumped_is_the_rest(twins.b, second)
  same_members_sorted(
    first.bumped.map(bumped => twins.of(bumped.id)),
    second.bumped.map(bumped => bumped.id),
    (y, z) => twins.b.is_older(y, z),
  )
}

proof fn reasons_pair_up(twins: Twins, first: Timeline<Text>, second: Timeline<Text>, i: Int) {
  require have_same_ticks(twins, first, second)
  require have_same_delays(twins, setbacks_of(first.set_back), setbacks_of(second.set_back))
  require 0 <= i < min(first.bumped.size, second.bumped.size)
  require twins.are(first.bumped[i].id, second.bumped[i].id)
  claim twins.are_same_reason(first.bumped[i].reason, second.bumped[i].reason)

  bumped_is_the_rest(twins.a, first)
  bumped_is_the_rest(twins.b, second)
}

proof fn setbacks_pair_up(twins: Twins, first: Timeline<Text>, second: Timeline<Text>) {
  require twins.hold_the_same()
  require twins.a.is_oldest_first(first.set_back.map(each => each.id))
    and twins.a.allows(setbacks_of(first.set_back))
  require twins.b.is_oldest_first(second.set_back.map(each => each.id))
    and twins.b.allows(setbacks_of(second.set_back))
  require have_same_setbacks(twins, setbacks_of(first.set_back), setbacks_of(second.set_back))
  claim first.set_back.size == second.set_back.size
  claim every i, setback in first.set_back { twins.are_same_setback(setback, second.set_back[i]) }

  each_is_listed_once(twins.a, first.set_back)
  each_is_listed_once(twins.b, second.set_back)
  spec xs = first.set_back.map(setback => twins.of(setback.id))
  spec ys = second.set_back.map(setback => setback.id)
  prove every x in xs { ys.has(x) }
  prove every y in ys { xs.has(y) }
  same_members_sorted(xs, ys, (y, z) => twins.b.is_older(y, z))
}

proof fn each_is_listed_once(queue: Queue<Text>, list: [SetBack<Text>]) {
  require queue.is_oldest_first(list.map(each => each.id))
  claim every setback in list { identical(setbacks_of(list).get(setback.id), some(setback)) }
}

proof fn twins_resolve_alike(twins: Twins, first: Timeline<Text>, second: Timeline<Text>) {
  require have_same_ticks(twins, first, second)
  require have_same_setbacks(twins, setbacks_of(first.set_back), setbacks_of(second.set_back))
  claim twins.are_alike(first, second)

  placements_pair_up(twins, first, second)
  bumps_pair_up(twins, first, second)
  setbacks_pair_up(twins, first, second)
  prove every i in 0..first.bumped.size {
    twins.are_same_reason(first.bumped[i].reason, second.bumped[i].reason)
  } by {
    reasons_pair_up(twins, first, second, i)
  }
}

// True if these answers decide the timeline's round, and some rounds that lead up to it.
spec fn comes_of(queue: Queue<Text>, timeline: Timeline<Text>, answers: Answers<Text>) -> Bool {
  any earlier: Rounds<Text> { is_history(earlier.list, timeline.round(queue), answers) }
}

proof fn resolutions_are_alike(
  a: Queue<Text>,
  b: Queue<Text>,
  first: Timeline<Text>,
  second: Timeline<Text>,
) {
  require is_resolution(a, first) and is_resolution(b, second)
  claim every pairs: SpecMap<Id<Text>, Id<Text>> {
    every answers: Answers<Text> {
      if Twins { a, b, pairs }.hold_the_same()
          and comes_of(a, first, answers)
          and comes_of(b, second, answers) {
        Twins { a, b, pairs }.are_alike(first, second)
      }
    }
  } by {
    prove every xs: Rounds<Text> {
      every ys: Rounds<Text> {
        if is_history(xs.list, first.round(a), answers)
            and is_history(ys.list, second.round(b), answers) {
          Twins { a, b, pairs }.are_alike(first, second)
        }
      }
    } by {
      last_rounds_are_twins(
        Twins { a, b, pairs },
        xs.list,
        first.round(a),
        ys.list,
        second.round(b),
        answers,
      )
      twins_resolve_alike(Twins { a, b, pairs }, first, second)
    }
  }
}
