// Why two queues that hold the same commands resolve alike. None of this is compiled.

part of proved

// True if the two sides have placed the same commands at the same ticks, before `tick`.
spec fn agree_before(
  twins: Twins,
  a: SpecMap<Id<Text>, Tick>,
  b: SpecMap<Id<Text>, Tick>,
  tick: Int,
) -> Bool {
  every x: Id<Text> {
    if twins.a.get(x) is not none {
      placed_before(a, x, tick) == placed_before(b, twins.of(x), tick)
    }
  }
}

spec fn placed_before(ticks: SpecMap<Id<Text>, Tick>, id: Id<Text>, tick: Int) -> Tick? {
  if ticks.get(id) is some(placed) and placed < tick { placed } else { none }
}

spec fn are_twin_contests(twins: Twins, a: Contest<Text>, b: Contest<Text>) -> Bool {
  twins.hold_the_same()
    and identical(a.queue, twins.a)
    and identical(b.queue, twins.b)
    and a.tick == b.tick
    and (every id, _ in a.ticks { twins.a.get(id) is not none })
    and (every id, _ in b.ticks { twins.b.get(id) is not none })
    and agree_before(twins, a.ticks, b.ticks, a.tick)
}

proof fn twins_bid_alike(twins: Twins, a: Contest<Text>, b: Contest<Text>) {
  require are_twin_contests(twins, a, b)
  claim every x: Id<Text> {
    if twins.a.get(x) is not none { a.bid(x) == b.bid(twins.of(x)) }
  }
}

proof fn twins_enter_alike(twins: Twins, a: Contest<Text>, b: Contest<Text>) {
  require are_twin_contests(twins, a, b)
  claim every x: Id<Text> {
    if twins.a.get(x) is not none { a.is_entrant(x) == b.is_entrant(twins.of(x)) }
  }

  twins_bid_alike(twins, a, b)
}

proof fn twins_line_up_alike(
  twins: Twins,
  a: Contest<Text>,
  b: Contest<Text>,
  xs: [Id<Text>],
  ys: [Id<Text>],
) {
  require are_twin_contests(twins, a, b) and a.is_lineup(xs) and b.is_lineup(ys)
  claim twins.are_listed_by(xs, ys)

  twins_bid_alike(twins, a, b)
  twins_enter_alike(twins, a, b)
  same_members_sorted(xs.map(x => twins.of(x)), ys, (y, z) => b.wins_tie(y, z))
}

spec fn Twins.are_listed_by(self, xs: [Id<Text>], ys: [Id<Text>]) -> Bool {
  xs.size == ys.size and every i in 0..xs.size { @are(xs[i], ys[i]) }
}

proof fn best_are_twins(
  twins: Twins,
  a: Contest<Text>,
  b: Contest<Text>,
  xs: [Id<Text>],
  ys: [Id<Text>],
  count: Int,
  answers: Answers<Text>,
) {
  require are_twin_contests(twins, a, b) and twins.are_listed_by(xs, ys) and 0 < count <= xs.size
  claim twins.are(a.best_of(xs, count, answers), b.best_of(ys, count, answers))

  if count > 1 { best_are_twins(twins, a, b, xs, ys, count - 1, answers) }
}

proof fn winners_are_twins(
  twins: Twins,
  a: Contest<Text>,
  b: Contest<Text>,
  x: Id<Text>,
  y: Id<Text>,
  answers: Answers<Text>,
) {
  require are_twin_contests(twins, a, b)
  claim if a.is_won_by(x, answers) and b.is_won_by(y, answers) { twins.are(x, y) }

  prove every xs: List<Id<Text>> {
    every ys: List<Id<Text>> {
      if a.is_lineup(xs) and b.is_lineup(ys) and not xs.is_empty() and not ys.is_empty() {
        twins.are(a.best_of(xs, xs.size, answers), b.best_of(ys, ys.size, answers))
      }
    }
  } by {
    twins_line_up_alike(twins, a, b, xs, ys)
    best_are_twins(twins, a, b, xs, ys, xs.size, answers)
  }
}

// All that's needed of one side's ticks.
spec fn are_decided_by(
  queue: Queue<Text>,
  ticks: SpecMap<Id<Text>, Tick>,
  answers: Answers<Text>,
) -> Bool {
  (every id, _ in ticks { queue.get(id) is not none })
    and are_all_won(queue, ticks, answers)
    and wastes_no_tick(queue, ticks)
}

proof fn ticks_agree(
  twins: Twins,
  a: SpecMap<Id<Text>, Tick>,
  b: SpecMap<Id<Text>, Tick>,
  answers: Answers<Text>,
  end: Int,
) {
  require twins.hold_the_same() and int_min <= end <= int_max + 1
  require are_decided_by(twins.a, a, answers) and are_decided_by(twins.b, b, answers)
  decreases end - int_min
  claim agree_before(twins, a, b, end)

  if end > int_min {
    ticks_agree(twins, a, b, answers, end - 1)
    prove every x: Id<Text> {
      if twins.a.get(x) is not none { (a.get(x) == end - 1) == (b.get(twins.of(x)) == end - 1) }
    } by {
      tick_goes_to_twins(
        twins,
        Contest { queue: twins.a, ticks: a, tick: end - 1 },
        Contest { queue: twins.b, ticks: b, tick: end - 1 },
        x,
        answers,
      )
    }
  }
}

proof fn tick_goes_to_twins(
  twins: Twins,
  a: Contest<Text>,
  b: Contest<Text>,
  x: Id<Text>,
  answers: Answers<Text>,
) {
  require are_twin_contests(twins, a, b) and twins.a.get(x) is not none
  require are_decided_by(a.queue, a.ticks, answers) and are_decided_by(b.queue, b.ticks, answers)
  claim (a.ticks.get(x) == a.tick) == (b.ticks.get(twins.of(x)) == b.tick)

  twins_bid_alike(twins, a, b)
  if a.ticks.get(x) == a.tick {
    winner_has_bid(a, x, answers)
    prove b.is_awarded()
    prove every y, tick in b.ticks { tick != b.tick or y == twins.of(x) } by {
      winners_are_twins(twins, a, b, x, y, answers)
    }
  } else if b.ticks.get(twins.of(x)) == b.tick {
    winner_has_bid(b, twins.of(x), answers)
    prove a.is_awarded()
    prove every other, tick in a.ticks { tick != a.tick or other == x } by {
      winners_are_twins(twins, a, b, other, twins.of(x), answers)
    }
  }
}

proof fn winner_has_bid(contest: Contest<Text>, winner: Id<Text>, answers: Answers<Text>) {
  require contest.is_won_by(winner, answers)
  claim contest.bid(winner) is not none
}

// The rest of what `resolve` claims, as far as it's needed here.
spec fn is_resolution(queue: Queue<Text>, timeline: Timeline<Text>) -> Bool {
  ticks = ticks_of(timeline.placed)
  (every j in 0..timeline.placed.size {
    every i in 0..j { timeline.placed[i].tick < timeline.placed[j].tick }
  })
    and (every placed in timeline.placed {
      queue.get(placed.id)?.payload == placed.payload and ticks.get(placed.id) == placed.tick
    })
    and (every id: Id<Text> {
      timeline.placed.count(placed => placed.id == id)
          + timeline.bumped.count(bumped => bumped.id == id)
        == Int(queue.get(id) is not none)
    })
    and (every bumped in timeline.bumped {
      queue.get(bumped.id) is some(command)
        and command.payload == bumped.payload
        and timeline.bears_out(bumped.reason, command, queue)
    })
    and queue.is_in_order(timeline.bumped)
    and wastes_no_tick(queue, ticks)
}

spec fn have_same_ticks(twins: Twins, first: Timeline<Text>, second: Timeline<Text>) -> Bool {
  twins.hold_the_same()
    and is_resolution(twins.a, first)
    and is_resolution(twins.b, second)
    and every x: Id<Text> {
      if twins.a.get(x) is not none {
        ticks_of(first.placed).get(x) == ticks_of(second.placed).get(twins.of(x))
      }
    }
}

proof fn placements_pair_up(twins: Twins, first: Timeline<Text>, second: Timeline<Text>) {
  require have_same_ticks(twins, first, second)
  claim twins.are_listed_by(
    first.placed.map(placed => placed.id),
    second.placed.map(placed => placed.id),
  )

  ticks = ticks_of(second.placed)
  same_members_sorted(
    first.placed.map(placed => twins.of(placed.id)),
    second.placed.map(placed => placed.id),
    (y, z) => (ticks.get(y) else 0) < (ticks.get(z) else 0),
  )
}

proof fn bumped_is_the_rest(queue: Queue<Text>, timeline: Timeline<Text>) {
  require is_resolution(queue, timeline)
  claim every id: Id<Text> {
    (any bumped in timeline.bumped { bumped.id == id })
      == (queue.get(id) is not none and not ticks_of(timeline.placed).has(id))
  }
}

proof fn bumps_pair_up(twins: Twins, first: Timeline<Text>, second: Timeline<Text>) {
  require have_same_ticks(twins, first, second)
  claim twins.are_listed_by(
    first.bumped.map(bumped => bumped.id),
    second.bumped.map(bumped => bumped.id),
  )

  bumped_is_the_rest(twins.a, first)
  bumped_is_the_rest(twins.b, second)
  same_members_sorted(
    first.bumped.map(bumped => twins.of(bumped.id)),
    second.bumped.map(bumped => bumped.id),
    (y, z) => twins.b.is_older(y, z),
  )
}

proof fn reasons_pair_up(twins: Twins, first: Timeline<Text>, second: Timeline<Text>, i: Int) {
  require have_same_ticks(twins, first, second)
  require 0 <= i < min(first.bumped.size, second.bumped.size)
  require twins.are(first.bumped[i].id, second.bumped[i].id)
  claim twins.are_same_reason(first.bumped[i].reason, second.bumped[i].reason)

  bumped_is_the_rest(twins.a, first)
  bumped_is_the_rest(twins.b, second)
}

proof fn twins_resolve_alike(
  twins: Twins,
  first: Timeline<Text>,
  second: Timeline<Text>,
  answers: Answers<Text>,
) {
  require twins.hold_the_same() and is_resolution(twins.a, first) and is_resolution(twins.b, second)
  require are_all_won(twins.a, ticks_of(first.placed), answers)
  require are_all_won(twins.b, ticks_of(second.placed), answers)
  claim twins.are_alike(first, second)

  ticks_agree(twins, ticks_of(first.placed), ticks_of(second.placed), answers, int_max + 1)
  placements_pair_up(twins, first, second)
  bumps_pair_up(twins, first, second)
  prove every i in 0..first.bumped.size {
    twins.are_same_reason(first.bumped[i].reason, second.bumped[i].reason)
  } by {
    reasons_pair_up(twins, first, second, i)
  }
}

proof fn resolutions_are_alike(
  a: Queue<Text>,
  b: Queue<Text>,
  first: Timeline<Text>,
  second: Timeline<Text>,
) {
  require is_resolution(a, first) and is_resolution(b, second)
  claim every pairs: SpecMap<Id<Text>, Id<Text>> {
    every answers: Answers<Text> {
      if Twins { a, b, pairs }.hold_the_same()
          and are_all_won(a, ticks_of(first.placed), answers)
          and are_all_won(b, ticks_of(second.placed), answers) {
        Twins { a, b, pairs }.are_alike(first, second)
      }
    }
  } by {
    twins_resolve_alike(Twins { a, b, pairs }, first, second, answers)
  }
}
