// Why twin queues, whose last rounds are alike, list the same timeline and the same report. This is
// the last of three steps, after twin_contests.stet and twin_rounds.stet. None of this is compiled.

part of proved

// The rest of what `resolve` claims, as far as it's needed here.
spec fn is_resolution(queue: Queue<Text>, timeline: Timeline<Text>) -> Bool {
  ticks = ticks_of(timeline.placed)
  (every j in 0..timeline.placed.size {
    every i in 0..j { timeline.placed[i].tick < timeline.placed[j].tick }
  })
    and (every placed in timeline.placed {
      queue.get(placed.id)?.payload == placed.payload and ticks.get(placed.id) == placed.tick
    })
    and (every id: Id<Text> {
      timeline.placed.count(placed => placed.id == id)
          + timeline.bumped.count(bumped => bumped.id == id)
        == Int(queue.get(id) is not none)
    })
    and (every bumped in timeline.bumped {
      queue.get(bumped.id) is some(command)
        and command.payload == bumped.payload
        and timeline.bears_out(bumped, command, queue)
    })
    and queue.is_oldest_first(timeline.bumped.map(each => each.id))
    and queue.is_oldest_first(timeline.set_back.map(each => each.id))
    and queue.allows(setbacks_of(timeline.set_back))
}

spec fn have_same_ticks(twins: Twins, first: Timeline<Text>, second: Timeline<Text>) -> Bool {
  twins.hold_the_same()
    and is_resolution(twins.a, first)
    and is_resolution(twins.b, second)
    and every x: Id<Text> {
      if twins.a.get(x) is not none {
        ticks_of(first.placed).get(x) == ticks_of(second.placed).get(twins.of(x))
      }
    }
}

proof fn placements_pair_up(twins: Twins, first: Timeline<Text>, second: Timeline<Text>) {
  require have_same_ticks(twins, first, second)
  claim twins.are_listed_by(
    first.placed.map(placed => placed.id),
    second.placed.map(placed => placed.id),
  )

  ticks = ticks_of(second.placed)
  same_members_sorted(
    first.placed.map(placed => twins.of(placed.id)),
    second.placed.map(placed => placed.id),
    (y, z) => (ticks.get(y) else 0) < (ticks.get(z) else 0),
  )
}

proof fn bumped_is_the_rest(queue: Queue<Text>, timeline: Timeline<Text>) {
  require is_resolution(queue, timeline)
  claim every id: Id<Text> {
    (any bumped in timeline.bumped { bumped.id == id })
      == (queue.get(id) is not none and not ticks_of(timeline.placed).has(id))
  }
}

proof fn bumps_pair_up(twins: Twins, first: Timeline<Text>, second: Timeline<Text>) {
  require have_same_ticks(twins, first, second)
  claim twins.are_listed_by(
    first.bumped.map(bumped => bumped.id),
    second.bumped.map(bumped => bumped.id),
  )

  bumped_is_the_rest(twins.a, first)
  bumped_is_the_rest(twins.b, second)
  same_members_sorted(
    first.bumped.map(bumped => twins.of(bumped.id)),
    second.bumped.map(bumped => bumped.id),
    (y, z) => twins.b.is_older(y, z),
  )
}

proof fn reasons_pair_up(twins: Twins, first: Timeline<Text>, second: Timeline<Text>, i: Int) {
  require have_same_ticks(twins, first, second)
  require have_same_delays(twins, setbacks_of(first.set_back), setbacks_of(second.set_back))
  require 0 <= i < min(first.bumped.size, second.bumped.size)
  require twins.are(first.bumped[i].id, second.bumped[i].id)
  claim twins.are_same_reason(first.bumped[i].reason, second.bumped[i].reason)

  bumped_is_the_rest(twins.a, first)
  bumped_is_the_rest(twins.b, second)
}

proof fn setbacks_pair_up(twins: Twins, first: Timeline<Text>, second: Timeline<Text>) {
  require twins.hold_the_same()
  require twins.a.is_oldest_first(first.set_back.map(each => each.id))
    and twins.a.allows(setbacks_of(first.set_back))
  require twins.b.is_oldest_first(second.set_back.map(each => each.id))
    and twins.b.allows(setbacks_of(second.set_back))
  require have_same_setbacks(twins, setbacks_of(first.set_back), setbacks_of(second.set_back))
  claim first.set_back.size == second.set_back.size
  claim every i, setback in first.set_back { twins.are_same_setback(setback, second.set_back[i]) }

  each_is_listed_once(twins.a, first.set_back)
  each_is_listed_once(twins.b, second.set_back)
  spec xs = first.set_back.map(setback => twins.of(setback.id))
  spec ys = second.set_back.map(setback => setback.id)
  prove every x in xs { ys.has(x) }
  prove every y in ys { xs.has(y) }
  same_members_sorted(xs, ys, (y, z) => twins.b.is_older(y, z))
}

proof fn each_is_listed_once(queue: Queue<Text>, list: [SetBack<Text>]) {
  require queue.is_oldest_first(list.map(each => each.id))
  claim every setback in list { identical(setbacks_of(list).get(setback.id), some(setback)) }
}

proof fn twins_resolve_alike(twins: Twins, first: Timeline<Text>, second: Timeline<Text>) {
  require have_same_ticks(twins, first, second)
  require have_same_setbacks(twins, setbacks_of(first.set_back), setbacks_of(second.set_back))
  claim twins.are_alike(first, second)

  placements_pair_up(twins, first, second)
  bumps_pair_up(twins, first, second)
  setbacks_pair_up(twins, first, second)
  prove every i in 0..first.bumped.size {
    twins.are_same_reason(first.bumped[i].reason, second.bumped[i].reason)
  } by {
    reasons_pair_up(twins, first, second, i)
  }
}

// True if these answers decide the timeline's round, and some rounds that lead up to it.
spec fn comes_of(queue: Queue<Text>, timeline: Timeline<Text>, answers: Answers<Text>) -> Bool {
  any earlier: Rounds<Text> { is_history(earlier.list, timeline.round(queue), answers) }
}

proof fn resolutions_are_alike(
  a: Queue<Text>,
  b: Queue<Text>,
  first: Timeline<Text>,
  second: Timeline<Text>,
) {
  require is_resolution(a, first) and is_resolution(b, second)
  claim every pairs: SpecMap<Id<Text>, Id<Text>> {
    every answers: Answers<Text> {
      if Twins { a, b, pairs }.hold_the_same()
          and comes_of(a, first, answers)
          and comes_of(b, second, answers) {
        Twins { a, b, pairs }.are_alike(first, second)
      }
    }
  } by {
    prove every xs: Rounds<Text> {
      every ys: Rounds<Text> {
        if is_history(xs.list, first.round(a), answers)
            and is_history(ys.list, second.round(b), answers) {
          Twins { a, b, pairs }.are_alike(first, second)
        }
      }
    } by {
      last_rounds_are_twins(
        Twins { a, b, pairs },
        xs.list,
        first.round(a),
        ys.list,
        second.round(b),
        answers,
      )
      twins_resolve_alike(Twins { a, b, pairs }, first, second)
    }
  }
}
