// Carries the claims of `resolve`, which know a lookup by its answers, over to one that compares
// ranks. None of this is compiled.

part of proved

const int_min = Int.min_value()
const int_max = Int.max_value()

spec fn gives_ticks_to_winners(
  queue: Queue<Int>,
  timeline: Timeline<Int>,
  answers: Answers<Int>,
) -> Bool {
  opaque
  every placed in timeline.placed {
    queue.get(placed.id)?.payload == placed.payload
      and timeline.contest(queue, placed.tick).is_won_by(placed.id, answers)
  }
}

proof fn ranks_are_kept(queue: Queue<Int>, timeline: Timeline<Int>, answers: Answers<Int>) {
  require every a: Int {
    every b: Int {
      every tick: Tick { answers.outranks(a, b, tick) == ranks_higher(a, b, tick) }
    }
  }

  require gives_ticks_to_winners(queue, timeline, answers)
  claim respects_ranks(queue, timeline)

  prove every placed in timeline.placed {
    every rival: Id<Int> {
      contest = timeline.contest(queue, placed.tick)
      if rival != placed.id and contest.is_entrant(rival) {
        contest.beats(placed.id, rival, answers)
      }
    }
  } by {
    highest_rank_wins(timeline.contest(queue, placed.tick), placed.id, answers)
  }
}

// Lists the yeses of `ranks_higher`, for each question up to this one in dictionary order.
spec fn answers_up_to(challenger: Int, holder: Int, tick: Int) -> Answers<Int> {
  opaque

  require max(challenger, max(holder, tick)) <= int_max
  decreases (challenger - int_min + 1, max(holder - int_min + 1, 0), max(tick - int_min + 1, 0))
  claim every a: Int {
    every b: Int {
      every t: Tick {
        is_listed =
          a < challenger or (a == challenger and (b < holder or (b == holder and t <= tick)))
        result.outranks(a, b, t) == (is_listed and ranks_higher(a, b, t))
      }
    }
  }

  if challenger < int_min { return Answers { yes: [] } }
  if holder < int_min { return answers_up_to(challenger - 1, int_max, int_max) }
  if tick < int_min { return answers_up_to(challenger, holder - 1, int_max) }
  earlier = answers_up_to(challenger, holder, tick - 1)
  if not ranks_higher(challenger, holder, tick) { return earlier }
  Answers { yes: earlier.yes + [Question { challenger, holder, tick }] }
}
