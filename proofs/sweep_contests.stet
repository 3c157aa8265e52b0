// Why the sweep holds each contest as contest.stet describes. None of this is compiled.

part of cmdqueue

spec fn ids_of<T: Owned>(contenders: [Contender<T>]) -> [Id<T>] {
  contenders.map(contender => contender.id)
}

proof fn the_tagged_are_the_lineup<T: Owned>(round: Round<T>, tick: Tick, tagged: [Contender<T>]) {
  require round.is_tagged_by(tick, tagged) and not tagged.is_empty()
  claim round.contest(tick).is_lineup(ids_of(tagged))
}

proof fn the_waiting_are_the_lineup<T: Owned>(
  round: Round<T>,
  tick: Tick,
  waiting: [Contender<T>],
) {
  require is_on_the_clock(tick)
  require round.is_waited_by(tick, waiting) and round.contest(tick).is_free()
  require every contender in waiting { contender.last >= tick }
  claim round.contest(tick).is_lineup(ids_of(waiting))
}

proof fn entrants_are_rivals<T: Owned>(contest: Contest<T>, a: Id<T>, b: Id<T>) {
  require a != b and contest.is_entrant(a) and contest.is_entrant(b)
  claim contest.queue.get(a) is some(challenger)
    and contest.queue.get(b) is some(holder)
    and contest.are_rivals(challenger.payload, holder.payload)
}

spec fn Contest.has_same_past(self, other: Contest<T>) -> Bool {
  identical(@queue, other.queue)
    and @tick == other.tick
    and (every id: Id<T> { delay_of(@setbacks, id) == delay_of(other.setbacks, id) })
    and every id: Id<T> { @earlier_tick(id) == other.earlier_tick(id) }
}

proof fn only_the_past_matters<T: Owned>(a: Contest<T>, b: Contest<T>) {
  require a.has_same_past(b)
  claim every id: Id<T> { a.bid(id) == b.bid(id) }
  claim every id: Id<T> { a.is_entrant(id) == b.is_entrant(id) }
}

// Each question so far was about rivals for a tick that's no later than `last`.
spec fn asked_only_about_rivals<T: Owned>(round: Round<T>, last: Int) -> Bool {
  every ask<T>(challenger, holder, tick, _) returned _ {
    tick <= last and round.contest(tick).are_rivals(challenger, holder)
  }
}

proof fn rivals_stay_rivals<T: Owned>(before: Round<T>, after: Round<T>, last: Tick) {
  require agree_before(before, after, last)
  claim every tick: Tick {
    every challenger: T {
      every holder: T {
        if tick <= last and before.contest(tick).are_rivals(challenger, holder) {
          after.contest(tick).are_rivals(challenger, holder)
        }
      }
    }
  } by {
    if tick <= last {
      only_the_past_matters(before.contest(tick), after.contest(tick))
    }
  }
}

// True if two rounds of one queue have the same delays, and the same placements before `last`.
spec fn agree_before<T: Owned>(a: Round<T>, b: Round<T>, last: Tick) -> Bool {
  identical(a.queue, b.queue)
    and (every id: Id<T> { delay_of(a.setbacks, id) == delay_of(b.setbacks, id) })
    and (every id, tick in a.ticks { tick >= last or b.ticks.get(id) == tick })
    and every id, tick in b.ticks { tick >= last or a.ticks.get(id) == tick }
}

proof fn same_bids_same_winner<T: Owned>(
  a: Contest<T>,
  b: Contest<T>,
  winner: Id<T>,
  answers: Answers<T>,
) {
  require identical(a.queue, b.queue) and a.tick == b.tick
  require every id: Id<T> { a.bid(id) == b.bid(id) }
  claim if a.is_won_by(winner, answers) { b.is_won_by(winner, answers) }

  prove every id: Id<T> { a.is_entrant(id) == b.is_entrant(id) }
}

proof fn wins_stand<T: Owned>(before: Round<T>, after: Round<T>, last: Tick) {
  require agree_before(before, after, last)
  claim every answers: Answers<T> {
    every id: Id<T> {
      every tick: Tick {
        if tick <= last and before.contest(tick).is_won_by(id, answers) {
          after.contest(tick).is_won_by(id, answers)
        }
      }
    }
  } by {
    if tick <= last {
      same_bids_same_winner(before.contest(tick), after.contest(tick), id, answers)
    }
  }
}

proof fn best_beats_the_rest<T: Owned>(
  contest: Contest<T>,
  lineup: [Id<T>],
  count: Int,
  answers: Answers<T>,
) {
  require contest.is_lineup(lineup) and contest.is_ranked_by(answers) and 0 < count <= lineup.size

  spec best = contest.best_of(lineup, count, answers)

  claim any i in 0..count { lineup[i] == best }
  claim every i in 0..count { lineup[i] == best or contest.beats(best, lineup[i], answers) }

  if count > 1 { best_beats_the_rest(contest, lineup, count - 1, answers) }
}
