// Why the sweep holds each contest as contest.stet describes. None of this is compiled.

part of cmdqueue

spec fn Sweep.round(self) -> Round<T> {
  Round { queue: @queue, setbacks: SpecMap.of(@setbacks), ticks: SpecMap.of(@ticks) }
}

spec fn Sweep.contest(self, tick: Tick) -> Contest<T> { @round().contest(tick) }

// Nobody who could take this tick is still in `upcoming`.
spec fn Sweep.has_called_up_all(self) -> Bool {
  every contender in @upcoming.items() { contender.wanted > @tick }
}

// True if `waiting` has each command that could take this tick, in the order that settles ties.
spec fn Sweep.lists_the_bids(self) -> Bool {
  contest = @contest(@tick)
  (every contender in @waiting {
    contest.bid(contender.id) == if @tick <= contender.last { some(contender.wanted) } else { none }
  })
    and @entrants_have_slack()
    and (every contender in @waiting { contender.wanted <= @tick })
    and (every id: Id<T> {
      contest.bid(id) is none or any contender in @waiting { contender.id == id }
    })
    and @keeps_tie_order()
}

spec fn Sweep.keeps_tie_order(self) -> Bool {
  (every contender in @upcoming.items() { contender.has_sequence_from(@queue) })
    and (every contender in @waiting { contender.has_sequence_from(@queue) })
    and every j in 0..@waiting.size {
      every i in 0..j { is_ahead(@waiting[i], @waiting[j]) }
    }
}

spec fn Contender.has_sequence_from(self, queue: Queue<T>) -> Bool {
  queue.commands.get(@id) is some(command) and command.sequence == @sequence
}

proof fn waiting_has_the_bids<T: Owned>(sweep: Sweep<T>) {
  require sweep.is_sound() and sweep.misses_nothing() and sweep.is_at_contest()
  require sweep.has_called_up_all() and sweep.keeps_tie_order()
  claim sweep.lists_the_bids()
}

proof fn entrants_are_at_the_end<T: Owned>(sweep: Sweep<T>, first: Size) {
  require sweep.lists_the_bids()
  require first
    == if sweep.is_tick_free() {
      0
    } else {
      sweep.waiting.partition_point(other => other.wanted < sweep.tick)
    }

  claim every position, contender in sweep.waiting {
    sweep.contest(sweep.tick).is_entrant(contender.id) == (position >= first)
  }
}

proof fn the_end_is_the_lineup<T: Owned>(sweep: Sweep<T>, first: Size, lineup: [Id<T>]) {
  require sweep.lists_the_bids() and first < sweep.waiting.size
  require every position, contender in sweep.waiting {
    sweep.contest(sweep.tick).is_entrant(contender.id) == (position >= first)
  }

  require lineup == sweep.waiting[first..].map(contender => contender.id)
  claim sweep.contest(sweep.tick).is_lineup(lineup)
}

proof fn entrants_are_rivals<T: Owned>(contest: Contest<T>, a: Id<T>, b: Id<T>) {
  require a != b and contest.is_entrant(a) and contest.is_entrant(b)
  claim contest.queue.get(a) is some(challenger)
    and contest.queue.get(b) is some(holder)
    and contest.are_rivals(challenger.payload, holder.payload)
}

spec fn Contest.has_same_past(self, other: Contest<T>) -> Bool {
  identical(@queue, other.queue)
    and @tick == other.tick
    and (every id: Id<T> { delay_of(@setbacks, id) == delay_of(other.setbacks, id) })
    and every id: Id<T> { @earlier_tick(id) == other.earlier_tick(id) }
}

proof fn only_the_past_matters<T: Owned>(a: Contest<T>, b: Contest<T>) {
  require a.has_same_past(b)
  claim every id: Id<T> { a.bid(id) == b.bid(id) }
  claim every id: Id<T> { a.is_entrant(id) == b.is_entrant(id) }
}

// Each question so far was about rivals for a tick that's no later than `last`.
spec fn asked_only_about_rivals<T: Owned>(round: Round<T>, last: Tick) -> Bool {
  every ask<T>(challenger, holder, tick, _) returned _ {
    tick <= last and round.contest(tick).are_rivals(challenger, holder)
  }
}

proof fn rivals_stay_rivals<T: Owned>(before: Round<T>, after: Round<T>, last: Tick) {
  require agree_before(before, after, last)
  claim every tick: Tick {
    every challenger: T {
      every holder: T {
        if tick <= last and before.contest(tick).are_rivals(challenger, holder) {
          after.contest(tick).are_rivals(challenger, holder)
        }
      }
    }
  } by {
    if tick <= last {
      only_the_past_matters(before.contest(tick), after.contest(tick))
    }
  }
}

spec fn agree_before<T: Owned>(a: Round<T>, b: Round<T>, last: Tick) -> Bool {
  identical(a.queue, b.queue)
    and (every id: Id<T> { delay_of(a.setbacks, id) == delay_of(b.setbacks, id) })
    and (every id, tick in a.ticks { tick >= last or b.ticks.get(id) == tick })
    and every id, tick in b.ticks { tick >= last or a.ticks.get(id) == tick }
}

proof fn same_past_same_winner<T: Owned>(
  a: Contest<T>,
  b: Contest<T>,
  winner: Id<T>,
  answers: Answers<T>,
) {
  require a.has_same_past(b)
  claim if a.is_won_by(winner, answers) { b.is_won_by(winner, answers) }

  only_the_past_matters(a, b)
}

proof fn wins_stand<T: Owned>(before: Round<T>, after: Round<T>, last: Tick) {
  require agree_before(before, after, last)
  claim every answers: Answers<T> {
    every id: Id<T> {
      every tick: Tick {
        if tick <= last and before.contest(tick).is_won_by(id, answers) {
          after.contest(tick).is_won_by(id, answers)
        }
      }
    }
  } by {
    if tick <= last {
      same_past_same_winner(before.contest(tick), after.contest(tick), id, answers)
    }
  }
}

proof fn award_adds_a_win<T: Owned>(before: Round<T>, after: Round<T>, winner: Id<T>, tick: Tick) {
  require identical(before.queue, after.queue) and identical(before.setbacks, after.setbacks)
  require not before.ticks.has(winner) and every _, earlier in before.ticks { earlier <= tick }
  require every id: Id<T> {
    after.ticks.get(id) == if id == winner { some(tick) } else { before.ticks.get(id) }
  }

  claim agree_before(before, after, tick)
  claim every answers: Answers<T> {
    if before.is_decided_by(answers) and before.contest(tick).is_won_by(winner, answers) {
      after.is_decided_by(answers)
    }
  }

  wins_stand(before, after, tick)
}

// True if the rounds differ at most in the order of their maps.
spec fn Round.is_like(self, other: Round<T>) -> Bool {
  identical(@queue, other.queue)
    and (every id: Id<T> { identical(@setbacks.get(id), other.setbacks.get(id)) })
    and every id: Id<T> { @ticks.get(id) == other.ticks.get(id) }
}

proof fn same_ticks_same_wins<T: Owned>(a: Round<T>, b: Round<T>) {
  require a.is_like(b)
  claim every answers: Answers<T> {
    if a.is_decided_by(answers) { b.is_decided_by(answers) }
  }

  wins_stand(a, b, Int.max_value())
}

proof fn finished_sweep_is_possible<T: Owned>(sweep: Sweep<T>, round: Round<T>) {
  require sweep.maps_agree() and sweep.placements_are_sound() and sweep.is_finished()
  require sweep.round().is_like(round)
  claim round.is_possible()
}

proof fn timeline_has_the_ticks<T: Owned>(sweep: Sweep<T>, timeline: Timeline<T>) {
  require sweep.maps_agree() and sweep.is_listed_by(timeline.placed)
  claim every id: Id<T> { ticks_of(timeline.placed).get(id) == sweep.ticks.get(id) }
}

proof fn best_beats_the_rest<T: Owned>(
  contest: Contest<T>,
  lineup: [Id<T>],
  count: Int,
  answers: Answers<T>,
) {
  require contest.is_lineup(lineup) and contest.is_ranked_by(answers) and 0 < count <= lineup.size

  spec best = contest.best_of(lineup, count, answers)

  claim any i in 0..count { lineup[i] == best }
  claim every i in 0..count { lineup[i] == best or contest.beats(best, lineup[i], answers) }

  if count > 1 { best_beats_the_rest(contest, lineup, count - 1, answers) }
}
