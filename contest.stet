// Who may have a tick. The claims of `resolve` about clashes are written in these terms, which
// follow README.md and not the sweep. None of this is compiled.

part of cmdqueue

// Does the challenger outrank the holder at this tick?
pub spec data Question<T: Owned> { challenger: T, holder: T, tick: Tick }

// A lookup, as the list of the questions that it says yes to. It may follow no order at all.
pub spec data Answers<T: Owned> { yes: List<Question<T>> }

pub spec fn Answers.outranks(self, challenger: T, holder: T, tick: Tick) -> Bool {
  opaque
  any question in @yes { identical(question, Question { challenger, holder, tick }) }
}

// True if the real lookup has given these answers, to whatever it has been asked.
pub spec fn were_given<T: Owned>(answers: Answers<T>) -> Bool {
  every ask<T>(challenger, holder, tick, _) returned answer {
    answer == answers.outranks(challenger, holder, tick)
  }
}

// The contest for one tick of one round. `ticks` says where commands were placed, and only the
// earlier ones matter.
pub spec data Contest<T: Owned> {
  queue: Queue<T>,
  setbacks: SpecMap<Id<T>, SetBack<T>>,
  ticks: SpecMap<Id<T>, Tick>,
  tick: Tick,
}

pub spec fn Timeline.contest(self, queue: Queue<T>, tick: Tick) -> Contest<T> {
  @round(queue).contest(tick)
}

pub spec fn ticks_of<T: Owned>(placed: [Placed<T>]) -> SpecMap<Id<T>, Tick> {
  claim every each in placed { result.has(each.id) }
  claim every id, tick in result {
    any each in placed { each.id == id and each.tick == tick }
  }

  last = placed.last() else return SpecMap<Id<T>, Tick>()
  ticks_of(placed[..placed.size - 1]).with_entry(last.id, last.tick)
}

// Where a command was placed, if that's before this tick.
pub spec fn Contest.earlier_tick(self, id: Id<T>) -> Tick? {
  if @ticks.get(id) is some(tick) and tick < @tick { tick } else { none }
}

// The tick that a command counts as tagged for, if it has yet to run and could take this one.
pub spec fn Contest.bid(self, id: Id<T>) -> Int? {
  command = try @queue.get(id)
  tagged = match command.tag {
    :at(tick) => tick
    :after(anchor, offset) => (try @earlier_tick(anchor)) + offset
  }

  delayed = tagged + (try delay_of(@setbacks, id))
  if @earlier_tick(id) is none and delayed <= @tick <= tagged + command.slack {
    delayed
  } else {
    none
  }
}

// A command that has lost its own tick only enters for one that nobody is tagged for.
pub spec fn Contest.is_entrant(self, id: Id<T>) -> Bool {
  @bid(id) is some(tagged) and (tagged == @tick or @is_free())
}

pub spec fn Contest.is_free(self) -> Bool {
  every id: Id<T> { @bid(id) != @tick }
}

// True if these are the payloads of two different entrants.
pub spec fn Contest.are_rivals(self, challenger: T, holder: T) -> Bool {
  opaque
  any a: Id<T> {
    any b: Id<T> {
      a != b and @enters_with(a, challenger) and @enters_with(b, holder)
    }
  }
}

pub spec fn Contest.enters_with(self, id: Id<T>, payload: T) -> Bool {
  @is_entrant(id) and @queue.get(id) is some(command) and identical(command.payload, payload)
}

// True if the winner is the one that's left when the entrants line up, and each in turn challenges
// the best so far.
pub spec fn Contest.is_won_by(self, winner: Id<T>, answers: Answers<T>) -> Bool {
  opaque
  any lineup: List<Id<T>> {
    @is_lineup(lineup)
      and not lineup.is_empty()
      and winner == @best_of(lineup, lineup.size, answers)
  }
}

pub spec fn Contest.is_lineup(self, lineup: [Id<T>]) -> Bool {
  (every id: Id<T> { lineup.has(id) == @is_entrant(id) }) and every j in 0..lineup.size {
    every i in 0..j { @wins_tie(lineup[i], lineup[j]) }
  }
}

// A tie goes to the earlier tagged tick, and then to the earlier insert.
pub spec fn Contest.wins_tie(self, a: Id<T>, b: Id<T>) -> Bool {
  @bid(a) is some(first)
    and @bid(b) is some(second)
    and (first < second or (first == second and @queue.is_older(a, b)))
}

// The best of the first `count` in the lineup.
pub spec fn Contest.best_of(self, lineup: [Id<T>], count: Int, answers: Answers<T>) -> Id<T> {
  require 0 < count <= lineup.size
  claim lineup.has(result)

  challenger = lineup[count - 1]
  if count == 1 { return challenger }
  holder = @best_of(lineup, count - 1, answers)
  if @outranks(challenger, holder, answers) { challenger } else { holder }
}

pub spec fn Contest.outranks(self, a: Id<T>, b: Id<T>, answers: Answers<T>) -> Bool {
  @queue.get(a) is some(challenger)
    and @queue.get(b) is some(holder)
    and answers.outranks(challenger.payload, holder.payload, @tick)
}

// When the answers are a ranking, this is what all of that comes to: no entrant outranks the
// winner, and the winner either outranks each other one or wins the tie with it.
pub proof fn highest_rank_wins<T: Owned>(contest: Contest<T>, winner: Id<T>, answers: Answers<T>) {
  require contest.is_won_by(winner, answers) and contest.is_ranked_by(answers)
  claim contest.is_entrant(winner)
  claim every rival: Id<T> {
    if contest.is_entrant(rival) and rival != winner { contest.beats(winner, rival, answers) }
  }

  prove every lineup: List<Id<T>> {
    if contest.is_lineup(lineup)
        and not lineup.is_empty()
        and winner == contest.best_of(lineup, lineup.size, answers) {
      lineup.has(winner)
        and every rival in lineup { rival == winner or contest.beats(winner, rival, answers) }
    }
  } by {
    best_beats_the_rest(contest, lineup, lineup.size, answers)
  }
}

pub spec fn Contest.beats(self, winner: Id<T>, rival: Id<T>, answers: Answers<T>) -> Bool {
  not @outranks(rival, winner, answers)
    and (@outranks(winner, rival, answers) or @wins_tie(winner, rival))
}

// True if the answers put the entrants in an order, with ties allowed, as `a.rank > b.rank` does.
pub spec fn Contest.is_ranked_by(self, answers: Answers<T>) -> Bool {
  every a: Id<T> {
    every b: Id<T> {
      if @is_entrant(a) and @is_entrant(b) and @outranks(a, b, answers) {
        not @outranks(b, a, answers) and every c: Id<T> {
          if @is_entrant(c) { @outranks(a, c, answers) or @outranks(c, b, answers) }
        }
      }
    }
  }
}

// True if each command that has a tick won the contest for it.
pub spec fn Round.is_decided_by(self, answers: Answers<T>) -> Bool {
  every id, tick in @ticks { @contest(tick).is_won_by(id, answers) }
}

// True if no tick is left empty that some command could have taken.
pub spec fn Round.wastes_no_tick(self) -> Bool {
  every tick: Tick {
    every id: Id<T> {
      @contest(tick).bid(id) is none or @contest(tick).is_awarded()
    }
  }
}

pub spec fn Contest.is_awarded(self) -> Bool {
  any _, tick in @ticks { tick == @tick }
}
