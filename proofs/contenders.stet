// What the sweep's three lists of contenders hold: those who are waiting from earlier ticks, those
// who are tagged for this one, and those who have just lost it. None of this is compiled.

part of cmdqueue

// The last tick that a command's slack reaches.
spec fn Round.last(self, id: Id<T>) -> Int? {
  (try @wanted(id)) - (try delay_of(@setbacks, id)) + (try @queue.get(id)?.slack)
}

// True if the contender has its command's first and last tick in this round.
spec fn Contender.is_sound(self, round: Round<T>) -> Bool {
  round.wanted(@id) == @wanted
    and round.last(@id) is some(last)
    and @last == min(last, Int.max_value())
}

spec fn Round.is_in_tie_order(self, contenders: [Contender<T>]) -> Bool {
  every j in 0..contenders.size {
    every i in 0..j { @is_ahead(contenders[i], contenders[j]) }
  }
}

spec fn Round.is_ahead(self, a: Contender<T>, b: Contender<T>) -> Bool {
  a.wanted < b.wanted or (a.wanted == b.wanted and @queue.is_older(a.id, b.id))
}

// True if the command wanted an earlier tick, and could still take this one.
spec fn Round.is_waiting(self, id: Id<T>, tick: Int) -> Bool {
  @wanted(id) is some(wanted)
    and @last(id) is some(last)
    and wanted < tick <= min(min(last, Int.max_value()), @time(id))
}

// True if nobody is waiting at this tick.
spec fn Round.is_quiet_at(self, tick: Int) -> Bool {
  every id: Id<T> { not @is_waiting(id, tick) }
}

// True if the list has all who are waiting at this tick. It may have some whose slack has run out.
spec fn Round.is_waited_by(self, tick: Int, waiting: [Contender<T>]) -> Bool {
  @is_left_waiting(tick, none, waiting)
}

// The same, once the tick's winner has left the list.
spec fn Round.is_left_waiting(self, tick: Int, winner: Id<T>?, waiting: [Contender<T>]) -> Bool {
  @is_in_tie_order(waiting)
    and (every contender in waiting {
      contender.is_sound(self)
        and contender.wanted < tick <= @time(contender.id)
        and winner != contender.id
    })
    and every id: Id<T> {
      if @is_waiting(id, tick) and winner != id {
        any contender in waiting { contender.id == id }
      }
    }
}

// True if the list has just those who are tagged for this tick and could take it.
spec fn Round.is_tagged_by(self, tick: Tick, tagged: [Contender<T>]) -> Bool {
  @is_in_tie_order(tagged)
    and (every contender in tagged {
      contender.wanted == tick and @contest(tick).bid(contender.id) == tick
    })
    and every id: Id<T> {
      if @contest(tick).bid(id) == tick {
        any contender in tagged { contender.id == id }
      }
    }
}

// True if the list has just those who want this tick, apart from its winner.
spec fn Round.is_lost_by(self, tick: Tick, winner: Id<T>?, losers: [Contender<T>]) -> Bool {
  @is_in_tie_order(losers)
    and (every loser in losers {
      loser.is_sound(self) and loser.wanted == tick and winner != loser.id
    })
    and every id: Id<T> {
      if @wanted(id) == tick and winner != id {
        any loser in losers { loser.id == id }
      }
    }
}
