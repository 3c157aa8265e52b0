// What's true of a sweep between any two of its steps. None of this is compiled.

part of cmdqueue

spec fn Sweep.round(self) -> Round<T> {
  Round { queue: @queue, setbacks: SpecMap.of(@setbacks), ticks: SpecMap.of(@ticks) }
}

spec fn Sweep.contest(self, tick: Tick) -> Contest<T> { @round().contest(tick) }

// A lemma's Tick can be any size, unless it requires this.
spec fn is_on_the_clock(tick: Int) -> Bool { Int.min_value() <= tick <= Int.max_value() }

// What the first round starts from. Nothing was queued, so each tag is a change.
spec fn Round.of_nothing() -> Round<T> {
  Round {
    queue: Queue<T>.new(0),
    setbacks: SpecMap<Id<T>, SetBack<T>>(),
    ticks: SpecMap<Id<T>, Tick>(),
  }
}

spec fn Sweep.has_inputs_of(self, was: Sweep<T>) -> Bool {
  identical(@queue, was.queue)
    and identical(@followers, was.followers)
    and identical(@setbacks, was.setbacks)
    and identical(@times_delayed, was.times_delayed)
}

// True if a round is over.
spec fn Sweep.is_finished(self) -> Bool {
  opaque
  @is_sound_before(Int.max_value() + 1) and @files_everyone() and @round().is_possible()
}

// True if a round can start, and `before` is the last one.
spec fn Sweep.is_ready_after(self, before: Round<T>) -> Bool {
  opaque
  @can_note_from(@queue.horizon)
    and @queue.allows(SpecMap.of(@setbacks))
    and @maps_agree()
    and @files_everyone()
    and before.is_possible()
    and before.is_quiet_at(@queue.horizon)
    and (every id: Id<T> { @ticks.get(id) == before.ticks.get(id) })
    and @notes_what_differs(before, @queue.horizon)
}

spec fn Cursor.end(self) -> Int {
  if @tick is some(tick) { tick } else { Int.max_value() + 1 }
}

// True between two visits.
spec fn Sweep.is_at(self, cursor: Cursor<T>, before: Round<T>) -> Bool {
  opaque
  @has_reached(cursor.end(), before)
    and @round().is_waited_by(cursor.end(), cursor.waiting)
    and if cursor.is_quiet {
      cursor.waiting.is_empty() and before.is_quiet_at(cursor.end())
    }
}

// True while a visit waits for the lookup's answers.
spec fn Sweep.is_visiting(self, visit: Visit<T>, cursor: Cursor<T>, before: Round<T>) -> Bool {
  opaque
  @has_reopened(visit.tick, before)
    and @files_everyone_but(visit.tick, visit.ids)
    and @round().is_waited_by(visit.tick, cursor.waiting)
    and @round().is_tagged_by(visit.tick, visit.tagged)
}

spec fn Sweep.has_reached(self, end: Int, before: Round<T>) -> Bool {
  @is_sound_before(end)
    and @files_everyone()
    and @is_unvisited_from(end, before)
    and @notes_what_differs(before, end)
}

spec fn Sweep.has_reopened(self, tick: Tick, before: Round<T>) -> Bool {
  @is_sound_before(tick)
    and @is_unvisited_from(tick, before)
    and @notes_what_differs(before, tick + 1)
}

// True if the ticks from `end` on are as `before` left them.
spec fn Sweep.is_unvisited_from(self, end: Int, before: Round<T>) -> Bool {
  opaque
  before.is_possible()
    and @round().follows_from(end, before)
    and (every tick, id in @holders { tick < end or before.ticks.get(id) == tick })
    and every id, tick in before.ticks { tick < end or @holders.get(tick) == id }
}

spec fn Round.follows_from(self, end: Int, before: Round<T>) -> Bool {
  every id: Id<T> {
    @time(id) < end
      or @ticks.get(id) == if before.time(id) >= end { before.ticks.get(id) } else { none }
  }
}

spec fn Sweep.is_sound_before(self, end: Int) -> Bool {
  opaque
  @can_note_from(end)
    and @queue.allows(SpecMap.of(@setbacks))
    and @maps_agree_before(end)
    and @round().is_possible_before(end)
}

spec fn Round.is_possible_before(self, end: Int) -> Bool {
  (every id, tick in @ticks { tick >= end or @contest(tick).bid(id) is not none })
    and every tick: Tick {
      every id: Id<T> {
        tick >= end or @contest(tick).bid(id) is none or @contest(tick).is_awarded()
      }
    }
}

spec fn Round.is_decided_before(self, end: Int, answers: Answers<T>) -> Bool {
  opaque
  every id, tick in @ticks { tick >= end or @contest(tick).is_won_by(id, answers) }
}

spec fn Round.keeps_the_horizon(self) -> Bool {
  every id, tick in @ticks { @queue.commands.has(id) and tick >= @queue.horizon }
}

spec fn Sweep.maps_agree(self) -> Bool { @maps_agree_before(Int.max_value() + 1) }

spec fn Sweep.maps_agree_before(self, end: Int) -> Bool {
  (every id, tick in @ticks { @holders.get(tick) == id })
    and every tick, id in @holders { @ticks.get(id) == tick or @round().time(id) < end <= tick }
}

// All that's needed to note changes at `end` or later.
spec fn Sweep.can_note_from(self, end: Int) -> Bool {
  opaque
  end >= @queue.horizon
    and @round().keeps_the_horizon()
    and @queue.has_followers(@followers)
    and @keeps_changes_from(end)
    and @queue.are_essential(@suspects)
    and every id: Id<T> { not @round().has_failed(id) or @suspects.has(id) }
}

spec fn Queue.has_followers(self, followers: Map<Id<T>, List<Id<T>>>) -> Bool {
  (every anchor, ids in followers {
    every id in ids { @anchor_of(id) == anchor }
  })
    and every id: Id<T> {
      if @anchor_of(id) is some(anchor) { followers.get(anchor) is some(ids) and ids.has(id) }
    }
}

spec fn Queue.has_all(self, ids: [Id<T>]) -> Bool {
  every id in ids { @commands.has(id) }
}

spec fn Queue.are_essential(self, ids: [Id<T>]) -> Bool {
  every id in ids { @is_essential(id) }
}

spec fn Sweep.keeps_changes_from(self, end: Int) -> Bool {
  is_heap(@changes.items(), is_earlier)
    and every change in @changes.items() { change.tick >= end and @queue.commands.has(change.id) }
}

// True if the changes at this tick are gone, and the later ones that `was` had aren't.
spec fn Sweep.keeps_changes_after(self, tick: Tick, was: Sweep<T>) -> Bool {
  @keeps_changes_from(tick + 1)
    and every change in was.changes.items() { change.tick == tick or @changes.items().has(change) }
}

// True if there's a change for the command at this tick, or the clock has no such tick.
spec fn Sweep.has_noted(self, id: Id<T>, wanted: Int?) -> Bool {
  tick = wanted else return true
  tick > Int.max_value()
    or any change in @changes.items() { change.tick == tick and change.id == id }
}

// A visit to the tick that a command wants would find it.
spec fn Sweep.files_everyone(self) -> Bool {
  (every _, ids in @losers { @queue.has_all(ids) }) and every id: Id<T> {
    if @round().wanted(id) is some(tick) and tick <= Int.max_value() {
      @has_noted(id, tick) or @is_filed_under(id, tick)
    }
  }
}

// The same, while this tick is being visited and `ids` has what was filed under it.
spec fn Sweep.files_everyone_but(self, visited: Tick, ids: [Id<T>]) -> Bool {
  @queue.has_all(ids)
    and (every _, losers in @losers { @queue.has_all(losers) })
    and every id: Id<T> {
      if @round().wanted(id) is some(tick) and tick <= Int.max_value() {
        @has_noted(id, tick)
          or if tick == visited { ids.has(id) } else { @is_filed_under(id, tick) }
      }
    }
}

spec fn Sweep.is_filed_under(self, id: Id<T>, tick: Tick) -> Bool {
  @holders.get(tick) == id or (@losers.get(tick) is some(ids) and ids.has(id))
}

// True if the command could take the same ticks in both rounds.
spec fn Round.tags_alike(self, other: Round<T>, id: Id<T>) -> Bool {
  identical(@queue, other.queue)
    and @wanted(id) == other.wanted(id)
    and delay_of(@setbacks, id) == delay_of(other.setbacks, id)
}

// Where a tag has changed since `before`, the old tick and the new one are each noted or passed.
spec fn Sweep.notes_what_differs(self, before: Round<T>, end: Int) -> Bool {
  opaque
  every id: Id<T> {
    @round().tags_alike(before, id)
      or (@covers(id, before.wanted(id), end) and @covers(id, @round().wanted(id), end))
  }
}

spec fn Sweep.covers(self, id: Id<T>, wanted: Int?, end: Int) -> Bool {
  @has_noted(id, wanted) or (wanted is some(tick) and tick < end)
}

// True if no change has been dropped since `was`, and each new one has been noted.
spec fn Sweep.has_noted_changes_since(self, was: Sweep<T>) -> Bool {
  opaque
  (every change in was.changes.items() { @changes.items().has(change) }) and every id: Id<T> {
    @round().tags_alike(was.round(), id)
      or (@has_noted(id, was.round().wanted(id)) and @has_noted(id, @round().wanted(id)))
  }
}

// True if the timeline is that of `was`, but for who has this tick.
spec fn Sweep.is_award_of(self, was: Sweep<T>, tick: Tick) -> Bool {
  opaque
  (every other: Tick {
    other == tick or @holders.get(other) == was.holders.get(other)
  }) and @round().is_award_of(was.round(), tick, @holders.get(tick))
}

spec fn Round.is_award_of(self, was: Round<T>, tick: Tick, winner: Id<T>?) -> Bool {
  identical(@queue, was.queue) and identical(@setbacks, was.setbacks) and every id: Id<T> {
    @ticks.get(id)
      == if winner == id {
        some(tick)
      } else if was.ticks.get(id) == tick {
        none
      } else {
        was.ticks.get(id)
      }
  }
}

// True if the winner could take the tick, or there's none and nobody could.
spec fn Round.may_award(self, tick: Tick, winner: Id<T>?) -> Bool {
  if winner is some(id) {
    @contest(tick).bid(id) is not none
  } else {
    every id: Id<T> { @contest(tick).bid(id) is none }
  }
}

// True if this is what a visit to the tick makes of `was`.
spec fn Sweep.is_visit_of(self, was: Sweep<T>, tick: Tick) -> Bool {
  opaque
  @is_award_of(was, tick)
    and was.round().may_award(tick, @holders.get(tick))
    and @can_note_from(tick + 1)
    and @files_everyone()
    and @notes_what_differs(was.round(), tick + 1)
    and @keeps_changes_after(tick, was)
}

// The last tick that a command's slack reaches.
spec fn Round.last(self, id: Id<T>) -> Int? {
  (try @wanted(id)) - (try delay_of(@setbacks, id)) + (try @queue.get(id)?.slack)
}

spec fn Contender.is_sound(self, round: Round<T>) -> Bool {
  round.wanted(@id) == @wanted
    and round.last(@id) is some(last)
    and @last == min(last, Int.max_value())
}

spec fn Round.is_in_tie_order(self, contenders: [Contender<T>]) -> Bool {
  every j in 0..contenders.size {
    every i in 0..j { @is_ahead(contenders[i], contenders[j]) }
  }
}

spec fn Round.is_ahead(self, a: Contender<T>, b: Contender<T>) -> Bool {
  a.wanted < b.wanted or (a.wanted == b.wanted and @queue.is_older(a.id, b.id))
}

// True if the command wanted an earlier tick, and could still take this one.
spec fn Round.is_waiting(self, id: Id<T>, tick: Int) -> Bool {
  @wanted(id) is some(wanted)
    and @last(id) is some(last)
    and wanted < tick <= min(min(last, Int.max_value()), @time(id))
}

spec fn Round.is_quiet_at(self, tick: Int) -> Bool {
  every id: Id<T> { not @is_waiting(id, tick) }
}

spec fn Round.is_waited_by(self, tick: Int, waiting: [Contender<T>]) -> Bool {
  @is_left_waiting(tick, none, waiting)
}

// True if the list has all who are waiting at this tick, apart from its winner.
spec fn Round.is_left_waiting(self, tick: Int, winner: Id<T>?, waiting: [Contender<T>]) -> Bool {
  @is_in_tie_order(waiting)
    and (every contender in waiting {
      contender.is_sound(self)
        and contender.wanted < tick <= @time(contender.id)
        and winner != contender.id
    })
    and every id: Id<T> {
      if @is_waiting(id, tick) and winner != id {
        any contender in waiting { contender.id == id }
      }
    }
}

// True if the list has just those who are tagged for this tick and could take it.
spec fn Round.is_tagged_by(self, tick: Tick, tagged: [Contender<T>]) -> Bool {
  @is_in_tie_order(tagged)
    and (every contender in tagged {
      contender.wanted == tick and @contest(tick).bid(contender.id) == tick
    })
    and every id: Id<T> {
      if @contest(tick).bid(id) == tick {
        any contender in tagged { contender.id == id }
      }
    }
}

// True if the list has just those who want this tick, apart from its winner.
spec fn Round.is_lost_by(self, tick: Tick, winner: Id<T>?, losers: [Contender<T>]) -> Bool {
  @is_in_tie_order(losers)
    and (every loser in losers {
      loser.is_sound(self) and loser.wanted == tick and winner != loser.id
    })
    and every id: Id<T> {
      if @wanted(id) == tick and winner != id {
        any loser in losers { loser.id == id }
      }
    }
}
