// What's true of the notes that changes.stet keeps, which let a round skip ticks. None of this is
// compiled. There are two main facts:
// - `notes_what_differs`: a tick that has no change is wanted by the same commands as in the last
//   round, so the round may skip it.
// - `can_find_everyone`: a tick that's visited needs no search of the queue, since whoever wants it
//   is its holder, one of its losers, or has a change there.

part of cmdqueue

// All that's needed to note changes at `end` or later.
spec fn Sweep.can_note_from(self, end: Int) -> Bool {
  opaque
  end >= @queue.horizon
    and @round().keeps_the_horizon()
    and @queue.has_followers(@followers)
    and @keeps_changes_from(end)
    and @queue.are_essential(@suspects)
    and every id: Id<T> { not @round().has_failed(id) or @suspects.has(id) }
}

// True if the map has just each anchor's direct followers.
spec fn Queue.has_followers(self, followers: Map<Id<T>, List<Id<T>>>) -> Bool {
  (every anchor, ids in followers {
    every id in ids { @anchor_of(id) == anchor }
  })
    and every id: Id<T> {
      if @anchor_of(id) is some(anchor) { followers.get(anchor) is some(ids) and ids.has(id) }
    }
}

spec fn Queue.has_all(self, ids: [Id<T>]) -> Bool {
  every id in ids { @commands.has(id) }
}

spec fn Queue.are_essential(self, ids: [Id<T>]) -> Bool {
  every id in ids { @is_essential(id) }
}

// True if the changes are a heap, and none is before `end`.
spec fn Sweep.keeps_changes_from(self, end: Int) -> Bool {
  is_heap(@changes.items(), is_earlier)
    and every change in @changes.items() { change.tick >= end and @queue.commands.has(change.id) }
}

// True if the changes at this tick are gone, and the later ones that `was` had aren't.
spec fn Sweep.keeps_changes_after(self, tick: Tick, was: Sweep<T>) -> Bool {
  @keeps_changes_from(tick + 1)
    and every change in was.changes.items() { change.tick == tick or @changes.items().has(change) }
}

// True if there's a change for the command at this tick, or the clock has no such tick.
spec fn Sweep.has_noted(self, id: Id<T>, wanted: Int?) -> Bool {
  tick = wanted else return true
  tick > Int.max_value()
    or any change in @changes.items() { change.tick == tick and change.id == id }
}

// True if each command would be found by a visit to the tick that it wants.
spec fn Sweep.can_find_everyone(self) -> Bool {
  (every _, ids in @losers { @queue.has_all(ids) }) and every id: Id<T> {
    if @round().wanted(id) is some(tick) and tick <= Int.max_value() {
      @has_noted(id, tick) or @is_holder_or_loser(id, tick)
    }
  }
}

// The same, during a visit that has moved its tick's holder and losers into `ids`.
spec fn Sweep.can_find_everyone_during(self, visited: Tick, ids: [Id<T>]) -> Bool {
  @queue.has_all(ids)
    and (every _, losers in @losers { @queue.has_all(losers) })
    and every id: Id<T> {
      if @round().wanted(id) is some(tick) and tick <= Int.max_value() {
        @has_noted(id, tick)
          or if tick == visited { ids.has(id) } else { @is_holder_or_loser(id, tick) }
      }
    }
}

spec fn Sweep.is_holder_or_loser(self, id: Id<T>, tick: Tick) -> Bool {
  @holders.get(tick) == id or (@losers.get(tick) is some(ids) and ids.has(id))
}

// True if the command could take the same ticks in both rounds.
spec fn Round.tags_alike(self, other: Round<T>, id: Id<T>) -> Bool {
  identical(@queue, other.queue)
    and @wanted(id) == other.wanted(id)
    and delay_of(@setbacks, id) == delay_of(other.setbacks, id)
}

// Where a tag has changed since `before`, the old tick and the new one are each noted or passed.
spec fn Sweep.notes_what_differs(self, before: Round<T>, end: Int) -> Bool {
  opaque
  every id: Id<T> {
    @round().tags_alike(before, id)
      or (@has_noted_or_passed(id, before.wanted(id), end)
        and @has_noted_or_passed(id, @round().wanted(id), end))
  }
}

spec fn Sweep.has_noted_or_passed(self, id: Id<T>, wanted: Int?, end: Int) -> Bool {
  @has_noted(id, wanted) or (wanted is some(tick) and tick < end)
}

// True if no change has been dropped since `was`, and each new one has been noted.
spec fn Sweep.has_noted_changes_since(self, was: Sweep<T>) -> Bool {
  opaque
  (every change in was.changes.items() { @changes.items().has(change) }) and every id: Id<T> {
    @round().tags_alike(was.round(), id)
      or (@has_noted(id, was.round().wanted(id)) and @has_noted(id, @round().wanted(id)))
  }
}
