// Keeps track of the ticks that a round has to visit. When a command comes to want another tick,
// the old one and the new one are both noted. In the first round, every command is such a change.

part of cmdqueue

// This command has come to want this tick, or has stopped wanting it.
type Change<T: Owned> { tick: Tick, id: Id<T> }

fn is_earlier<T: Owned>(a: Change<T>, b: Change<T>) -> Bool { a.tick < b.tick }

// Returns the first round's changes. A relative command has none until its anchor is placed.
fn Queue.absolute_tags(self) -> Heap<Change<T>> {
  claim is_heap(result.items(), is_earlier)
  claim every change in result.items() { @get(change.id)?.tag == :at(change.tick) }
  claim every id: Id<T> {
    if @get(id)?.tag is some(:at(tick)) { result.items().has(Change { tick, id }) }
  }

  var changes = List<Change<T>>()
  ids = @commands.ids()
  for done, id in ids {
    invariant every change in changes { @get(change.id)?.tag == :at(change.tick) }
    invariant every each in ids[..done] {
      if @get(each)?.tag is some(:at(tick)) { changes.has(Change { tick, id: each }) }
    }

    if @command(id).tag is :at(tick) { changes.push(Change { tick, id }) }
  }

  // A large heap misses the cache far less if it starts out sorted.
  changes.sort_by_int(change => change.tick)
  Heap.of(changes, is_earlier)
}

// Returns the tick of the next change, or the start of the taken ticks that lead up to it, since
// those who lost one of them may compete for it.
fn Sweep.start_of_next_change(self, earliest: Tick) -> Tick? {
  proved require @keeps_changes_from(earliest)
  claim if result is some(start) {
    start >= earliest
      and @keeps_changes_from(start)
      and (start == earliest or not @holders.has(start - 1))
  } else {
    @changes.items().is_empty()
  }

  var start = try @changes.peek()?.tick
  while start > earliest and @holders.has(start - 1) { start -= 1 }

  start
}

// Adds the commands that have changes at this tick to `ids`, and puts them all in order.
fn Sweep.call_up(edit self, tick: Tick, edit ids: List<Id<T>>) {
  proved require @keeps_changes_from(tick) and @queue.has_all(ids)
  claim @keeps_changes_from(tick + 1) and @queue.has_all(ids) and @queue.is_oldest_first(ids)
  claim every id in old ids { ids.has(id) }
  claim every change in (old @changes).items() {
    if change.tick == tick { ids.has(change.id) } else { @changes.items().has(change) }
  }

  while @changes.peek() is some(next) and next.tick == tick {
    invariant @keeps_changes_from(tick) and @queue.has_all(ids)
    invariant every change in (old @changes).items() {
      @changes.items().has(change) or (change.tick == tick and ids.has(change.id))
    }

    ids.push(next.id)
    @changes.pop(is_earlier)
  }

  @queue.sort_and_dedup(edit ids)
}

// Gives this tick to the winner, or leaves it empty. If the last round did the same, that changes
// nothing, and so what hangs off the winner needs no visit.
fn Sweep.award(edit self, tick: Tick, winner: Id<T>?) {
  proved require @can_note_from(tick) and @maps_agree_before(tick)
  proved require if winner is some(id) { @queue.commands.has(id) and @round().time(id) >= tick }
  claim @has_inputs_of(old self)
  claim never panics
  claim @can_note_from(tick) and @has_noted_changes_since(old self) and @is_award_of(old self, tick)
  claim @holders.get(tick) == winner

  holder = copy @holders.get(tick)
  if winner == holder { return }

  // The last round's holder may already have an earlier tick in this one.
  if holder is some(id) and @ticks.get(id) == tick { @place(id, none, proof_only(tick)) }
  if winner is some(id) {
    @holders[tick] = id
    @place(id, tick, proof_only(tick))
  } else {
    @holders.swap_remove(tick)
  }
}

// Changes a command's tick, or takes it away, and so changes the ticks that its followers want.
fn Sweep.place(edit self, id: Id<T>, tick: Tick?, reached: ProofOnly<Tick>) {
  proved require @can_note_from(reached)
    and @queue.commands.has(id)
    and @round().time(id) >= reached
  proved require tick is none or tick == reached
  claim @can_note_from(reached) and @has_noted_changes_since(old self)
  claim every other: Id<T> {
    @ticks.get(other) == if other == id { tick } else { (old @ticks).get(other) }
  }

  @note_followers(id, reached)
  if tick is some(won) {
    @ticks[id] = won
    @note_followers(id, reached)
  } else {
    @ticks.swap_remove(id)
    if @queue.command(id).is_essential { @suspects.push(id) }
  }
}

// Notes the tick that each of an anchor's followers wants, and that an essential one may fail.
fn Sweep.note_followers(edit self, anchor: Id<T>, reached: ProofOnly<Tick>) {
  proved require @queue.has_followers(@followers)
    and @keeps_changes_from(reached)
    and @queue.are_essential(@suspects)
  proved require @round().time(anchor) >= reached
  claim @keeps_changes_from(reached) and @queue.are_essential(@suspects)
  claim every change in (old @changes).items() { @changes.items().has(change) }
  claim every id in old @suspects { @suspects.has(id) }
  claim every id: Id<T> {
    if @queue.anchor_of(id) == anchor and @ticks.has(anchor) {
      @has_noted(id, @round().wanted(id)) and (@suspects.has(id) or not @queue.is_essential(id))
    }
  }

  followers = @followers.get(anchor) else return
  if not @ticks.has(anchor) { return }
  for done, id in followers {
    invariant @keeps_changes_from(reached) and @queue.are_essential(@suspects)
    invariant every change in (old @changes).items() { @changes.items().has(change) }
    invariant every each in old @suspects { @suspects.has(each) }
    invariant every each in followers[..done] {
      @has_noted(each, @round().wanted(each))
        and (@suspects.has(each) or not @queue.is_essential(each))
    }

    if @queue.command(id).is_essential { @suspects.push(id) }
    if @wanted(id) is some(tick) { @changes.push(Change { tick, id }, is_earlier) }
  }
}

// Has the next round visit the tick that this command now wants.
fn Sweep.note(edit self, id: Id<T>) {
  proved require @keeps_changes_from(@queue.horizon) and @round().keeps_the_horizon()
  proved require @queue.commands.has(id)
  claim @keeps_changes_from(@queue.horizon) and @has_noted(id, @round().wanted(id))
  claim every change in (old @changes).items() { @changes.items().has(change) }

  if @wanted(id) is some(tick) { @changes.push(Change { tick, id }, is_earlier) }
}
