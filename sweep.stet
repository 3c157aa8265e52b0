// Gives out ticks from the earliest to the latest. A tick's contest only depends on earlier ticks,
// and a round never goes back to one, so it ends however inconsistent the priority answers are.
//
// A crowd can take thousands of rounds, each of which changes very little. So a round starts from
// the timeline of the one before, and only visits the ticks that a change can reach.

part of cmdqueue

// A command that could take any tick from `wanted` to `last`.
type Contender<T: Owned> { id: Id<T>, wanted: Tick, last: Tick }

// What one call of `resolve` knows. It lasts for all the rounds, each of which is a call of `run`.
type Sweep<T: Owned> {
  queue: read Queue<T>,
  // The relative commands that hang directly off each anchor.
  followers: Map<Id<T>, List<Id<T>>>,
  // The heads that earlier rounds have delayed or withdrawn.
  setbacks: Map<Id<T>, SetBack<T>> = Map(),
  // How many times each has been delayed. Its setback says by how many ticks.
  times_delayed: Map<Id<T>, Int> = Map(),
  // The changes at ticks that the round hasn't reached.
  changes: Heap<Change<T>> = Heap(),
  // Who has each tick, and the same the other way round. Where the round hasn't reached, these are
  // still as the last round left them, except that `ticks` has any earlier tick that's been won.
  holders: Map<Tick, Id<T>> = Map(),
  ticks: Map<Id<T>, Tick> = Map(),
  // Who wanted each tick and didn't get it, when it was last visited.
  losers: Map<Tick, List<Id<T>>> = Map(),
  // Each essential command that may have failed, in no order and perhaps more than once.
  suspects: List<Id<T>> = [],
}

// How far a round has got.
type Cursor<T: Owned> {
  // The first tick that it hasn't reached, or none at the end of the clock.
  tick: Tick?,
  // Those that lost an earlier tick, in the order that settles a tie. One whose slack has run out
  // stays until the next free tick, so that a tick which isn't free costs nothing for them.
  waiting: List<Contender<T>> = [],
  // If nobody is waiting, and nobody was at this tick in the last round, it can skip to a change.
  is_quiet: Bool = true,
}

// One tick that a round has stopped at.
type Visit<T: Owned> {
  tick: Tick,
  // All who may want the tick, and those who are tagged for it and could take it.
  ids: List<Id<T>>,
  tagged: List<Contender<T>>,
}

// Those who are waiting only compete for a tick that nobody is tagged for.
fn Visit.entrants(self, cursor: Cursor<T>) -> [Contender<T>] {
  if @tagged.is_empty() { cursor.waiting } else { @tagged }
}

fn Sweep.new(queue: Queue<T>) -> Sweep<T> {
  claim never panics
  claim identical(result.queue, queue)
    and result.setbacks.is_empty()
    and result.times_delayed.is_empty()
  claim result.is_ready_after(Round.of_nothing())

  var sweep = Sweep<T> { queue, followers: queue.followers(), changes: queue.absolute_tags() }
  sweep.holders.reserve(queue.commands.size())
  sweep.ticks.reserve(queue.commands.size())
  sweep
}

fn Queue.followers(self) -> Map<Id<T>, List<Id<T>>> {
  claim @has_followers(result)

  var followers = Map<Id<T>, List<Id<T>>>()
  ids = @commands.ids()
  for done, id in ids {
    invariant every anchor, listed in followers {
      every each in listed { @anchor_of(each) == anchor }
    }

    invariant every each in ids[..done] {
      if @anchor_of(each) is some(anchor) {
        followers.get(anchor) is some(listed) and listed.has(each)
      }
    }

    if @anchor_of(id) is some(anchor) { followers.get_or_insert(anchor, []).push(id) }
  }

  followers
}

// Brings the timeline up to date with the setbacks, which is one round of `resolve`. `before` is
// the last round.
//
// The proofs in proved.stet read this loop and `winner`, since those call the lookup. They give up
// if there's much more to read, so other work belongs in `begin_visit` and `end_visit`.
fn Sweep.run<T: Owned, E>(
  edit self,
  before: ProofOnly<Round<T>>,
  outranks: readonly fn(T, T, Tick) -> Bool fails E,
) fails E {
  proved require @is_ready_after(before)
  claim @has_inputs_of(old self)
  claim if succeeds { @is_finished() }
  claim if succeeds { asked_only_about_rivals(@round(), Int.max_value()) }
  claim if succeeds {
    every answers: Answers<T> {
      if were_given(answers) and before.is_decided_by(answers) { @round().is_decided_by(answers) }
    }
  }

  var cursor = Cursor<T> { tick: @queue.horizon }
  proof ready_is_at_the_horizon(self, cursor, before)
  while @begin_visit(edit cursor, before) is some(visit) {
    // Earlier ticks are given out, later ones are as `before` left them, and each change is noted.
    invariant @is_between_visits(cursor, before) and @has_inputs_of(old self)
    invariant asked_only_about_rivals(@round(), cursor.end() - 1)
    invariant every answers: Answers<T> {
      if were_given(answers) and before.is_decided_by(answers) {
        @round().is_decided_before(cursor.end(), answers)
      }
    }

    decreases Int.max_value() + 1 - cursor.end()

    spec round = @round()
    spec tick = visit.tick
    winner = @winner(visit.tick, visit.entrants(cursor), outranks)
    @end_visit(visit, winner, edit cursor, before)
    proof rivals_stay_rivals(round, @round(), tick)
  }
}

// Moves on to the next tick that needs a visit, and finds who competes for it. Returns none if the
// round is over.
fn Sweep.begin_visit(edit self, edit cursor: Cursor<T>, before: ProofOnly<Round<T>>) -> Visit<T>? {
  proved require @is_between_visits(cursor, before)
  claim never panics
  claim identical(self, Sweep { ..old self, changes: @changes, losers: @losers })
  claim if result is some(visit) {
    visit.tick >= (old cursor).end()
      and @is_visiting(visit, cursor, before)
      and @contest(visit.tick).is_lineup(ids_of(visit.entrants(cursor)))
  } else {
    @is_finished()
  }

  claim every answers: Answers<T> {
    if before.is_decided_by(answers) and @round().is_decided_before((old cursor).end(), answers) {
      if result is some(visit) {
        @round().is_decided_before(visit.tick, answers)
      } else {
        @round().is_decided_by(answers)
      }
    }
  }

  tick = @next_tick(cursor, before) else return none
  spec found = self
  ids = @reopen(tick)
  proof reopening_begins_a_visit(found, self, before, tick)
  tagged = @tagged_for(tick, ids)
  if tagged.is_empty() {
    cursor.waiting.retain(contender => contender.last >= tick)
    proof the_waiting_are_the_lineup(@round(), tick, cursor.waiting)
  } else {
    proof the_tagged_are_the_lineup(@round(), tick, tagged)
  }

  Visit { tick, ids, tagged }
}

// Returns the next tick whose contest may differ from the last round's.
fn Sweep.next_tick(self, cursor: Cursor<T>, before: ProofOnly<Round<T>>) -> Tick? {
  proved require @is_between_visits(cursor, before)
  claim if result is some(tick) {
    tick >= cursor.end()
      and @is_swept_to(tick, before)
      and @round().is_waited_by(tick, cursor.waiting)
  } else {
    @is_finished()
  }

  claim every answers: Answers<T> {
    if before.is_decided_by(answers) and @round().is_decided_before(cursor.end(), answers) {
      if result is some(tick) {
        @round().is_decided_before(tick, answers)
      } else {
        @round().is_decided_by(answers)
      }
    }
  }

  tick = try cursor.tick
  if not cursor.is_quiet { return tick }
  next = @start_of_next_change(tick)
  proof quiet_ticks_stand(
    self,
    before,
    tick,
    if next is some(start) { start } else { Int.max_value() + 1 },
  )
  next
}

// Gives the tick to the entrant at this position, if any, and has its losers wait for a later one.
fn Sweep.end_visit(
  edit self,
  take visit: Visit<T>,
  position: Size?,
  edit cursor: Cursor<T>,
  before: ProofOnly<Round<T>>,
) {
  proved require @is_visiting(visit, cursor, before)
  proved require @contest(visit.tick).is_lineup(ids_of(visit.entrants(cursor)))
  proved require if position is some(at) {
    at < visit.entrants(cursor).size
  } else {
    visit.entrants(cursor).is_empty()
  }

  claim never panics
  claim @has_inputs_of(old self)
    and @is_between_visits(cursor, before)
    and cursor.end() == (old visit).tick + 1
  claim agree_before((old self).round(), @round(), (old visit).tick)
  claim every answers: Answers<T> {
    if (old self).round().is_decided_before((old visit).tick, answers)
        and (if position is some(at) {
          (old self).contest((old visit).tick)
            .is_won_by((old visit).entrants(old cursor)[at].id, answers)
        }) {
      @round().is_decided_before(cursor.end(), answers)
    }
  }

  spec was = self
  tick = visit.tick
  was_taken = @holders.has(tick)
  winner = @take_winner(visit, position, edit cursor)
  @award(tick, winner)
  spec awarded = self
  proof award_hides_nobody(was, awarded, tick, visit.ids)
  losers = @record_losers(tick, take visit.ids)
  proof steps_make_a_visit(was, awarded, self, tick)
  proof visit_reaches_further(was, self, before, tick)
  proof visit_keeps_the_wins(was.round(), @round(), tick, winner)
  proof losers_join_the_waiting(was.round(), @round(), tick, winner, cursor.waiting, losers)
  cursor.waiting.extend(losers)
  cursor.is_quiet = cursor.waiting.is_empty() and not was_taken
  cursor.tick = tick.checked_add(1)
}

// Returns the entrant at this position, who is no longer waiting.
fn Sweep.take_winner(self, visit: Visit<T>, position: Size?, edit cursor: Cursor<T>) -> Id<T>? {
  proved require @round().is_waited_by(visit.tick, cursor.waiting)
    and @round().is_tagged_by(visit.tick, visit.tagged)
  proved require @contest(visit.tick).is_lineup(ids_of(visit.entrants(cursor)))
  proved require if position is some(at) {
    at < visit.entrants(cursor).size
  } else {
    visit.entrants(cursor).is_empty()
  }

  claim if position is some(at) {
    result == visit.entrants(old cursor)[at].id
  } else {
    result is none
  }

  claim @round().may_award(visit.tick, result)
    and @round().is_left_waiting(visit.tick, result, cursor.waiting)

  at = try position

  // Only the claims show that the index is in range, so this panics explicitly (see cmdqueue.stet).
  if at >= visit.entrants(cursor).size { panic("the winner is one of the entrants") }
  prove @contest(visit.tick).is_entrant(ids_of(visit.entrants(cursor))[at])
  if visit.tagged.is_empty() { cursor.waiting.remove(at).id } else { visit.tagged[at].id }
}

// Returns all who may want this tick: those who did at its last visit, and those that have changed.
fn Sweep.reopen(edit self, tick: Tick) -> List<Id<T>> {
  proved require @is_sound_before(tick) and @can_find_everyone()
  claim identical(self, Sweep { ..old self, changes: @changes, losers: @losers })
  claim never panics
  claim @can_note_from(tick) and @keeps_changes_after(tick, old self)
  claim @can_find_everyone_during(tick, result) and @queue.is_oldest_first(result)
  claim every id: Id<T> { @round().wanted(id) != tick or result.has(id) }

  var ids = @losers.swap_remove(tick) else []
  if @holders.get(tick) is some(holder) { ids.push(holder) }
  @call_up(tick, edit ids)
  ids
}

// Returns those of these commands that are tagged for this tick and could take it. One at an offset
// of 0 can't have its anchor's tick.
fn Sweep.tagged_for(self, tick: Tick, ids: [Id<T>]) -> List<Contender<T>> {
  proved require @queue.has_all(ids) and @queue.is_oldest_first(ids)
  proved require every id: Id<T> { @round().wanted(id) != tick or ids.has(id) }
  proved require @round().is_possible_before(tick) and @queue.allows(SpecMap.of(@setbacks))
  claim never panics
  claim @round().is_tagged_by(tick, result)

  var tagged = @contenders_for(tick, ids)
  prove every id: Id<T> {
    (@contest(tick).bid(id) == tick)
      == (@round().wanted(id) == tick and not @is_anchored_at(id, tick))
  }

  tagged.retain(contender => not @is_anchored_at(contender.id, tick))
  tagged
}

// Returns those that want this tick and haven't been given it, and keeps them for its next visit.
// They're among `ids`, unless they hang off its new holder at an offset of 0.
fn Sweep.record_losers(edit self, tick: Tick, take ids: List<Id<T>>) -> List<Contender<T>> {
  proved require @keeps_changes_from(tick) and @can_find_everyone_during(tick, ids)
  claim identical(self, Sweep { ..old self, changes: @changes, losers: @losers })
  claim never panics
  claim @keeps_changes_after(tick, old self) and @can_find_everyone()
  claim @round().is_lost_by(tick, @holders.get(tick), result)

  @call_up(tick, edit ids)
  holder = copy @holders.get(tick)
  ids.retain(id => id != holder)
  losers = @contenders_for(tick, ids)
  if losers.is_empty() { return losers }
  kept = losers.map(loser => loser.id)
  prove every loser in losers { kept.has(loser.id) }
  @losers[tick] = kept
  losers
}

// Puts commands in the order of their inserts, with each just once.
fn Queue.sort_and_dedup(self, edit ids: List<Id<T>>) {
  proved require @has_all(ids)
  claim never panics
  claim @is_oldest_first(ids) and every id: Id<T> { ids.has(id) == (old ids).has(id) }

  @sort_oldest_first(edit ids)
  ids.dedup()
  prove @has_all(ids)
  prove every i in 1..ids.size { @is_older(ids[i - 1], ids[i]) }
}

// Returns those of these commands that count as tagged for this tick.
fn Sweep.contenders_for(self, tick: Tick, ids: [Id<T>]) -> List<Contender<T>> {
  proved require @queue.has_all(ids) and @queue.is_oldest_first(ids)
  claim @round().is_in_tie_order(result)
  claim every contender in result {
    contender.is_sound(@round()) and contender.wanted == tick and ids.has(contender.id)
  }

  claim every id in ids {
    if @round().wanted(id) == tick {
      any contender in result { contender.id == id }
    }
  }

  var contenders = List<Contender<T>>()
  for done, id in ids {
    invariant every contender in contenders {
      contender.is_sound(@round()) and contender.wanted == tick and ids[..done].has(contender.id)
    }

    if @contender(id) is some(contender) and contender.wanted == tick { contenders.push(contender) }
  }

  contenders
}

// Returns how a command competes, or none if it's withdrawn, its anchor has no tick, or it's tagged
// past the clock's last tick.
fn Sweep.contender(self, id: Id<T>) -> Contender<T>? {
  proved require @queue.commands.has(id)
  claim if result is some(contender) {
    contender.id == id and contender.is_sound(@round())
  } else {
    if @round().wanted(id) is some(wanted) { wanted > Int.max_value() }
  }

  command = @queue.command(id)
  tagged = match command.tag {
    :at(tick) => tick
    :after(anchor, offset) => try (try @ticks.get(anchor)).checked_add(offset)
  }

  // A delay uses up slack, so it leaves the last tick where it was. Slack that reaches past the
  // clock's last tick is as good as slack that ends there.
  Contender { id, wanted: try @delayed(id, tagged), last: tagged.saturating_add(command.slack) }
}

// The delay isn't added to an offset, since the sum might not fit where the tick does.
fn Sweep.delayed(self, id: Id<T>, tagged: Tick) -> Tick? {
  setback = @setbacks.get(id) else return tagged
  if setback.is_withdrawn { none } else { tagged.checked_add(setback.delay) }
}

// Returns the tick that a command counts as tagged for, if it has one.
fn Sweep.wanted(self, id: Id<T>) -> Tick? {
  proved require @queue.commands.has(id)

  @contender(id)?.wanted
}

fn Sweep.is_anchored_at(self, id: Id<T>, tick: Tick) -> Bool {
  @queue.anchor_of(id) is some(anchor) and @ticks.get(anchor) == tick
}

// Has each entrant in turn challenge the best so far, and returns the position of the one that's
// left, if there are any.
fn Sweep.winner<T: Owned, E>(
  self,
  tick: Tick,
  entrants: [Contender<T>],
  outranks: readonly fn(T, T, Tick) -> Bool fails E,
) -> Size? fails E {
  proved require @contest(tick).is_lineup(ids_of(entrants))
  claim if succeeds {
    if result is some(at) { at < entrants.size } else { entrants.is_empty() }
  }

  claim if succeeds and result is some(at) {
    every answers: Answers<T> {
      if were_given(answers) { @contest(tick).is_won_by(entrants[at].id, answers) }
    }
  }

  claim before ask<T>(challenger, holder, asked, _) {
    asked == tick and @contest(tick).are_rivals(challenger, holder)
  }

  claim every ask<T>(challenger, holder, asked, _) returned _ {
    asked == tick and @contest(tick).are_rivals(challenger, holder)
  }

  if entrants.is_empty() { return none }
  spec lineup = ids_of(entrants)
  var holder = 0
  for challenger in 1..entrants.size {
    invariant 0 <= holder < challenger
    invariant every answers: Answers<T> {
      if were_given(answers) {
        entrants[holder].id == @contest(tick).best_of(lineup, challenger, answers)
      }
    }

    proof entrants_are_rivals(@contest(tick), lineup[challenger], lineup[holder])
    if ask(@payload_of(entrants[challenger]), @payload_of(entrants[holder]), tick, outranks) {
      holder = challenger
    }
  }

  holder
}

// A claim can't name the calls of a closure, so every question goes through here.
fn ask<T: Owned, E>(
  challenger: T,
  holder: T,
  tick: Tick,
  outranks: readonly fn(T, T, Tick) -> Bool fails E,
) -> Bool fails E {
  outranks(challenger, holder, tick)
}

fn Sweep.payload_of(self, contender: Contender<T>) -> read T {
  @queue.command(contender.id).payload
}
