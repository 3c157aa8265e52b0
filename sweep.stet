// Gives out ticks from the earliest to the latest, skipping those that nobody can use. A tick is
// never taken back, so the sweep ends however inconsistent the priority answers are.
//
// An offset is never negative. So a relative command can stay out of the sweep until its anchor has
// its final tick, and nothing that's been placed ever has to follow an anchor that shifts.

part of cmdqueue

// A command that has no tick yet, and could take any from `wanted` to `last`.
type Contender<T: Owned> { id: Id<T>, sequence: Int, wanted: Tick, last: Tick }

// The order that settles a tie in rank.
fn is_ahead<T: Owned>(a: Contender<T>, b: Contender<T>) -> Bool {
  a.wanted < b.wanted or (a.wanted == b.wanted and a.sequence < b.sequence)
}

type Sweep<T: Owned> {
  queue: read Queue<T>,
  // The heads that earlier rounds have delayed or withdrawn.
  setbacks: Map<Id<T>, SetBack<T>>,
  // Each earlier tick has been given out, or left empty for good.
  tick: Tick,
  // Those that the sweep hasn't reached.
  upcoming: Heap<Contender<T>> = Heap(),
  // Those that it has reached, in the order of `is_ahead`. One whose slack has run out stays until
  // the next free tick, so that a tick which isn't free costs nothing for those who can't have it.
  waiting: List<Contender<T>> = [],
  // The relative commands that hang directly off each anchor, with their offsets.
  followers: Map<Id<T>, List<(Id<T>, Ticks)>> = Map(),
  // Who has each tick, in tick order, and the same the other way round.
  holders: Map<Tick, Id<T>> = Map(),
  ticks: Map<Id<T>, Tick> = Map(),
}

// Gives out every tick, which is one round of `resolve`.
fn Sweep.run<T: Owned, E>(
  queue: Queue<T>,
  take setbacks: Map<Id<T>, SetBack<T>>,
  outranks: readonly fn(T, T, Tick) -> Bool fails E,
) -> Sweep<T> fails E {
  proved require queue.allows(SpecMap.of(setbacks))
  claim if succeeds {
    identical(result.queue, queue) and identical(result.setbacks, old setbacks)
  }

  claim if succeeds { result.is_sound() and result.is_finished() }
  claim if succeeds { asked_only_about_rivals(result.round(), result.tick) }
  claim if succeeds {
    every answers: Answers<T> {
      if were_given(answers) { result.round().is_decided_by(answers) }
    }
  }

  var sweep = Sweep.start(queue, setbacks)
  while sweep.find_next_contest() {
    // The claims about slots and reasons follow from this, whichever command wins each contest.
    invariant sweep.is_sound() and sweep.misses_nothing() and sweep.keeps_tie_order()
    invariant asked_only_about_rivals(sweep.round(), sweep.tick)

    // A contest only depends on earlier ticks, so a win stands whatever is awarded after it.
    invariant every answers: Answers<T> {
      if were_given(answers) { sweep.round().is_decided_by(answers) }
    }

    decreases Int.max_value() - sweep.tick + Int(not sweep.holders.has(sweep.tick))

    spec before = sweep.round()
    proof waiting_has_the_bids(sweep)
    winner = sweep.winner(outranks)
    spec id = sweep.waiting[winner].id
    sweep.award(winner)
    proof award_adds_a_win(before, sweep.round(), id, sweep.tick)
    proof rivals_stay_rivals(before, sweep.round(), sweep.tick)
  }

  sweep
}

fn Sweep.start(queue: Queue<T>, take setbacks: Map<Id<T>, SetBack<T>>) -> Sweep<T> {
  proved require queue.allows(SpecMap.of(setbacks))
  claim identical(result.queue, queue) and identical(result.setbacks, old setbacks)
  claim result.is_sound() and result.misses_nothing()
  claim result.keeps_tie_order() and result.ticks.is_empty()

  var sweep = Sweep<T> { queue, setbacks, tick: queue.horizon }
  ids = queue.commands.ids()
  for done, id in ids {
    invariant sweep.contenders_are_sound() and sweep.lists_only_followers()
    invariant every other in ids[..done] {
      sweep.accounts_for(other) and sweep.lists_as_follower(other)
    }

    invariant every other: Id<T> {
      if not ids[..done].has(other) { sweep.entries(other) == 0 }
    }

    invariant every _, followers in sweep.followers {
      every follower in followers { ids[..done].has(follower.0) }
    }

    command = queue.command(id)
    match command.tag {
      :at(tagged) =>
        sweep.upcoming.push(sweep.contender(id, command, tagged) else continue, is_ahead)
      :after(anchor, offset) => sweep.followers.get_or_insert(anchor, []).push((id, offset))
    }
  }

  sweep
}

// Returns how a command that's tagged for this tick competes, or none if it's withdrawn or its
// delay takes it past the clock's last tick.
fn Sweep.contender(self, id: Id<T>, command: Command<T>, tagged: Tick) -> Contender<T>? {
  wanted = try @delayed(id, tagged)

  // A delay uses up slack, so it leaves the last tick where it was. Slack that reaches past the
  // clock's last tick is as good as slack that ends there.
  Contender { id, sequence: command.sequence, wanted, last: tagged.saturating_add(command.slack) }
}

// The delay isn't added to an offset, since the sum might not fit where the tick does.
fn Sweep.delayed(self, id: Id<T>, tagged: Tick) -> Tick? {
  setback = @setbacks.get(id) else return tagged
  if setback.is_withdrawn { none } else { tagged.checked_add(setback.delay) }
}

// Returns the tick that a command counts as tagged for in this round, if it has one so far.
fn Sweep.wanted(self, id: Id<T>, tag: Tag<T>) -> Tick? {
  tagged = match tag {
    :at(tick) => tick
    :after(anchor, offset) => try (try @ticks.get(anchor)).checked_add(offset)
  }

  @delayed(id, tagged)
}

// Moves on to the first empty tick that some command can take. Returns false if there's none.
fn Sweep.find_next_contest(edit self) -> Bool {
  proved require @is_sound() and @misses_nothing() and @keeps_tie_order()
  claim @is_sound()

  // This stands alone so that an importer's build can use it to remove a guard.
  claim if result { not @waiting.is_empty() }
  claim if result { @misses_nothing() and @is_at_contest() } else { @is_finished() }

  claim if result { @has_called_up_all() and @keeps_tie_order() }
  claim @tick >= old @tick
  claim if result { @tick >= old @tick + Int((old @holders).has(old @tick)) }

  if @holders.has(@tick) { @tick = @tick.checked_add(1) else return false }
  loop {
    invariant @is_sound() and @misses_nothing() and not @holders.has(@tick)
    invariant @keeps_tie_order()
    decreases Int.max_value() - @tick

    @call_up()
    if @is_tick_free() { @waiting.retain(contender => contender.last >= @tick) }
    if not @waiting.is_empty() { return true }
    @tick = @upcoming.peek()?.wanted else return false
  }
}

// Moves those that are tagged for this tick, or an earlier one, from `upcoming` to `waiting`.
fn Sweep.call_up(edit self) {
  proved require @is_sound() and @misses_nothing() and @keeps_tie_order()
  claim @is_sound() and @misses_nothing() and @keeps_tie_order() and @has_called_up_all()

  // A follower at an offset of 0 arrives a tick late, and may belong ahead of others that lost that
  // tick. They go back to be sorted with it, which happens to each at most once.
  while @upcoming.peek() is some(next) and @waiting.last() is some(last) and is_ahead(next, last) {
    invariant @is_sound() and @misses_nothing()
    invariant @keeps_tie_order()

    @upcoming.push(last, is_ahead)
    _ = @waiting.pop()
  }

  while @upcoming.peek() is some(next) and next.wanted <= @tick {
    invariant @is_sound() and @misses_nothing()
    invariant @keeps_tie_order()
    invariant every ahead in @waiting {
      every behind in @upcoming.items() { not is_ahead(behind, ahead) }
    }

    @waiting.push(next)
    @upcoming.pop(is_ahead)
  }
}

// Returns true if nobody is tagged for this tick. Any who are would be at the end of `waiting`.
fn Sweep.is_tick_free(self) -> Bool { @waiting.last()?.wanted != @tick }

// Returns the position in `waiting` of the command that gets this tick.
fn Sweep.winner<T: Owned, E>(self, outranks: readonly fn(T, T, Tick) -> Bool fails E) -> Size
    fails E {
  require not @waiting.is_empty()
  proved require @lists_the_bids()
  claim if succeeds { result < @waiting.size }
  claim if succeeds { @tick <= @waiting[result].last }
  claim if succeeds {
    every answers: Answers<T> {
      if were_given(answers) { @contest(@tick).is_won_by(@waiting[result].id, answers) }
    }
  }

  claim before ask<T>(challenger, holder, tick, _) {
    tick == @tick and @contest(tick).are_rivals(challenger, holder)
  }

  claim every ask<T>(challenger, holder, tick, _) returned _ {
    tick == @tick and @contest(tick).are_rivals(challenger, holder)
  }

  // Those that lost an earlier tick come first, and only compete if this one is free.
  first = if @is_tick_free() { 0 } else { @waiting.partition_point(other => other.wanted < @tick) }
  proof entrants_are_at_the_end(self, first)
  spec lineup = @waiting[first..].map(contender => contender.id)
  proof the_end_is_the_lineup(self, first, lineup)
  var holder = first
  for challenger in first + 1..@waiting.size {
    invariant first <= holder < challenger
    invariant every answers: Answers<T> {
      if were_given(answers) {
        @waiting[holder].id == @contest(@tick).best_of(lineup, challenger - first, answers)
      }
    }

    proof entrants_are_rivals(@contest(@tick), @waiting[challenger].id, @waiting[holder].id)
    if ask(@payload_at(challenger), @payload_at(holder), @tick, outranks) { holder = challenger }
  }

  holder
}

// A claim can't name the calls of a closure, so every question goes through here.
fn ask<T: Owned, E>(
  challenger: T,
  holder: T,
  tick: Tick,
  outranks: readonly fn(T, T, Tick) -> Bool fails E,
) -> Bool fails E {
  outranks(challenger, holder, tick)
}

fn Sweep.payload_at(self, position: Size) -> read T {
  require position < @waiting.size

  @queue.command(@waiting[position].id).payload
}

// Gives this tick to the command at `position` in `waiting`, and brings in its followers.
fn Sweep.award(edit self, position: Size) {
  proved require @is_sound() and @misses_nothing() and @is_at_contest()
  require position < @waiting.size
  proved require @tick <= @waiting[position].last
  claim @is_sound() and @misses_nothing()
  claim @tick == old @tick and @holders.has(@tick)
  claim every other: Id<T> {
    @ticks.get(other)
      == if other == (old @waiting)[position].id { some(@tick) } else { (old @ticks).get(other) }
  }

  claim if (old self).keeps_tie_order() { @keeps_tie_order() }

  id = @waiting.remove(position).id
  @holders[@tick] = id
  @ticks[id] = @tick
  followers = @followers.get(id) else return
  for done, (follower, offset) in followers {
    invariant @is_sound() and @skips_only_taken_ticks()
    invariant if (old self).keeps_tie_order() { @keeps_tie_order() }
    invariant every other: Id<T> {
      @accounts_for(other) or any later in followers[done..] { later.0 == other }
    }

    invariant every later in followers[done..] {
      @entries(later.0) == 0 and not @ticks.has(later.0)
    }

    tagged = @tick.checked_add(offset) else continue
    @upcoming.push(@contender(follower, @queue.command(follower), tagged) else continue, is_ahead)
  }
}
