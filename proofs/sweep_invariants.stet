// What's true of a sweep between any two of its steps. None of this is compiled.

part of cmdqueue

spec fn Sweep.is_sound(self) -> Bool {
  @tick >= @queue.horizon
    and @delays_fit()
    and @maps_agree()
    and @placements_are_sound()
    and @contenders_are_sound()
    and @lists_only_followers()
}

spec fn Sweep.delays_fit(self) -> Bool {
  every id, setback in @setbacks {
    @queue.commands.get(id) is some(command) and setback.delay <= command.slack
  }
}

spec fn Sweep.delay(self, id: Id<T>) -> Int? { delay_of(SpecMap.of(@setbacks), id) }

// The tick that a command is tagged for, before any delay, once its anchor has been placed.
spec fn tagged_tick<T: Owned>(queue: Queue<T>, ticks: Map<Id<T>, Tick>, id: Id<T>) -> Int? {
  match try queue.commands.get(id)?.tag {
    :at(tick) => tick
    :after(anchor, offset) => (try ticks.get(anchor)) + offset
  }
}

spec fn Sweep.maps_agree(self) -> Bool {
  order = @holders.entry_list()
  (every j in 0..order.size {
    every i in 0..j { order[i].key < order[j].key }
  })
    and (every tick, id in @holders { tick <= @tick and @ticks.get(id) == tick })
    and every id, tick in @ticks { @holders.get(tick) == id }
}

spec fn Sweep.placements_are_sound(self) -> Bool {
  every id, tick in @ticks {
    @queue.commands.get(id) is some(command)
      and next_link(@queue.commands, id) != id
      and tagged_tick(@queue, @ticks, id) is some(tagged)
      and @delay(id) is some(delay)
      and @queue.horizon <= tagged + delay <= tick <= tagged + command.slack
      and is_taken(@holders, tagged + delay, tick - 1)
  }
}

// How many times a command is in `upcoming` and `waiting`.
spec fn Sweep.entries(self, id: Id<T>) -> Int {
  @upcoming.items().count(contender => contender.id == id)
    + @waiting.count(contender => contender.id == id)
}

spec fn Sweep.contenders_are_sound(self) -> Bool {
  (every id: Id<T> { @entries(id) <= 1 })
    and (every contender in @upcoming.items() { contender.is_sound(@queue, @setbacks, @ticks) })
    and every contender in @waiting {
      contender.is_sound(@queue, @setbacks, @ticks) and contender.wanted <= @tick
    }
}

spec fn Contender.is_sound(
  self,
  queue: Queue<T>,
  setbacks: Map<Id<T>, SetBack<T>>,
  ticks: Map<Id<T>, Tick>,
) -> Bool {
  queue.commands.get(@id) is some(command)
    and not ticks.has(@id)
    and tagged_tick(queue, ticks, @id) is some(tagged)
    and delay_of(SpecMap.of(setbacks), @id) is some(delay)
    and @wanted == tagged + delay
    and queue.horizon <= @wanted <= @last
    and @last == min(tagged + command.slack, Int.max_value())
}

spec fn Sweep.lists_only_followers(self) -> Bool {
  every anchor, followers in @followers {
    (every follower in followers {
      @queue.commands.get(follower.0)?.tag is some(:after(id, offset))
        and id == anchor
        and offset == follower.1
    })
      and every j in 0..followers.size {
        every i in 0..j { followers[i].0 != followers[j].0 }
      }
  }
}

spec fn Sweep.is_at_contest(self) -> Bool {
  not @holders.has(@tick) and not @waiting.is_empty() and @entrants_have_slack()
}

// Nobody whose slack has run out is left to compete for a free tick.
spec fn Sweep.entrants_have_slack(self) -> Bool {
  every contender in @waiting {
    if contender.wanted == @tick or @is_tick_free() { @tick <= contender.last }
  }
}

spec fn is_taken<T: Owned>(holders: Map<Tick, Id<T>>, first: Int, last: Int) -> Bool {
  every tick: Tick {
    if first <= tick <= last { holders.has(tick) }
  }
}

// No command has been forgotten, and none has let a tick go by that it could have had.
spec fn Sweep.misses_nothing(self) -> Bool {
  @skips_only_taken_ticks() and every id: Id<T> { @accounts_for(id) and @lists_as_follower(id) }
}

spec fn Sweep.skips_only_taken_ticks(self) -> Bool {
  is_heap(@upcoming.items(), is_ahead)
    and (every contender in @upcoming.items() { is_taken(@holders, contender.wanted, @tick - 1) })
    and every contender in @waiting { is_taken(@holders, contender.wanted, @tick - 1) }
}

spec fn Sweep.accounts_for(self, id: Id<T>) -> Bool { @entries(id) > 0 or @is_settled(id) }

// True if the command has a tick, or wants none so far, or has no free one left.
spec fn Sweep.is_settled(self, id: Id<T>) -> Bool {
  command = @queue.commands.get(id) else return true
  tagged = tagged_tick(@queue, @ticks, id) else return true
  delay = @delay(id) else return true
  @ticks.has(id) or is_taken(@holders, tagged + delay, tagged + command.slack)
}

spec fn Sweep.lists_as_follower(self, id: Id<T>) -> Bool {
  some(:after(anchor, _)) = @queue.commands.get(id)?.tag else return true
  @followers.get(anchor) is some(followers) and any follower in followers { follower.0 == id }
}

spec fn Sweep.is_finished(self) -> Bool {
  every id: Id<T> { @is_settled(id) }
}
