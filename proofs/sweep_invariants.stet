// What's true of a sweep between any two of its steps. None of this is compiled.

part of cmdqueue

spec fn Sweep.is_sound(self) -> Bool {
  @tick >= @queue.horizon
    and @maps_agree()
    and @placements_are_sound()
    and @contenders_are_sound()
    and @lists_only_followers()
}

// The tick that a command is tagged for, once its anchor has been placed.
spec fn wanted_tick<T: Owned>(queue: Queue<T>, ticks: Map<Id<T>, Tick>, id: Id<T>) -> Int? {
  match try queue.commands.get(id)?.tag {
    :at(tick) => tick
    :after(anchor, offset) => (try ticks.get(anchor)) + offset
  }
}

spec fn Sweep.maps_agree(self) -> Bool {
  order = @holders.entry_list()
  (every j in 0..order.size {
    every i in 0..j { order[i].key < order[j].key }
  })
    and (every tick, id in @holders { tick <= @tick and @ticks.get(id) == tick })
    and every id, tick in @ticks { @holders.get(tick) == id }
}

spec fn Sweep.placements_are_sound(self) -> Bool {
  every id, tick in @ticks {
    @queue.commands.get(id) is some(command)
      and wanted_tick(@queue, @ticks, id) is some(wanted)
      and @queue.horizon <= wanted <= tick <= wanted + command.slack
  }
}

// How many times a command is in `upcoming` and `waiting`.
spec fn Sweep.entries(self, id: Id<T>) -> Int {
  @upcoming.items().count(contender => contender.id == id)
    + @waiting.count(contender => contender.id == id)
}

spec fn Sweep.contenders_are_sound(self) -> Bool {
  (every id: Id<T> { @entries(id) <= 1 })
    and (every contender in @upcoming.items() { contender.is_sound(@queue, @ticks) })
    and every contender in @waiting {
      contender.is_sound(@queue, @ticks) and contender.wanted <= @tick
    }
}

spec fn Contender.is_sound(self, queue: Queue<T>, ticks: Map<Id<T>, Tick>) -> Bool {
  queue.commands.get(@id) is some(command)
    and not ticks.has(@id)
    and wanted_tick(queue, ticks, @id) is some(wanted)
    and queue.horizon <= wanted
    and wanted == @wanted
    and @last == min(wanted + command.slack, Int.max_value())
}

spec fn Sweep.lists_only_followers(self) -> Bool {
  every anchor, followers in @followers {
    (every follower in followers {
      @queue.commands.get(follower.0)?.tag is some(:after(id, offset))
        and id == anchor
        and offset == follower.1
    })
      and every j in 0..followers.size {
        every i in 0..j { followers[i].0 != followers[j].0 }
      }
  }
}

spec fn Sweep.is_at_contest(self) -> Bool {
  not @holders.has(@tick)
    and not @waiting.is_empty()
    and every contender in @waiting { @tick <= contender.last }
}
