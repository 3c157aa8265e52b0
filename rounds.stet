// What a round is, and how one leads to the next. The claims of `resolve` about activities are
// written in these terms, which follow README.md and not activities.stet. None of this is compiled.

part of cmdqueue

// Where commands are placed, given the setbacks so far.
pub spec data Round<T: Owned> {
  queue: Queue<T>,
  setbacks: SpecMap<Id<T>, SetBack<T>>,
  ticks: SpecMap<Id<T>, Tick>,
}

pub spec fn Timeline.round(self, queue: Queue<T>) -> Round<T> {
  Round { queue, setbacks: setbacks_of(@set_back), ticks: ticks_of(@placed) }
}

pub spec fn setbacks_of<T: Owned>(list: [SetBack<T>]) -> SpecMap<Id<T>, SetBack<T>> {
  claim every each in list { result.has(each.id) }
  claim every id, setback in result {
    any each in list { each.id == id and identical(each, setback) }
  }

  last = list.last() else return SpecMap<Id<T>, SetBack<T>>()
  setbacks_of(list[..list.size - 1]).with_entry(last.id, last)
}

// How much later a command counts as tagged, or none if it's withdrawn.
pub spec fn delay_of<T: Owned>(setbacks: SpecMap<Id<T>, SetBack<T>>, id: Id<T>) -> Int? {
  setback = setbacks.get(id) else return 0
  if setback.is_withdrawn { none } else { setback.delay }
}

// True if only heads are set back, each within its slack, and on account of an essential command.
pub spec fn Queue.allows(self, setbacks: SpecMap<Id<T>, SetBack<T>>) -> Bool {
  every id, setback in setbacks {
    setback.id == id
      and @get(id) is some(head)
      and identical(setback.payload, head.payload)
      and not head.is_essential
      and setback.delay <= head.slack
      and @is_essential(setback.failed)
  }
}

pub spec fn Queue.is_essential(self, id: Id<T>) -> Bool { @get(id)?.is_essential == true }

pub spec fn Round.contest(self, tick: Tick) -> Contest<T> {
  Contest { queue: @queue, setbacks: @setbacks, ticks: @ticks, tick }
}

// What's true of a round whatever the lookup answers: each placed command has a tick of its own
// that it could take, and no tick is wasted.
pub spec fn Round.is_possible(self) -> Bool {
  opaque
  (every id, tick in @ticks { @contest(tick).bid(id) is not none })
    and (every a, first in @ticks {
      every b, second in @ticks { a == b or first != second }
    })
    and @wastes_no_tick()
}

// A command's tick. One that has none counts as later than any.
pub spec fn Round.time(self, id: Id<T>) -> Int {
  if @ticks.get(id) is some(tick) { tick } else { Int.max_value() + 1 }
}

// A command's anchor, if that's placed. It always comes first, and saying so here shows that a walk
// up a chain ends.
pub spec fn Round.placed_anchor(self, id: Id<T>) -> Id<T>? {
  some(:after(anchor, _)) = @queue.get(id)?.tag else return none
  if @time(anchor) < @time(id) { anchor } else { none }
}

// The tick that a command counts as tagged for, with its delay.
pub spec fn Round.wanted(self, id: Id<T>) -> Int? {
  tagged = match try @queue.get(id)?.tag {
    :at(tick) => tick
    :after(anchor, offset) => (try @ticks.get(anchor)) + offset
  }

  tagged + (try delay_of(@setbacks, id))
}

pub spec fn Round.head_of(self, id: Id<T>) -> Id<T> {
  decreases @time(id) - Int.min_value()
  claim @time(result) <= @time(id)
  claim not @queue.is_essential(result) or @placed_anchor(result) is none

  if @queue.is_essential(id) and @placed_anchor(id) is some(anchor) { @head_of(anchor) } else { id }
}

// An essential command has failed if it's bumped though its anchor is placed.
pub spec fn Round.has_failed(self, id: Id<T>) -> Bool {
  @queue.is_essential(id) and not @ticks.has(id) and @placed_anchor(id) is not none
}

pub spec fn Round.breaks(self, id: Id<T>, head: Id<T>) -> Bool {
  @has_failed(id) and @head_of(id) == head
}

pub spec fn Round.is_broken(self, head: Id<T>) -> Bool {
  any id: Id<T> { @breaks(id, head) }
}

// True if the command heads a broken activity other than the one being judged, or hangs off one
// that does.
pub spec fn Round.is_unsettled(self, id: Id<T>, judged: Id<T>) -> Bool {
  decreases @time(id) - Int.min_value()

  (id != judged and @is_broken(id))
    or (@placed_anchor(id) is some(anchor) and @is_unsettled(anchor, judged))
}

pub spec fn Round.lost_to_unsettled(self, id: Id<T>, judged: Id<T>) -> Bool {
  any holder, tick in @ticks { @wanted(id) == tick and @is_unsettled(holder, judged) }
}

pub spec fn Round.waits(self, head: Id<T>) -> Bool {
  opaque
  @is_unsettled(head, head) or every id: Id<T> {
    if @breaks(id, head) { @lost_to_unsettled(id, head) }
  }
}

// Each broken activity that doesn't wait is set back. If all would wait, the latest one is.
pub spec fn Round.sets_back(self, head: Id<T>) -> Bool {
  opaque
  @is_broken(head)
    and (not @waits(head) or every other: Id<T> {
      if @is_broken(other) { @waits(other) and @time(other) <= @time(head) }
    })
}

pub spec fn times_set_back<T: Owned>(rounds: [Round<T>], head: Id<T>) -> Int {
  rounds.count(round => round.sets_back(head))
}

// True if this is what one more setback makes of the head's entry in the report, when it has
// already been delayed so many times. A delay takes its tag just past the tick where it was placed.
pub spec fn Round.makes(self, head: Id<T>, times: Int, setback: SetBack<T>) -> Bool {
  opaque
  command = @queue.get(head) else return false
  placed = @ticks.get(head) else return false
  delay = delay_of(@setbacks, head) else return false
  wanted = @wanted(head) else return false
  tagged = wanted - delay
  setback.id == head
    and identical(setback.payload, command.payload)
    and setback.is_withdrawn
      == (placed + 1 > tagged + command.slack or placed + 1 > Int.max_value() or times >= 50)
    and (if setback.is_withdrawn {
      setback.delay == delay
    } else {
      tagged + setback.delay == placed + 1
    })
    and @is_first_to_break(setback.failed, head)
    and @failed_for(setback.failed, setback.reason)
}

pub spec fn Round.is_first_to_break(self, id: Id<T>, head: Id<T>) -> Bool {
  @breaks(id, head) and every other: Id<T> {
    if other != id and @breaks(other, head) { @queue.is_older(id, other) }
  }
}

pub spec fn Round.failed_for(self, id: Id<T>, reason: Reason<T>) -> Bool {
  wanted = @wanted(id) else return false
  match reason {
    :no_free_tick(tick, holder) => wanted == tick and @ticks.get(holder) == tick
    :past_end_of_clock => wanted > Int.max_value()
    :anchor_bumped(_) | :anchor_deleted | :withdrawn => false
  }
}

// True if some activity is broken, and these are the setbacks for the next round.
pub spec fn Round.leads_to(self, earlier: [Round<T>], next: SpecMap<Id<T>, SetBack<T>>) -> Bool {
  opaque
  (any head: Id<T> { @sets_back(head) }) and every id: Id<T> {
    if @sets_back(id) {
      next.get(id) is some(setback) and @makes(id, times_set_back(earlier, id), setback)
    } else {
      identical(next.get(id), @setbacks.get(id))
    }
  }
}

// An `any` over this covers lists of any length, which one over a List doesn't.
pub spec data Rounds<T: Owned> { list: List<Round<T>> }

// True if these rounds lead, one after another, from no setbacks to these ones.
pub spec fn Queue.goes_through(
  self,
  rounds: [Round<T>],
  setbacks: SpecMap<Id<T>, SetBack<T>>,
) -> Bool {
  opaque
  (every round in rounds { identical(round.queue, self) and round.is_possible() })
    and (every id: Id<T> { not setbacks_after(rounds, 0, setbacks).has(id) })
    and every i, round in rounds {
      round.leads_to(rounds[..i], setbacks_after(rounds, i + 1, setbacks))
    }
}

// The setbacks once `count` of the rounds are over.
pub spec fn setbacks_after<T: Owned>(
  rounds: [Round<T>],
  count: Int,
  last: SpecMap<Id<T>, SetBack<T>>,
) -> SpecMap<Id<T>, SetBack<T>> {
  if 0 <= count < rounds.size { rounds[count].setbacks } else { last }
}

// True if the lookup's answers decided each tick of these rounds.
pub spec fn follow_the_lookup<T: Owned>(rounds: [Round<T>]) -> Bool {
  every answers: Answers<T> {
    if were_given(answers) {
      every round in rounds { round.is_decided_by(answers) }
    }
  }
}

// True if each question was about two commands that could both take the tick, in one of the rounds.
pub spec fn account_for_the_questions<T: Owned>(rounds: [Round<T>]) -> Bool {
  every ask<T>(challenger, holder, tick, _) returned _ {
    any round in rounds { round.contest(tick).are_rivals(challenger, holder) }
  }
}
