// Judges a finished sweep, which is one round of `resolve`: which activities are broken, and how
// their heads are set back for the next round.

part of cmdqueue

// A head that has been delayed this many times is withdrawn, however much slack it has.
pub const max_delays = 50

// A head that was delayed or withdrawn, since a command that's essential to it had failed.
pub data SetBack<T: Owned> {
  id: Id<T>,
  payload: T,
  // How many ticks later it counts as tagged, in all. A withdrawal adds none.
  delay: Ticks,
  is_withdrawn: Bool,
  // The earliest-inserted command that had failed at its last setback, and why, in that round.
  failed: Id<T>,
  reason: Reason<T>,
}

// The head of each broken activity, with its failed commands in the order of inserts.
type Broken<T: Owned> = Map<Id<T>, List<Id<T>>>

// Returns the essential commands, in the order in which they were inserted.
fn Queue.essentials(self) -> List<Id<T>> {
  claim @lists_essentials(result)

  var ids = List<Id<T>>()
  for position, command in @commands.values {
    invariant every id: Id<T> {
      ids.has(id) == (@is_essential(id) and @commands.position_of(id) < position)
    }

    invariant ids.all_distinct(id => id)

    if command.is_essential { ids.push(@commands.id_at(position)) }
  }

  ids.sort_by(id => @command(id).sequence)
  ids
}

// An essential command has failed, and so broken its activity, if its anchor is placed and it
// isn't.
fn Sweep.broken(self, essentials: [Id<T>]) -> Broken<T> {
  proved require @can_be_judged() and @queue.lists_essentials(essentials)
  claim @round().is_summed_up_by(result)

  var broken = Map<Id<T>, List<Id<T>>>()
  if essentials.is_empty() { return broken }

  heads = @heads()
  for done, id in essentials {
    invariant every head, failed in broken {
      not failed.is_empty()
        and @round().is_first_to_break(failed[0], head)
        and every each in failed { @round().breaks(each, head) }
    }

    invariant every each in essentials[..done] {
      if @round().has_failed(each) {
        broken.get(@round().head_of(each)) is some(failed) and failed.has(each)
      }
    }

    if not @ticks.has(id) and @queue.anchor_of(id) is some(anchor) and @ticks.has(anchor) {
      broken.get_or_insert(heads.get(anchor) else anchor, []).push(id)
    }
  }

  broken
}

// Returns the head of each essential command that's placed. An anchor has an earlier tick than its
// followers, so one pass in tick order does for chains of any length.
fn Sweep.heads(self) -> Map<Id<T>, Id<T>> {
  proved require @maps_agree() and @anchors_come_first()
  proved require every id, _ in @ticks { @queue.commands.has(id) }
  claim every id, _ in @ticks { (result.get(id) else id) == @round().head_of(id) }

  var heads = Map<Id<T>, Id<T>>()
  for _, id in @holders {
    invariant every done, tick in @ticks {
      (heads.get(done) else done) == if _rest.has(tick) { done } else { @round().head_of(done) }
    }

    if @queue.command(id).is_essential and @queue.anchor_of(id) is some(anchor) {
      heads[id] = heads.get(anchor) else anchor
    }
  }

  heads
}

// Returns the setbacks for the next round, and counts the delays among them.
fn Sweep.next_setbacks<T: Owned + Copy>(
  self,
  broken: Broken<T>,
  edit delays: Map<Id<T>, Int>,
  earlier: ProofOnly<Rounds<T>>,
) -> Map<Id<T>, SetBack<T>> {
  proved require @can_be_judged() and @round().is_summed_up_by(broken) and not broken.is_empty()
  proved require counts_the_delays(delays, earlier.list, SpecMap.of(@setbacks))
  claim @round().leads_to(earlier.list, SpecMap.of(result))
  claim counts_the_delays(delays, earlier.list + [@round()], SpecMap.of(result))

  var setbacks = copy @setbacks
  heads = @heads_to_set_back(broken)
  for done, head in heads {
    invariant every id: Id<T> {
      if heads[..done].has(id) {
        setbacks.get(id) is some(setback)
          and @round().makes(id, times_set_back(earlier.list, id), setback)
      } else {
        identical(setbacks.get(id), @setbacks.get(id))
      }
    }

    invariant every id: Id<T> {
      setbacks.get(id)?.is_withdrawn == true
        or (delays.get(id) else 0) == times_set_back(earlier.list, id) + Int(heads[..done].has(id))
    }

    failed = broken.get(head)?.first() else panic("a broken activity has a failed command")
    times = delays.get(head) else 0
    prove not heads[..done].has(head) and @ticks.has(head)
    prove times == times_set_back(earlier.list, head)
    setback = @set_back(head, times, failed)
    if not setback.is_withdrawn { delays[head] = times + 1 }
    setbacks[head] = setback
  }

  setbacks
}

// Returns the heads of the activities that don't wait, or the latest head if they all would.
fn Sweep.heads_to_set_back(self, broken: Broken<T>) -> List<Id<T>> {
  proved require @can_be_judged() and @round().is_summed_up_by(broken) and not broken.is_empty()
  claim not result.is_empty() and every head in result { broken.has(head) }
  claim every id: Id<T> { result.has(id) == @round().sets_back(id) }
  claim result.all_distinct(id => id)

  proof broken_heads_are_listed(@round(), broken)
  nearest = @nearest_broken_heads(broken)
  var due = List<Id<T>>()
  for head, failed in broken {
    invariant every id: Id<T> {
      due.has(id) == (broken.has(id) and not _rest.has(id) and not @round().waits(id))
    }

    invariant due.all_distinct(id => id)

    if not @waits(head, failed, nearest) { due.push(head) }
  }

  prove if due.first() is some(head) { @round().is_broken(head) and not @round().waits(head) }
  prove every id: Id<T> {
    due.has(id) == (@round().is_broken(id) and not @round().waits(id))
  }

  if not due.is_empty() { return due }
  latest = broken.keys()
      .max_by(head => @ticks.get(head) else panic("a broken activity's head is placed"))
    else panic("some activity is broken")
  prove every head: Id<T> {
    if @round().is_broken(head) {
      @round().waits(head) and @round().time(head) <= @round().time(latest)
    }
  }

  prove @round().sets_back(latest)
  [latest]
}

// For each placed command that is a broken activity's head or hangs off one, returns the nearest
// such head.
fn Sweep.nearest_broken_heads(self, broken: Broken<T>) -> Map<Id<T>, Id<T>> {
  proved require @maps_agree() and @anchors_come_first()
  proved require every head: Id<T> { broken.has(head) == @round().is_broken(head) }
  claim every id, _ in @ticks { result.get(id) == @round().nearest_broken(id) }

  var nearest = Map<Id<T>, Id<T>>()
  for _, id in @holders {
    invariant every done, tick in @ticks {
      nearest.get(done) == if _rest.has(tick) { none } else { @round().nearest_broken(done) }
    }

    if broken.has(id) {
      nearest[id] = id
    } else if @queue.anchor_of(id) is some(anchor) and nearest.get(anchor) is some(head) {
      nearest[id] = head
    }
  }

  nearest
}

// Returns true if another activity's setback may move this head, or free each tick that was lost.
fn Sweep.waits(self, head: Id<T>, failed: [Id<T>], nearest: Map<Id<T>, Id<T>>) -> Bool {
  proved require @can_be_judged() and @ticks.has(head)
  proved require every id: Id<T> { failed.has(id) == @round().breaks(id, head) }
  proved require every id, _ in @ticks { nearest.get(id) == @round().nearest_broken(id) }
  claim result == @round().waits(head)

  prove every id: Id<T> {
    @round().is_unsettled(id, head)
      == (@round().nearest_broken(id) is some(other)
        and (other != head or @round().is_unsettled(head, head)))
  } by {
    nearest_tells_unsettled(@round(), id, head)
  }

  if @queue.anchor_of(head) is some(anchor) and nearest.has(anchor) { return true }

  // No broken head is above this one, so a holder whose nearest is this one has no other.
  prove not @round().is_unsettled(head, head)
  for done, id in failed {
    invariant every each in failed[..done] { @round().lost_to_unsettled(each, head) }

    :no_free_tick(_, holder) = @reason_for(id, @queue.command(id).tag) else return false
    if (nearest.get(holder) else head) == head { return false }
  }

  true
}

// Delays a placed head to the tick after its own, or else withdraws it. It has already been delayed
// so many times.
fn Sweep.set_back<T: Owned + Copy>(self, head: Id<T>, times: Int, failed: Id<T>) -> SetBack<T> {
  proved require @can_be_judged() and @ticks.has(head) and @round().is_first_to_break(failed, head)
  claim @round().makes(head, times, result)
  claim result.is_withdrawn or times < max_delays

  command = @queue.command(head)
  placed = @ticks.get(head) else panic("a broken activity's head is placed")
  wanted = @wanted(head, command.tag) else panic("a command that's placed has a tag")
  delay = @setbacks.get(head)?.delay else 0
  lateness = delay + (placed - wanted)
  is_withdrawn = lateness == command.slack or placed == Int.max_value() or times >= max_delays
  SetBack {
    id: head,
    payload: command.payload,
    delay: if is_withdrawn { delay } else { lateness + 1 },
    is_withdrawn,
    failed,
    reason: @reason_for(failed, @queue.command(failed).tag),
  }
}
