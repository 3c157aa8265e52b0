// Judges a round that the sweep has finished: which activities are broken, and how their heads are
// set back for the next round.

part of cmdqueue

// A head that has been delayed this many times is withdrawn, however much slack it has.
pub const max_delays = 50

// A head that was delayed or withdrawn, since a command that's essential to it had failed.
pub data SetBack<T: Owned> {
  id: Id<T>,
  payload: T,
  // How many ticks later it counts as tagged, in all. A withdrawal adds none.
  delay: Ticks,
  is_withdrawn: Bool,
  // The earliest-inserted command that had failed at its last setback, and why, in that round.
  failed: Id<T>,
  reason: Reason<T>,
}

// The head of each broken activity, with its failed commands in the order of inserts.
type Broken<T: Owned> = Map<Id<T>, List<Id<T>>>

// Returns the commands that failed in this round, in the order of inserts.
fn Sweep.failures(self) -> List<Id<T>> {
  proved require @queue.are_essential(@suspects)
  proved require every id: Id<T> { not @round().has_failed(id) or @suspects.has(id) }
  claim never panics
  claim @round().lists_failures(result)

  var failed = @suspects.filter(id => @has_failed(id))
  @queue.sort_and_dedup(edit failed)
  failed
}

// Returns the placed commands that a round's verdict turns on: the anchor of each failed command,
// the holder of the tick that it lost, and all that those hang off. Each comes after its anchor, so
// one pass over them does for chains of any length.
fn Sweep.involved(self, failed: [Id<T>]) -> List<Id<T>> {
  proved require @is_finished() and @round().lists_failures(failed)
  claim never panics
  claim @involves_enough(result)

  var found = Set<Id<T>>()
  for done, id in failed {
    invariant @has_whole_chains(found)
    invariant every each in failed[..done] {
      (if @queue.anchor_of(each) is some(anchor) { found.has(anchor) })
        and if @lost_to(each) is some(holder) { found.has(holder) }
    }

    if @queue.anchor_of(id) is some(anchor) { @add_chain(anchor, edit found) }
    if @lost_to(id) is some(holder) { @add_chain(holder, edit found) }
  }

  var involved = found.keys()
  involved.sort_by(id => @tick_of(id))
  proof anchors_are_listed_first(self, found, involved)
  involved
}

// Adds a placed command, its anchor, that one's anchor, and so on.
fn Sweep.add_chain(self, start: Id<T>, edit found: Set<Id<T>>) {
  proved require @anchors_come_first() and @ticks.has(start) and @has_whole_chains(found)
  claim @has_whole_chains(found) and found.has(start)
  claim every id in old found { found.has(id) }

  var link = start
  while found.add(link) {
    invariant @ticks.has(link) and (found.has(start) or link == start)
    invariant every id in found {
      @ticks.has(id)
        and if @queue.anchor_of(id) is some(anchor) { found.has(anchor) or anchor == link }
    }

    decreases @round().time(link) - Int.min_value()

    link = @queue.anchor_of(link) else return
  }
}

// Returns who has the tick that a command counts as tagged for.
fn Sweep.lost_to(self, id: Id<T>) -> Id<T>? {
  proved require @queue.commands.has(id)

  @holders.get(try @wanted(id))
}

fn Sweep.tick_of(self, id: Id<T>) -> Tick { @ticks.get(id) else panic("the command is placed") }

// An essential command has failed, and so broken its activity, if its anchor is placed and it
// isn't.
fn Sweep.has_failed(self, essential: Id<T>) -> Bool {
  not @ticks.has(essential) and @queue.anchor_of(essential) is some(anchor) and @ticks.has(anchor)
}

fn Sweep.broken(self, failed: [Id<T>], involved: [Id<T>]) -> Broken<T> {
  proved require @is_finished() and @round().lists_failures(failed) and @involves_enough(involved)
  claim never panics
  claim @round().is_summed_up_by(result)
  claim every head, _ in result { involved.has(head) }

  var broken = Map<Id<T>, List<Id<T>>>()
  heads = @heads(involved)
  for done, id in failed {
    invariant every head, ids in broken {
      not ids.is_empty()
        and involved.has(head)
        and @round().is_first_to_break(ids[0], head)
        and every each in ids { @round().breaks(each, head) }
    }

    invariant every each in failed[..done] {
      broken.get(@round().head_of(each)) is some(ids) and ids.has(each)
    }

    anchor = @queue.anchor_of(id) else panic("an essential command has an anchor")
    broken.get_or_insert(heads.get(anchor) else anchor, []).push(id)
  }

  broken
}

// Returns the head of each of these commands that's essential.
fn Sweep.heads(self, involved: [Id<T>]) -> Map<Id<T>, Id<T>> {
  proved require @anchors_come_first() and @lists_anchors_first(involved)
  claim every id in involved { (result.get(id) else id) == @round().head_of(id) }
  claim every _, head in result { involved.has(head) }

  var heads = Map<Id<T>, Id<T>>()
  for done, id in involved {
    invariant every each, head in heads { head == @round().head_of(each) and involved.has(head) }
    invariant every each in involved[..done] { heads.has(each) or @round().head_of(each) == each }

    if @queue.command(id).is_essential and @queue.anchor_of(id) is some(anchor) {
      heads[id] = heads.get(anchor) else anchor
    }
  }

  heads
}

// Sets back the heads that this round calls for, ready for the next.
fn Sweep.prepare_next_round<T: Owned + Copy>(
  edit self,
  take failed: List<Id<T>>,
  earlier: ProofOnly<Rounds<T>>,
) {
  proved require @is_finished() and @round().lists_failures(failed) and not failed.is_empty()
  proved require @comes_after(earlier.list)

  spec round = (old self).round()
  claim never panics
  claim @is_ready_after(round) and @comes_after(earlier.list + [round])
  claim @queue.setbacks_left(earlier.list + [round], SpecMap.of(@setbacks))
    < @queue.setbacks_left(earlier.list, round.setbacks)

  due = @due_setbacks(failed, earlier)
  proof due_setbacks_are_allowed(self, earlier.list, due)

  // A failure stands until some visit mends it, so the next round starts by suspecting just these.
  @suspects = failed
  proof failures_are_enough_suspects(old self, self)
  for done, setback in due {
    invariant @is_ready_after(round)
    invariant every each in due[..done] { identical(@setbacks.get(each.id), some(each)) }
    invariant every id: Id<T> {
      if not (any each in due[..done] { each.id == id }) {
        identical(@setbacks.get(id), (old @setbacks).get(id))
          and @times_delayed.get(id) == (old @times_delayed).get(id)
      }
    }

    invariant every each in due[..done] {
      each.is_withdrawn or @times_delayed.get(each.id) == times_set_back(earlier.list, each.id) + 1
    }

    if not setback.is_withdrawn {
      // Only the claims show that this sum fits, so it panics explicitly (see cmdqueue.stet).
      times = @times_delayed.get(setback.id) else 0
      @times_delayed[setback.id] = times.checked_add(1) else panic("a head's delays are limited")
    }

    @set_back(setback, proof_only(round))
  }

  prove round.leads_to(earlier.list, SpecMap.of(@setbacks))
  proof one_more_round(earlier.list, round, SpecMap.of(@setbacks))
  proof setbacks_run_out(earlier.list, round, SpecMap.of(@setbacks))
}

// Records a setback, and has the next round visit the tick that the head leaves and the one it
// wants.
fn Sweep.set_back<T: Owned + Copy>(edit self, setback: SetBack<T>, before: ProofOnly<Round<T>>) {
  proved require @is_ready_after(before) and @queue.allows_entry(setback)
  claim @is_ready_after(before)
  claim every id: Id<T> {
    identical(
      @setbacks.get(id),
      if id == setback.id { some(setback) } else { (old @setbacks).get(id) },
    )
  }

  spec was = self
  @note(setback.id)
  @setbacks[setback.id] = setback
  @note(setback.id)
  prove every id: Id<T> { id == setback.id or @round().tags_alike(was.round(), id) }
  prove @has_noted_changes_since(was)
  proof noted_changes_keep_it_ready(was, self, before)
}

// Returns the new entry in the report of each head that this round sets back.
fn Sweep.due_setbacks<T: Owned + Copy>(
  self,
  failed: [Id<T>],
  earlier: ProofOnly<Rounds<T>>,
) -> List<SetBack<T>> {
  proved require @is_finished() and @round().lists_failures(failed) and not failed.is_empty()
  proved require counts_the_delays(@times_delayed, earlier.list, SpecMap.of(@setbacks))
  claim never panics
  claim @round().calls_for(earlier.list, result)

  involved = @involved(failed)
  broken = @broken(failed, involved)
  heads = @due_heads(broken, involved)
  var due = List<SetBack<T>>()
  for done, head in heads {
    invariant due.size == done and every i, setback in due {
      setback.id == heads[i]
        and @round().makes(setback.id, times_set_back(earlier.list, setback.id), setback)
    }

    first = broken.get(head)?.first() else panic("a broken activity has a failed command")
    due.push(@next_setback(head, @times_delayed.get(head) else 0, first))
  }

  due
}

// Returns the heads of the activities that don't wait, or the latest head if they all would.
fn Sweep.due_heads(self, broken: Broken<T>, involved: [Id<T>]) -> List<Id<T>> {
  proved require @is_finished() and @round().is_summed_up_by(broken) and not broken.is_empty()
  proved require @involves_enough(involved) and every head, _ in broken { involved.has(head) }
  claim never panics
  claim not result.is_empty() and every head in result { broken.has(head) }
  claim every id: Id<T> { result.has(id) == @round().sets_back(id) }
  claim result.all_distinct(id => id)

  proof broken_heads_are_listed(@round(), broken)
  nearest = @nearest_broken_heads(broken, involved)
  var due = List<Id<T>>()
  for head, failed in broken {
    invariant every id: Id<T> {
      due.has(id) == (broken.has(id) and not _rest.has(id) and not @round().waits(id))
    }

    invariant due.all_distinct(id => id)

    if not @waits(head, failed, nearest) { due.push(head) }
  }

  prove if due.first() is some(head) { @round().is_broken(head) and not @round().waits(head) }
  prove every id: Id<T> {
    due.has(id) == (@round().is_broken(id) and not @round().waits(id))
  }

  if not due.is_empty() { return due }
  latest = broken.keys().max_by(head => @tick_of(head)) else panic("some activity is broken")
  prove every head: Id<T> {
    if @round().is_broken(head) {
      @round().waits(head) and @round().time(head) <= @round().time(latest)
    }
  }

  prove @round().sets_back(latest)
  [latest]
}

// For each of these commands that is a broken activity's head or hangs off one, returns the nearest
// such head.
fn Sweep.nearest_broken_heads(self, broken: Broken<T>, involved: [Id<T>]) -> Map<Id<T>, Id<T>> {
  proved require @anchors_come_first() and @lists_anchors_first(involved)
  proved require every head: Id<T> { broken.has(head) == @round().is_broken(head) }
  claim every id in involved { result.get(id) == @round().nearest_broken(id) }

  var nearest = Map<Id<T>, Id<T>>()
  for done, id in involved {
    invariant every each, head in nearest { @round().nearest_broken(each) == head }
    invariant every each in involved[..done] {
      nearest.has(each) or @round().nearest_broken(each) is none
    }

    if broken.has(id) {
      nearest[id] = id
    } else if @queue.anchor_of(id) is some(anchor) and nearest.get(anchor) is some(head) {
      nearest[id] = head
    }
  }

  nearest
}

// Returns true if another activity's setback may move this head, or free each tick that was lost.
fn Sweep.waits(self, head: Id<T>, failed: [Id<T>], nearest: Map<Id<T>, Id<T>>) -> Bool {
  proved require @is_finished() and @ticks.has(head)
  proved require every id: Id<T> { failed.has(id) == @round().breaks(id, head) }
  proved require if @queue.anchor_of(head) is some(anchor) {
    nearest.get(anchor) == @round().nearest_broken(anchor)
  }

  proved require every id in failed {
    if @lost_to(id) is some(holder) { nearest.get(holder) == @round().nearest_broken(holder) }
  }

  claim result == @round().waits(head)

  prove every id: Id<T> {
    @round().is_unsettled(id, head)
      == (@round().nearest_broken(id) is some(other)
        and (other != head or @round().is_unsettled(head, head)))
  } by {
    nearest_tells_unsettled(@round(), id, head)
  }

  if @queue.anchor_of(head) is some(anchor) and nearest.has(anchor) { return true }

  // No broken head is above this one, so a holder whose nearest is this one has no other.
  prove not @round().is_unsettled(head, head)
  for done, id in failed {
    invariant every each in failed[..done] { @round().lost_to_unsettled(each, head) }

    holder = @lost_to(id) else return false
    if (nearest.get(holder) else head) == head { return false }
  }

  true
}

// Returns a placed head's entry in the report after one more setback, which delays it to the tick
// after its own, or else withdraws it. It has already been delayed `times` times.
fn Sweep.next_setback<T: Owned + Copy>(self, head: Id<T>, times: Int, failed: Id<T>) -> SetBack<T> {
  proved require @is_finished() and @ticks.has(head) and @round().is_first_to_break(failed, head)
  claim @round().makes(head, times, result)

  command = @queue.command(head)
  placed = @tick_of(head)
  contender = @contender(head) else panic("a command that's placed has a tag")

  // Slack ends at the clock's last tick, so this also withdraws a head that's placed there.
  is_withdrawn = placed == contender.last or times >= max_delays
  delay = @setbacks.get(head)?.delay else 0

  // This is worked out for a withdrawn head too, where it may pass the largest Int, so it needs an
  // i128. Only the claims show that it fits otherwise, so it panics explicitly (see cmdqueue.stet).
  longer = Ticks.of(i128(placed) + 1 - contender.wanted + delay)
  SetBack {
    id: head,
    payload: command.payload,
    delay: if is_withdrawn { delay } else { longer else panic("a delay is within the slack") },
    is_withdrawn,
    failed,
    reason: @reason_for(failed, @queue.command(failed).tag),
  }
}
