// Judges a finished sweep, which is one round of `resolve`: which activities are broken, and how
// their heads are set back for the next round.

part of cmdqueue

// A head that would need more delay than this is withdrawn, however much slack it has.
pub const max_delay = 50

pub type Delay = Int where 0 <= it <= max_delay

// A head that was delayed or withdrawn, since a command that's essential to it had failed.
pub data SetBack<T: Owned> {
  id: Id<T>,
  payload: T,
  // How many ticks later it counts as tagged, in all. A withdrawal adds none.
  delay: Delay,
  is_withdrawn: Bool,
  // The earliest-inserted command that had failed at its last setback, and why, in that round.
  failed: Id<T>,
  reason: Reason<T>,
}

// The head of each broken activity, with its failed commands in the order of inserts.
type Broken<T: Owned> = Map<Id<T>, List<Id<T>>>

// Returns the essential commands, in the order in which they were inserted.
fn Queue.essentials(self) -> List<Id<T>> {
  var ids = List<Id<T>>()
  for position, command in @commands.values {
    if command.is_essential { ids.push(@commands.id_at(position)) }
  }

  ids.sort_by(id => @command(id).sequence)
  ids
}

fn Sweep.broken(self, essentials: [Id<T>]) -> Broken<T> {
  var broken = Map<Id<T>, List<Id<T>>>()
  if essentials.is_empty() { return broken }

  heads = @heads()
  for id in essentials {
    if not @ticks.has(id) and @queue.anchor_of(id) is some(anchor) and @ticks.has(anchor) {
      broken.get_or_insert(heads.get(anchor) else anchor, []).push(id)
    }
  }

  broken
}

// Returns the head of each essential command that's placed. An anchor has an earlier tick than its
// followers, so one pass in tick order does for chains of any length.
fn Sweep.heads(self) -> Map<Id<T>, Id<T>> {
  var heads = Map<Id<T>, Id<T>>()
  for _, id in @holders {
    if @queue.command(id).is_essential and @queue.anchor_of(id) is some(anchor) {
      heads[id] = heads.get(anchor) else anchor
    }
  }

  heads
}

// Returns the setbacks for the next round.
fn Sweep.next_setbacks<T: Owned + Copy>(self, broken: Broken<T>) -> Map<Id<T>, SetBack<T>> {
  var setbacks = copy @setbacks
  for head in @heads_to_set_back(broken) { setbacks[head] = @set_back(head, broken[head][0]) }
  setbacks
}

// Returns the heads of the activities that don't wait, or the latest head if they all would.
fn Sweep.heads_to_set_back(self, broken: Broken<T>) -> List<Id<T>> {
  nearest = @nearest_broken_heads(broken)
  heads = broken.keys()
  due = heads.filter(head => not @waits(head, broken[head], nearest))
  if not due.is_empty() { return due }
  [heads.max_by(head => @ticks[head]) else panic("some activity is broken")]
}

// For each placed command that is a broken activity's head or hangs off one, returns the nearest
// such head.
fn Sweep.nearest_broken_heads(self, broken: Broken<T>) -> Map<Id<T>, Id<T>> {
  var nearest = Map<Id<T>, Id<T>>()
  for _, id in @holders {
    if broken.has(id) {
      nearest[id] = id
    } else if @queue.anchor_of(id) is some(anchor) and nearest.get(anchor) is some(head) {
      nearest[id] = head
    }
  }

  nearest
}

// Returns true if another activity's setback may move this head, or free each tick that was lost.
fn Sweep.waits(self, head: Id<T>, failed: [Id<T>], nearest: Map<Id<T>, Id<T>>) -> Bool {
  if @queue.anchor_of(head) is some(anchor) and nearest.has(anchor) { return true }

  // No broken head is above this one, so a holder whose nearest is this one has no other.
  failed.all(
    id => @reason_for(id, @queue.command(id).tag) is :no_free_tick(_, holder)
      and nearest.get(holder) is some(other)
      and other != head
  )
}

// Delays a placed head by one more tick, or else withdraws it.
fn Sweep.set_back<T: Owned + Copy>(self, head: Id<T>, failed: Id<T>) -> SetBack<T> {
  command = @queue.command(head)
  delay = @setbacks.get(head)?.delay else 0
  is_withdrawn =
    delay == min(command.slack, max_delay) or @wanted(head, command.tag) == Int.max_value()
  SetBack {
    id: head,
    payload: command.payload,
    delay: if is_withdrawn { delay } else { delay + 1 },
    is_withdrawn,
    failed,
    reason: @reason_for(failed, @queue.command(failed).tag),
  }
}
