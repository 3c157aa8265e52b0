// Plans a spacecraft's command load. Commands are queued with absolute or relative time tags, and
// resolved into a timeline in which each has a tick of its own.

pub module

part resolve, activities, sweep, changes, contest, rounds
part proofs/chains, proofs/sweep_invariants, proofs/noted_changes, proofs/contenders
part proofs/sweep_contests, proofs/sweep_progress, proofs/sweep_results, proofs/judging

// An importer's release proves each guard again for its own payload type, and refuses one that it
// can't prove. It can't count on this package's longer claims, so a guard that would rest on those
// is written as an explicit panic, and proved.stet shows that it never happens. Only
// test/importer.sh notices if one is turned back into a guard.
must be proved
must only panic explicitly
must terminate

import idmap { IdMap }

// A reading of the onboard clock.
pub type Tick = Int

// A length of time, such as an offset or a slack.
pub type Ticks = Int where it >= 0

// Names a command for as long as it's queued, and never names another. Use an id only with the
// queue that gave it out, or with a later copy of that queue.
pub type Id<T: Owned> = idmap.Id<Command<T>>

// When a command wants to run: at an absolute tick, or at an offset after the tick that another
// command, its anchor, ends up with.
pub type Tag<T: Owned> = at(Tick) | after(Id<T>, Ticks)

// The payload is the caller's own type. The queue only hands it back.
pub type Command<T: Owned> {
  pub readonly payload: T,
  pub readonly tag: Tag<T>,
  // How much later than its tag the command may run, if it loses that tick.
  pub readonly slack: Ticks,
  // Whether its anchor may only run if this command does too.
  pub readonly is_essential: Bool,
  // How many commands were inserted before this one. It settles ties, since the order of an IdMap
  // changes with each removal.
  sequence: Int,
}

// Why an edit was refused. A refused edit changes nothing.
pub type Refusal =
  | before_horizon(Tick, Tick)
  | unknown_command
  | unknown_anchor
  | anchor_loop
  // The edit would leave an absolute command essential, and no other refusal applies.
  | absolute_essential
  // A queued command is tagged for the first of these ticks, so the horizon can't advance to the
  // second. No command is tagged earlier, so it can advance as far as the first.
  | strands_command(Tick, Tick)

Refusal is Shown {
  fn text(self) -> Text {
    match self {
      :before_horizon(tick, horizon) => "tick {tick} is before the upload horizon, tick {horizon}"
      :unknown_command => "the command isn't in the queue"
      :unknown_anchor => "the anchor isn't in the queue"
      :anchor_loop => "the command would hang off itself"
      :absolute_essential => "a command with an absolute tag can't be essential"
      :strands_command(tagged, tick) =>
        "a command is tagged for tick {tagged}, so the upload horizon can't advance to tick {tick}"
    }
  }
}

pub type Queue<T: Owned> {
  // The first tick at which a command may run.
  pub readonly horizon: Tick,
  commands: IdMap<Command<T>>,
  inserted: Int,
  // The id that each insert returned, even if that command has since been deleted.
  issued: ProofOnly<List<Id<T>>>,
}
  // No command is tagged earlier than the horizon.
  claim every id: Id<T> {
    if @commands.get(id)?.tag is some(:at(tick)) { tick >= @horizon }
  }
  // The horizon never goes back, and only an advance changes it.
  claim every pub method { @horizon >= old @horizon }
  claim every pub method except [advance_horizon] { @horizon == old @horizon }
  // No absolute command is essential.
  claim every id: Id<T> {
    if @commands.get(id) is some(command) { suits(command.tag, command.is_essential) }
  }
  // A command's sequence is its place in the order of inserts, so no two commands share one.
  claim @inserted == @issued.size
  claim every id: Id<T> {
    if @commands.get(id) is some(command) { @issued.get(command.sequence) == id }
  }
  // No anchor chain loops back on itself. A loop could only come of a deleted anchor's id being
  // given to a new command. IdMap says that it never does that, but has no claim to prove it from.
  claim if not @has_reused_an_id() { has_no_loop(@commands) }
  claim every id: Id<T> {
    if next_link(@commands, id) is some(anchor) { @issued.has(anchor) }
  }
  claim every pub method except [insert] { @issued == old @issued }

pub fn Queue.new(horizon: Tick) -> Queue<T> {
  claim result.horizon == horizon and every id: Id<T> { result.get(id) is none }
  claim result.issued.is_empty()

  Queue { horizon, commands: IdMap.new(), inserted: 0, issued: proof_only([]) }
}

// Returns the command, or none if it has been deleted.
pub fn Queue.get(self, id: Id<T>) -> read Command<T>? { @commands.get(id) }

// Returns the id of each command, in the order in which they were inserted.
pub fn Queue.ids(self) -> List<Id<T>> {
  claim every id: Id<T> { result.has(id) == (@get(id) is not none) }
  claim @is_oldest_first(result)

  var ids = @commands.ids()
  @sort_oldest_first(edit ids)
  ids
}

// Adds a command. Its tick may already be wanted by another, which `resolve` sorts out.
pub fn Queue.insert(
  edit self,
  take payload: T,
  tag: Tag<T>,
  slack: Ticks = 0,
  is_essential: Bool = false,
) -> Id<T> fails Refusal {
  claim if not (old self).accepts(tag) {
    fails refusal and is_refusal_of(tag, refusal, @horizon)
  } else if not suits(tag, is_essential) {
    fails :absolute_essential
  } else {
    succeeds
  }

  claim if succeeds {
    (old self).get(result) is none
      and @holds(result, old payload, tag, slack, is_essential)
      and @differs_only_in(result, old self)
  } else {
    identical(self, old self)
  }

  claim if succeeds {
    @issued == old @issued + [result]
      and every other: Id<T> { (old self).get(other) is none or @is_older(other, result) }
  }

  @check_tag(tag)
  check_mark(tag, is_essential)
  id = @commands.add(Command { payload, tag, slack, is_essential, sequence: @inserted })
  proof insert_makes_no_loop(old @commands, @commands, id)
  @inserted += 1
  @issued = proof_only(@issued + [id])
  id
}

// Gives a command a new tag. Everything that hangs off it follows.
pub fn Queue.move(edit self, id: Id<T>, tag: Tag<T>) fails Refusal {
  claim if succeeds {
    (old self).accepts(tag)
      and (old self).get(id) is some(was)
      and @holds(id, was.payload, tag, was.slack, was.is_essential)
      and @differs_only_in(id, old self)
  } else {
    identical(self, old self)
  }

  claim if (old self).get(id) is some(was) and (old self).accepts(tag) {
    if tag is :after(anchor, _) and (old self).hangs_off(anchor, id) {
      fails :anchor_loop
    } else if not suits(tag, was.is_essential) {
      fails :absolute_essential
    } else {
      succeeds
    }
  }

  claim if (old self).get(id) is none {
    fails :unknown_command
  } else if not (old self).accepts(tag) {
    fails refusal and is_refusal_of(tag, refusal, @horizon)
  }

  claim @keeps_order_of(old self)
  claim never panics except [Queue.panic_at_loop]

  if not @commands.has(id) { fail :unknown_command }
  @check_tag(tag)
  if tag is :after(anchor, _) and @chain_has(anchor, id) { fail :anchor_loop }
  check_mark(tag, @commands.at(id).is_essential)
  @commands.at(id).tag = tag
  proof edit_makes_no_loop(old @commands, @commands, id)
}

pub fn Queue.set_slack(edit self, id: Id<T>, slack: Ticks) fails Refusal {
  claim if (old self).get(id) is some(was) {
    succeeds
      and @holds(id, was.payload, was.tag, slack, was.is_essential)
      and @differs_only_in(id, old self)
  } else {
    fails :unknown_command and identical(self, old self)
  }

  claim @keeps_order_of(old self)

  edit command = @commands.get(id) else fail :unknown_command
  command.slack = slack
  proof edit_makes_no_loop(old @commands, @commands, id)
}

// Marks a relative command as one that its anchor can't run without, or takes the mark off.
pub fn Queue.set_essential(edit self, id: Id<T>, is_essential: Bool) fails Refusal {
  claim if (old self).get(id) is some(was) {
    if suits(was.tag, is_essential) {
      succeeds
        and @holds(id, was.payload, was.tag, was.slack, is_essential)
        and @differs_only_in(id, old self)
    } else {
      fails :absolute_essential and identical(self, old self)
    }
  } else {
    fails :unknown_command and identical(self, old self)
  }

  claim @keeps_order_of(old self)

  edit command = @commands.get(id) else fail :unknown_command
  check_mark(command.tag, is_essential)
  command.is_essential = is_essential
  proof edit_makes_no_loop(old @commands, @commands, id)
}

// Removes a command, and returns its payload. Those that hang off it stay in the queue, and are
// reported as bumped until they're moved or deleted too.
pub fn Queue.delete(edit self, id: Id<T>) -> T fails Refusal {
  claim if (old self).get(id) is some(was) {
    succeeds
      and identical(result, was.payload)
      and @get(id) is none
      and @differs_only_in(id, old self)
  } else {
    fails :unknown_command and identical(self, old self)
  }

  command = @commands.remove(id) else fail :unknown_command
  proof edit_makes_no_loop(old @commands, @commands, id)
  command.payload
}

// Moves the horizon to this tick, and changes nothing else. Nothing may run before the horizon, so
// any command that's tagged earlier has to be moved or deleted first.
pub fn Queue.advance_horizon(edit self, tick: Tick) fails Refusal {
  claim if tick < old @horizon {
    fails refusal and refusal == :before_horizon(tick, @horizon)
  } else if (old self).has_tag_before(tick) {
    fails refusal
      and refusal is :strands_command(tagged, asked)
      and @is_earliest_tag(tagged)
      and asked == tick
  } else {
    succeeds
  }

  claim if succeeds {
    @horizon == tick and every id: Id<T> { identical(@get(id), (old self).get(id)) }
  } else {
    identical(self, old self)
  }

  claim if tick == old @horizon { succeeds and identical(self, old self) }
  claim @keeps_order_of(old self)

  if tick < @horizon { fail :before_horizon(tick, @horizon) }
  if @earliest_tag() is some(tagged) and tagged < tick { fail :strands_command(tagged, tick) }
  @horizon = tick
}

// Returns the earliest absolute tag. An offset is never negative, so nothing can run before that.
fn Queue.earliest_tag(self) -> Tick? {
  claim if result is some(tagged) {
    @is_earliest_tag(tagged)
  } else {
    every id: Id<T> { @get(id)?.tag is not some(:at(_)) }
  }

  var earliest: Tick? = none
  for position, command in @commands.values {
    invariant if earliest is some(tagged) {
      any id: Id<T> { @get(id)?.tag == :at(tagged) }
    }

    invariant every each in @commands.values[..position] {
      if each.tag is :at(tick) { earliest is some(tagged) and tagged <= tick }
    }

    prove @get(@commands.id_at(position))?.tag == command.tag
    if command.tag is :at(tick) { earliest = min(earliest else tick, tick) }
  }

  earliest
}

fn Queue.command(self, id: Id<T>) -> read Command<T> {
  @commands.get(id) else panic("the id came from this queue's own list")
}

// Puts commands in the order of their inserts. One that's listed twice ends up beside itself.
fn Queue.sort_oldest_first(self, edit ids: List<Id<T>>) { ids.sort_by(id => @command(id).sequence) }

fn Queue.check_tag(self, tag: Tag<T>) fails Refusal {
  match tag {
    :at(tick) => if tick < @horizon { fail :before_horizon(tick, @horizon) }
    :after(anchor, _) => if not @commands.has(anchor) { fail :unknown_anchor }
  }
}

fn check_mark<T: Owned>(tag: Tag<T>, is_essential: Bool) fails Refusal {
  if is_essential and tag is :at(_) { fail :absolute_essential }
}

// Returns true if `sought` is `start`, or its anchor, or that one's anchor, and so on.
fn Queue.chain_has(self, start: Id<T>, sought: Id<T>) -> Bool {
  claim result == @hangs_off(start, sought)

  var link = start
  for steps in 0..@commands.size() + 1 {
    invariant up_chain(@commands, start, steps) == link

    if link == sought { return true }
    link = @anchor_of(link) else {
      prove every more: Size {
        if more > steps { up_chain(@commands, start, more) is none }
      }

      return false
    }
  }

  proof chain_ends(@commands, start)
  @panic_at_loop()
}

fn Queue.panic_at_loop(self) -> never {
  proved require @has_reused_an_id()

  panic("IdMap never reuses an id, so no chain loops")
}

fn Queue.anchor_of(self, id: Id<T>) -> Id<T>? {
  if @commands.get(id)?.tag is some(:after(anchor, _)) { anchor } else { none }
}

// The claims above are written in these terms.

pub spec fn Queue.accepts(self, tag: Tag<T>) -> Bool {
  match tag {
    :at(tick) => tick >= @horizon
    :after(anchor, _) => @get(anchor) is not none
  }
}

pub spec fn is_refusal_of<T: Owned>(tag: Tag<T>, refusal: Refusal, horizon: Tick) -> Bool {
  match tag {
    :at(tick) => refusal == :before_horizon(tick, horizon)
    :after(_, _) => refusal == :unknown_anchor
  }
}

pub spec fn Queue.has_tag_before(self, tick: Tick) -> Bool {
  any id: Id<T> { @get(id)?.tag is some(:at(tagged)) and tagged < tick }
}

pub spec fn Queue.is_earliest_tag(self, tick: Tick) -> Bool {
  (any id: Id<T> { @get(id)?.tag == :at(tick) }) and not @has_tag_before(tick)
}

// Only a relative command can be essential.
pub spec fn suits<T: Owned>(tag: Tag<T>, is_essential: Bool) -> Bool {
  tag is :after(_, _) or not is_essential
}

pub spec fn Queue.holds(
  self,
  id: Id<T>,
  payload: T,
  tag: Tag<T>,
  slack: Int,
  is_essential: Bool,
) -> Bool {
  @get(id) is some(command)
    and identical(command.payload, payload)
    and command.tag == tag
    and command.slack == slack
    and command.is_essential == is_essential
}

pub spec fn Queue.differs_only_in(self, id: Id<T>, before: Queue<T>) -> Bool {
  @horizon == before.horizon
    and every other: Id<T> { other == id or identical(@get(other), before.get(other)) }
}

// True if both commands are in the queue, and `a` was inserted first.
pub spec fn Queue.is_older(self, a: Id<T>, b: Id<T>) -> Bool {
  @get(a) is some(first) and @get(b) is some(second) and first.sequence < second.sequence
}

// True if these commands are in the order of their inserts, with none listed twice.
pub spec fn Queue.is_oldest_first(self, ids: [Id<T>]) -> Bool {
  every j in 0..ids.size {
    every i in 0..j { @is_older(ids[i], ids[j]) }
  }
}

pub spec fn Queue.keeps_order_of(self, before: Queue<T>) -> Bool {
  every a: Id<T> {
    every b: Id<T> { @is_older(a, b) == before.is_older(a, b) }
  }
}

pub spec fn Queue.has_reused_an_id(self) -> Bool { not @issued.all_distinct(id => id) }

// True if following anchors from `id` leads to `ancestor`, or if they're the same command.
pub spec fn Queue.hangs_off(self, id: Id<T>, ancestor: Id<T>) -> Bool {
  leads_to(@commands, id, ancestor)
}

// These take the commands alone, since a Queue isn't valid until its edit is known to make no loop.

spec fn has_no_loop<T: Owned>(commands: IdMap<Command<T>>) -> Bool {
  every id: Id<T> {
    if next_link(commands, id) is some(anchor) { not leads_to(commands, anchor, id) }
  }
}

spec fn leads_to<T: Owned>(commands: IdMap<Command<T>>, id: Id<T>, ancestor: Id<T>) -> Bool {
  any steps: Size { up_chain(commands, id, steps) == ancestor }
}

spec fn up_chain<T: Owned>(commands: IdMap<Command<T>>, id: Id<T>, steps: Int) -> Id<T>? {
  if steps <= 0 { id } else { next_link(commands, try up_chain(commands, id, steps - 1)) }
}

spec fn next_link<T: Owned>(commands: IdMap<Command<T>>, id: Id<T>) -> Id<T>? {
  command = try commands.get(id)
  if command.tag is :after(anchor, _) { anchor } else { none }
}
