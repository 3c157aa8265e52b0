// Compares the package with a slow model that's written from the spec and NOTES.md. The model names
// a command by the order of its insert, looks at every command at every tick, and sets a head back
// by rewriting its tag and slack.

import cmdqueue { Bumped, Id, Placed, Queue, Reason, Refusal, SetBack, Tag, Timeline }
import random
import ./helpers { why }

const first_horizon = 2

// These are small, so that most commands clash with some other.
type Small = Int where 0 <= it <= 3
type SmallTick = Int where 0 <= it <= 7

// A u8 picks one of the commands that have been inserted, which may since have been deleted.
type When = at(SmallTick) | after(u8, Small)

type Step =
  | insert(When, Small, Bool)
  | move(u8, When)
  | set_slack(u8, Small)
  | set_essential(u8, Bool)
  | delete(u8)
  | advance_horizon(SmallTick)

type Row {
  is_deleted: Bool = false,
  is_withdrawn: Bool = false,
  delays: Int = 0,
  anchor: Int?,
  time: Int,
  slack: Int,
  is_essential: Bool,
}

// The payload of each command is its position in `rows` and in `ids`.
type Both {
  queue: Queue<Int> = Queue.new(first_horizon),
  ids: List<Id<Int>> = [],
  rows: List<Row> = [],
  horizon: Int = first_horizon,
}

fn Both.pick(self, choice: u8) -> Int { Int(choice) % @rows.size }

fn Both.row_for(self, when: When, slack: Int, is_essential: Bool) -> Row {
  match when {
    :at(tick) => Row { anchor: none, time: tick, slack, is_essential }
    :after(choice, offset) => Row { anchor: @pick(choice), time: offset, slack, is_essential }
  }
}

fn Both.tag_for(self, when: When) -> Tag<Int> {
  match when {
    :at(tick) => :at(tick)
    :after(choice, offset) => :after(@ids[@pick(choice)], offset)
  }
}

// Returns why the model won't make `row` the command with this number.
fn Both.refusal(self, number: Int, row: Row) -> Refusal? {
  anchor = row.anchor else {
    if row.time < @horizon { return :before_horizon(row.time, @horizon) }
    return if row.is_essential { :absolute_essential } else { none }
  }

  if @rows[anchor].is_deleted { return :unknown_anchor }
  if @hangs_off(anchor, number) { :anchor_loop } else { none }
}

// Returns why the model won't advance its horizon to this tick.
fn Both.refusal_to_advance(self, to: Int) -> Refusal? {
  if to < @horizon { return :before_horizon(to, @horizon) }
  for passed in @horizon..to {
    if @rows.any(row => not row.is_deleted and row.anchor is none and row.time == passed) {
      return :strands_command(passed, to)
    }
  }

  none
}

fn Both.hangs_off(self, number: Int, ancestor: Int) -> Bool {
  if @rows[number].is_deleted { return false }
  number == ancestor or (@rows[number].anchor is some(anchor) and @hangs_off(anchor, ancestor))
}

fn refusal_of(change: fn() fails Refusal) -> Refusal? {
  change() catch refusal { return refusal }
  none
}

fn Both.apply(edit self, step: Step) {
  if @rows.is_empty() and step is not :insert(:at(_), _, _) | :advance_horizon(_) { return }
  match step {
    :insert(when, slack, is_essential) => {
      row = @row_for(when, slack, is_essential)
      tag = @tag_for(when)
      refusal = @refusal(@rows.size, row)
      expect refusal_of(() => @ids.push(@queue.insert(@rows.size, tag, slack, is_essential)))
        == refusal
      if refusal is none { @rows.push(row) }
    }
    :move(choice, when) => {
      number = @pick(choice)
      row = @row_for(when, @rows[number].slack, @rows[number].is_essential)
      tag = @tag_for(when)
      refusal: Refusal? = if @rows[number].is_deleted {
        :unknown_command
      } else {
        @refusal(number, row)
      }

      expect refusal_of(() => @queue.move(@ids[number], tag)) == refusal
      if refusal is none { @rows[number] = row }
    }
    :set_slack(choice, slack) => {
      number = @pick(choice)
      refusal: Refusal? = if @rows[number].is_deleted { :unknown_command } else { none }
      expect refusal_of(() => @queue.set_slack(@ids[number], slack)) == refusal
      @rows[number].slack = slack
    }
    :set_essential(choice, is_essential) => {
      number = @pick(choice)
      refusal: Refusal? = if @rows[number].is_deleted {
        :unknown_command
      } else if is_essential and @rows[number].anchor is none {
        :absolute_essential
      } else {
        none
      }

      expect refusal_of(() => @queue.set_essential(@ids[number], is_essential)) == refusal
      if refusal is none { @rows[number].is_essential = is_essential }
    }
    :delete(choice) => {
      number = @pick(choice)
      refusal: Refusal? = if @rows[number].is_deleted { :unknown_command } else { none }
      var payload: Int? = none
      expect refusal_of(() => payload = @queue.delete(@ids[number])) == refusal
      expect refusal is not none or payload == number
      @rows[number].is_deleted = true
    }
    :advance_horizon(tick) => {
      refusal = @refusal_to_advance(tick)
      expect refusal_of(() => @queue.advance_horizon(tick)) == refusal
      if refusal is none { @horizon = tick }
    }
  }
}

fn wanted_tick(row: Row, ticks: [Int?]) -> Int? {
  if row.is_deleted or row.is_withdrawn { return none }
  anchor = row.anchor else return row.time
  (try ticks[anchor]) + row.time
}

// Returns those who compete for a tick, in the order that settles a tie, given the earlier ticks.
fn entrants(rows: [Row], ticks: [Int?], tick: Int) -> List<Int> {
  var able = List<(Int, Int)>()
  for number, row in rows {
    wanted = wanted_tick(row, ticks) else continue
    if ticks[number] is none and wanted <= tick <= wanted + row.slack {
      able.push((wanted, number))
    }
  }

  if able.any(((wanted, _)) => wanted == tick) { able.retain(((wanted, _)) => wanted == tick) }
  able.sort()
  able.map(((_, number)) => number)
}

// Returns each row's tick, if it gets one.
fn model_ticks(rows: [Row], outranks: fn(Int, Int, Int) -> Bool) -> List<Int?> {
  var ticks = List<Int?>.filled(rows.size, none)
  for tick in 0..=rows.sum(row => row.time + row.slack) {
    numbers = entrants(rows, ticks, tick)
    var best = numbers.first() else continue
    for number in numbers[1..] {
      if outranks(number, best, tick) { best = number }
    }

    ticks[best] = tick
  }

  ticks
}

fn Both.model_reason(self, row: Row, ticks: [Int?]) -> Reason<Int> {
  if row.is_withdrawn { return :withdrawn }
  if wanted_tick(row, ticks) is some(wanted) {
    return :no_free_tick(wanted, @ids[ticks.find(wanted) else panic("bumped from an empty tick")])
  }

  anchor = row.anchor else panic("an absolute command always wants a tick")
  if @rows[anchor].is_deleted { :anchor_deleted } else { :anchor_bumped(@ids[anchor]) }
}

// The rows as the setbacks so far have left them, and the ticks that they then get.
type Round { rows: List<Row>, ticks: List<Int?> }

fn Round.head_of(self, number: Int) -> Int {
  row = @rows[number]
  if row.is_essential { @head_of(row.anchor else panic("it's absolute")) } else { number }
}

fn Round.failed_in(self, head: Int) -> List<Int> {
  var failed = List<Int>()
  for number, row in @rows {
    if row.is_deleted or not row.is_essential or @ticks[number] is not none { continue }
    if row.anchor is some(anchor) and @ticks[anchor] is not none and @head_of(number) == head {
      failed.push(number)
    }
  }

  failed
}

fn Round.is_unsettled(self, number: Int, judged: Int) -> Bool {
  (number != judged and not @failed_in(number).is_empty())
    or (@rows[number].anchor is some(anchor) and @is_unsettled(anchor, judged))
}

fn Round.waits(self, head: Int) -> Bool {
  @is_unsettled(head, head) or @failed_in(head).all(failed => {
    holder = @ticks.find(wanted_tick(@rows[failed], @ticks)) else panic("bumped from an empty tick")
    @is_unsettled(holder, head)
  })
}

fn Round.heads_to_set_back(self) -> List<Int> {
  var broken = List.filled_by(@rows.size, number => number)
  broken.retain(head => not @failed_in(head).is_empty())
  if broken.any(head => not @waits(head)) { return broken.filter(head => not @waits(head)) }
  broken.sort_by(head => @ticks[head] else panic("a broken activity's head is placed"))
  broken.last_items(1)
}

// Returns every round, and each row's last setback.
fn Both.model_rounds(
  self,
  outranks: fn(Int, Int, Int) -> Bool,
) -> (List<Round>, List<SetBack<Int>?>) {
  var rows = @rows, rounds = List<Round>(), setbacks = List<SetBack<Int>?>.filled(@rows.size, none)
  loop {
    round = Round { rows, ticks: model_ticks(rows, outranks) }
    rounds.push(round)
    heads = round.heads_to_set_back()
    if heads.is_empty() { return (rounds, setbacks) }
    for head in heads {
      edit row = rows[head]
      placed = round.ticks[head] else panic("a broken activity's head is placed")
      late = placed + 1 - (wanted_tick(row, round.ticks) else panic("it's placed"))
      if late > row.slack or row.delays == 50 {
        row.is_withdrawn = true
      } else {
        row.time += late
        row.slack -= late
        row.delays += 1
      }

      failed = round.failed_in(head)[0]
      setbacks[head] = SetBack {
        id: @ids[head],
        payload: head,
        delay: row.time - @rows[head].time,
        is_withdrawn: row.is_withdrawn,
        failed: @ids[failed],
        reason: @model_reason(round.rows[failed], round.ticks),
      }
    }
  }
}

fn Both.model_timeline(self, outranks: fn(Int, Int, Int) -> Bool) -> Timeline<Int> {
  (rounds, setbacks) = @model_rounds(outranks)
  Round { rows, ticks } = rounds[rounds.size - 1]
  var timeline = Timeline<Int> { placed: [], bumped: [], set_back: [] }
  for number, row in rows {
    id = @ids[number]
    if setbacks[number] is some(setback) { timeline.set_back.push(setback) }
    if ticks[number] is some(tick) {
      timeline.placed.push(Placed { id, payload: number, tick })
    } else if not row.is_deleted {
      timeline.bumped.push(Bumped { id, payload: number, reason: @model_reason(row, ticks) })
    }
  }

  timeline.placed.sort_by(placed => placed.tick)
  timeline
}

// Answers that can be repeated, but follow no order at all.
fn erratic(seed: u64, challenger: Int, holder: Int, tick: Int) -> Bool {
  ((seed >> ((challenger * 31 + holder * 7 + tick) % 64)) & 1) == 1
}

fn Both.expect_same_timelines(self, seed: u64) {
  var queued = List<Id<Int>>()
  for number, row in @rows {
    if row.is_deleted { continue }
    queued.push(@ids[number])
    expect @queue.get(@ids[number])?.is_essential == row.is_essential
  }

  expect @queue.ids() == queued and @queue.horizon == @horizon
  expect Set.of(@ids).size == @ids.size
  expect @queue.resolve((a, b, _) => a % 3 > b % 3) == @model_timeline((a, b, _) => a % 3 > b % 3)

  timeline = @queue.resolve((a, b, tick) => erratic(seed, a, b, tick))
  expect timeline == @model_timeline((a, b, tick) => erratic(seed, a, b, tick))
  expect timeline == @queue.resolve((a, b, tick) => erratic(seed, a, b, tick))
  expect timeline.placed.all(placed => placed.tick >= @horizon)
  @expect_only_fair_questions(seed)
  @expect_same_after_other_edits(seed)
}

// The lookup is only asked what the model asks, which is about entrants.
fn Both.expect_only_fair_questions(self, seed: u64) {
  var fair = Set<(Int, Int, Int)>()
  _ = @model_rounds((a, b, tick) => {
    fair.add((a, b, tick))
    erratic(seed, a, b, tick)
  })

  _ = @queue.resolve((a, b, tick) => {
    expect a != b and fair.has((a, b, tick))
    erratic(seed, a, b, tick)
  })
}

// Builds a queue with the same commands by other edits, among decoys that come and go. So its ids
// differ, as does the order in which it stores the commands, and its horizon is never advanced.
fn Both.rebuilt(self, seed: u64) -> Both {
  var twin = Both { rows: @rows }, decoys = List<Id<Int>>(), rng = random.new(seed)
  for number in 0..@rows.size {
    for _ in 0..rng.below(3) { decoys.push(twin.queue.insert(-1, :at(first_horizon))) }
    if not decoys.is_empty() { _ = twin.queue.delete(decoys.remove(rng.below(decoys.size))) }
    twin.ids.push(twin.queue.insert(number, :at(first_horizon)))
  }

  var numbers = List.filled_by(@rows.size, number => number)
  rng.shuffle(edit numbers)
  for number in numbers {
    row = @rows[number]
    id = twin.ids[number]
    if row.is_deleted {
      decoys.push(id)
      continue
    }

    twin.queue.move(
      id,
      if row.anchor is some(anchor) { :after(twin.ids[anchor], row.time) } else { :at(row.time) },
    )
    twin.queue.set_slack(id, row.slack)
    twin.queue.set_essential(id, row.is_essential)
  }

  rng.shuffle(edit decoys)
  for id in decoys { _ = twin.queue.delete(id) }
  twin
}

// Lists a timeline with each id replaced by its command's number.
fn Both.without_ids(self, timeline: Timeline<Int>) -> List<Text> {
  timeline.placed.map(placed => "{@number(placed.id)} is {placed.payload}, at {placed.tick}")
    + timeline.bumped.map(
      bumped => "{@number(bumped.id)} is {bumped.payload}, and {why(bumped.reason, id => "{@number(id)}")}"
    )
    + timeline.set_back.map(
      setback => "{@number(setback.id)} is {setback.payload}, {setback.delay} late, "
        + "as {@number(setback.failed)} {why(setback.reason, id => "{@number(id)}")}"
    )
}

fn Both.number(self, id: Id<Int>) -> Int { @ids.find(id) else panic("an id of another queue") }

fn Both.expect_same_after_other_edits(self, seed: u64) {
  twin = @rebuilt(seed)
  expect @without_ids(@queue.resolve((a, b, tick) => erratic(seed, a, b, tick)))
    == twin.without_ids(twin.queue.resolve((a, b, tick) => erratic(seed, a, b, tick)))
}

test "after each edit, the queue resolves as the model does" (steps: List<Step>, seed: u64) {
  var both = Both {}
  for step in steps {
    both.apply(step)
    both.expect_same_timelines(seed)
  }
}

// Generated lists of steps delete as often as they insert, so they seldom make a crowd.
test "a crowded queue resolves as the model does" {
  var rng = random.new(each(0..200)), both = Both {}
  for _ in 0..60 {
    when: When = if rng.below(2) == 0 {
      :at(rng.below(8))
    } else {
      :after(u8(rng.below(256)), rng.below(4))
    }

    both.apply(match rng.below(10) {
      0 => :delete(u8(rng.below(256)))
      1..=3 => :move(u8(rng.below(256)), when)
      else => :insert(when, rng.below(4), false)
    })
  }

  both.expect_same_timelines(u64(rng.below(Int.max_value())))
}

// In a crowd like that one most heads are bumped, so few activities get as far as breaking. Here
// there's just about room for everyone, and activities hang off each other.
test "a queue of activities resolves as the model does" {
  var rng = random.new(each(0..400)), both = Both {}
  for _ in 0..20 {
    when: When = if rng.below(4) == 0 {
      :at(rng.below(8))
    } else {
      :after(u8(rng.below(256)), rng.below(4))
    }

    is_essential = when is :after(_, _) and rng.below(3) > 0
    slack = if is_essential and rng.below(2) == 0 { 0 } else { rng.below(4) }
    both.apply(match rng.below(20) {
      0 => :delete(u8(rng.below(256)))
      1..=3 => :move(u8(rng.below(256)), when)
      else => :insert(when, slack, is_essential)
    })
  }

  both.expect_same_timelines(u64(rng.below(Int.max_value())))
}

// Generated steps seldom clear the way for an advance. Here the pass slips a tick at a time, and
// the planner replans just the commands that it overtakes.
test "a queue whose horizon keeps slipping resolves as the model does" {
  var rng = random.new(each(0..40)), both = Both {}
  for _ in 0..12 {
    both.apply(:insert(:at(rng.below(8)), rng.below(4), false))
    both.apply(:insert(:after(u8(rng.below(256)), rng.below(4)), rng.below(4), rng.below(2) == 0))
  }

  for tick in first_horizon + 1..8 {
    both.apply(:advance_horizon(tick))
    for number, row in copy both.rows {
      if row.anchor is not none or row.time >= tick { continue }
      both.apply(
        if rng.below(3) == 0 {
          :delete(u8(number))
        } else {
          :move(u8(number), :at(tick + rng.below(8 - tick)))
        }
      )
    }

    both.apply(:advance_horizon(tick))
    expect both.queue.horizon == tick
    both.expect_same_timelines(u64(rng.below(Int.max_value())))
  }
}

fn Both.add(edit self, row: Row) -> Int {
  tag: Tag<Int> = if row.anchor is some(anchor) {
    :after(@ids[anchor], row.time)
  } else {
    :at(row.time)
  }

  @ids.push(@queue.insert(@rows.size, tag, row.slack, row.is_essential))
  @rows.push(row)
  @rows.size - 1
}

// The queues above fill one short stretch of ticks, so each round visits most of it. Here there are
// gaps to skip, followers in a later pass than their heads, and slack for all 50 delays.
test "a queue of crowded passes resolves as the model does" {
  var rng = random.new(each(0..60)), both = Both {}
  for _ in 0..8 {
    anchor = if rng.below(4) == 0 and not both.rows.is_empty() {
      some(rng.below(both.rows.size))
    } else {
      none
    }

    head = both.add(Row {
      anchor,
      time: first_horizon + 20 * rng.below(3),
      slack: if rng.below(8) == 0 { 70 } else { rng.below(8) },
      is_essential: false,
    })

    for _ in 0..3 {
      _ = both.add(Row {
        anchor: head,
        time: 20 * rng.below(2) + rng.below(5),
        slack: rng.below(4) / 3,
        is_essential: rng.below(4) > 0,
      })
    }
  }

  seed = u64(rng.below(Int.max_value()))
  expect both.queue.resolve((a, b, tick) => erratic(seed, a, b, tick))
    == both.model_timeline((a, b, tick) => erratic(seed, a, b, tick))
  both.expect_only_fair_questions(seed)
}
