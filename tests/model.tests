// A slow model of the queue, written from SPEC.md and README.md. It names a command by the order of
// its insert, looks at every command at every tick, and sets a head back by rewriting its tag and
// slack. It takes only types from the package, and has to stay that way to be a check on it.

import cmdqueue { Bumped, Id, Placed, Reason, Refusal, SetBack, Timeline }

// A command. `time` is its offset if it has an anchor, and its tick if not.
pub data Row {
  anchor: Int?,
  time: Int,
  slack: Int,
  is_essential: Bool,
  is_deleted: Bool = false,
  is_withdrawn: Bool = false,
  times_delayed: Int = 0,
}

// A command's number is its position in `rows`, and is its payload too.
pub data Model { horizon: Int, rows: List<Row> = [] }

// Each edit makes its change, or else returns why it won't.

pub fn Model.insert(edit self, row: Row) -> Refusal? {
  refusal = @refusal(@rows.size, row)
  if refusal is none { @rows.push(row) }
  refusal
}

pub fn Model.move(edit self, number: Int, anchor: Int?, time: Int) -> Refusal? {
  if @rows[number].is_deleted { return :unknown_command }
  row = Row { ..@rows[number], anchor, time }
  refusal = @refusal(number, row)
  if refusal is none { @rows[number] = row }
  refusal
}

pub fn Model.set_slack(edit self, number: Int, slack: Int) -> Refusal? {
  if @rows[number].is_deleted { return :unknown_command }
  @rows[number].slack = slack
  none
}

pub fn Model.set_essential(edit self, number: Int, is_essential: Bool) -> Refusal? {
  if @rows[number].is_deleted { return :unknown_command }
  if is_essential and @rows[number].anchor is none { return :absolute_essential }
  @rows[number].is_essential = is_essential
  none
}

pub fn Model.delete(edit self, number: Int) -> Refusal? {
  if @rows[number].is_deleted { return :unknown_command }
  @rows[number].is_deleted = true
  none
}

pub fn Model.advance_horizon(edit self, to: Int) -> Refusal? {
  if to < @horizon { return :before_horizon(to, @horizon) }
  for passed in @horizon..to {
    if @rows.any(row => not row.is_deleted and row.anchor is none and row.time == passed) {
      return :strands_command(passed, to)
    }
  }

  @horizon = to
  none
}

// Returns why the model won't make `row` the command with this number.
fn Model.refusal(self, number: Int, row: Row) -> Refusal? {
  anchor = row.anchor else {
    if row.time < @horizon { return :before_horizon(row.time, @horizon) }
    return if row.is_essential { :absolute_essential } else { none }
  }

  if @rows[anchor].is_deleted { return :unknown_anchor }
  if @hangs_off(anchor, number) { :anchor_loop } else { none }
}

fn Model.hangs_off(self, number: Int, ancestor: Int) -> Bool {
  if @rows[number].is_deleted { return false }
  number == ancestor or (@rows[number].anchor is some(anchor) and @hangs_off(anchor, ancestor))
}

fn wanted_tick(row: Row, ticks: [Int?]) -> Int? {
  if row.is_deleted or row.is_withdrawn { return none }
  anchor = row.anchor else return row.time
  (try ticks[anchor]) + row.time
}

// Returns those who compete for a tick, in the order that settles a tie, given the earlier ticks.
fn entrants(rows: [Row], ticks: [Int?], tick: Int) -> List<Int> {
  var able = List<(Int, Int)>()
  for number, row in rows {
    wanted = wanted_tick(row, ticks) else continue
    if ticks[number] is none and wanted <= tick <= wanted + row.slack {
      able.push((wanted, number))
    }
  }

  if able.any(((wanted, _)) => wanted == tick) { able.retain(((wanted, _)) => wanted == tick) }
  able.sort()
  able.map(((_, number)) => number)
}

// Returns each row's tick, if it gets one.
fn ticks_of(rows: [Row], outranks: fn(Int, Int, Int) -> Bool) -> List<Int?> {
  var ticks = List<Int?>.filled(rows.size, none)
  for tick in 0..=rows.sum(row => row.time + row.slack) {
    numbers = entrants(rows, ticks, tick)
    var best = numbers.first() else continue
    for number in numbers[1..] {
      if outranks(number, best, tick) { best = number }
    }

    ticks[best] = tick
  }

  ticks
}

fn Model.reason(self, ids: [Id<Int>], row: Row, ticks: [Int?]) -> Reason<Int> {
  if row.is_withdrawn { return :withdrawn }
  if wanted_tick(row, ticks) is some(wanted) {
    return :no_free_tick(wanted, ids[ticks.find(wanted) else panic("bumped from an empty tick")])
  }

  anchor = row.anchor else panic("an absolute command always wants a tick")
  if @rows[anchor].is_deleted { :anchor_deleted } else { :anchor_bumped(ids[anchor]) }
}

// The rows as the setbacks so far have left them, and the ticks that they then get.
type Round { rows: List<Row>, ticks: List<Int?> }

fn Round.head_of(self, number: Int) -> Int {
  row = @rows[number]
  if row.is_essential { @head_of(row.anchor else panic("it's absolute")) } else { number }
}

fn Round.failed_in(self, head: Int) -> List<Int> {
  var failed = List<Int>()
  for number, row in @rows {
    if row.is_deleted or not row.is_essential or @ticks[number] is not none { continue }
    if row.anchor is some(anchor) and @ticks[anchor] is not none and @head_of(number) == head {
      failed.push(number)
    }
  }

  failed
}

fn Round.is_unsettled(self, number: Int, judged: Int) -> Bool {
  (number != judged and not @failed_in(number).is_empty())
    or (@rows[number].anchor is some(anchor) and @is_unsettled(anchor, judged))
}

fn Round.waits(self, head: Int) -> Bool {
  @is_unsettled(head, head) or @failed_in(head).all(failed => {
    holder = @ticks.find(wanted_tick(@rows[failed], @ticks)) else panic("bumped from an empty tick")
    @is_unsettled(holder, head)
  })
}

fn Round.heads_to_set_back(self) -> List<Int> {
  var broken = List.filled_by(@rows.size, number => number)
  broken.retain(head => not @failed_in(head).is_empty())
  if broken.any(head => not @waits(head)) { return broken.filter(head => not @waits(head)) }
  broken.sort_by(head => @ticks[head] else panic("a broken activity's head is placed"))
  broken.last_items(1)
}

// Returns every round, and each row's last setback.
fn Model.rounds(
  self,
  ids: [Id<Int>],
  outranks: fn(Int, Int, Int) -> Bool,
) -> (List<Round>, List<SetBack<Int>?>) {
  var rows = @rows, rounds = List<Round>(), setbacks = List<SetBack<Int>?>.filled(@rows.size, none)
  loop {
    round = Round { rows, ticks: ticks_of(rows, outranks) }
    rounds.push(round)
    heads = round.heads_to_set_back()
    if heads.is_empty() { return (rounds, setbacks) }
    for head in heads {
      edit row = rows[head]
      placed = round.ticks[head] else panic("a broken activity's head is placed")
      late = placed + 1 - (wanted_tick(row, round.ticks) else panic("it's placed"))
      if late > row.slack or row.times_delayed == 50 {
        row.is_withdrawn = true
      } else {
        row.time += late
        row.slack -= late
        row.times_delayed += 1
      }

      failed = round.failed_in(head)[0]
      setbacks[head] = SetBack {
        id: ids[head],
        payload: head,
        delay: row.time - @rows[head].time,
        is_withdrawn: row.is_withdrawn,
        failed: ids[failed],
        reason: @reason(ids, round.rows[failed], round.ticks),
      }
    }
  }
}

// The model has no ids of its own, so it reports each row by its entry in `ids`.
pub fn Model.timeline(self, ids: [Id<Int>], outranks: fn(Int, Int, Int) -> Bool) -> Timeline<Int> {
  (rounds, setbacks) = @rounds(ids, outranks)
  Round { rows, ticks } = rounds[rounds.size - 1]
  var timeline = Timeline<Int> { placed: [], bumped: [], set_back: [] }
  for number, row in rows {
    id = ids[number]
    if setbacks[number] is some(setback) { timeline.set_back.push(setback) }
    if ticks[number] is some(tick) {
      timeline.placed.push(Placed { id, payload: number, tick })
    } else if not row.is_deleted {
      timeline.bumped.push(Bumped { id, payload: number, reason: @reason(ids, row, ticks) })
    }
  }

  timeline.placed.sort_by(placed => placed.tick)
  timeline
}
