// Resolves loads that are far larger than a real one, in the shapes that are hardest for the queue,
// and prints how long each took.

import cmdqueue { Id, Queue, Timeline }
import random

// Each payload is the command's rank.
fn resolve(title: Str, queue: Queue<Int>) -> Timeline<Int> {
  start = Clock.monotonic()
  timeline = queue.resolve((challenger, holder, _) => challenger > holder)
  Console.print(
    "{title}: {timeline.placed.size} placed and {timeline.bumped.size} bumped in {Clock.monotonic() - start}"
  )
  timeline
}

fn check(holds: Bool, what: Str) {
  if not holds { panic("expected that {what}") }
}

// Advances the horizon to the earliest tag, and then tries to pass it.
fn advance(title: Str, edit queue: Queue<Int>, earliest: Int) {
  var is_refused = false
  start = Clock.monotonic()
  queue.advance_horizon(earliest)
  queue.advance_horizon(earliest + 1) catch :strands_command(_, _) { is_refused = true }
  elapsed = Clock.monotonic() - start
  Console.print("{title}: advanced and refused in {elapsed}")
  check(is_refused and queue.horizon == earliest, "the horizon stops at the earliest tag")
  check(elapsed < 1s, "an advance is quick")
}

fn busy_load(size: Size) {
  var queue = Queue<Int>.new(-100), rng = random.new(1)
  var ids: List<Id<Int>> = [queue.insert(0, :at(0))]
  for _ in 1..size {
    ids.push(
      if rng.below(2) == 0 {
        queue.insert(rng.below(10), :at(rng.below(2 * size)), slack: rng.below(10))
      } else {
        queue.insert(
          rng.below(10),
          :after(ids[rng.below(ids.size)], rng.below(600)),
          slack: rng.below(10),
        )
      }
    )
  }

  timeline = resolve("busy load", queue)
  check(timeline.placed.size + timeline.bumped.size == size, "no command is lost")
  advance("busy load", edit queue, earliest: 0)
  check(timeline == resolve("the same again", queue), "the timeline repeats")
}

fn long_chain(size: Size) {
  var queue = Queue<Int>.new(0)
  first = queue.insert(0, :at(0))
  var last = first
  for _ in 1..size { last = queue.insert(0, :after(last, 2)) }

  var is_refused = false
  queue.move(first, :after(last, 1)) catch :anchor_loop { is_refused = true }
  check(is_refused, "the loop is refused")

  queue.move(first, :at(7))
  check(resolve("one chain", queue).placed.last()?.tick == 7 + 2 * (size - 1), "the chain follows")

  _ = queue.insert(1, :at(7))
  check(resolve("its anchor bumped", queue).bumped.size == size, "the whole chain is bumped")
}

fn pile_up(size: Size, slack: Size) {
  var queue = Queue<Int>.new(0)
  for rank in 0..size { _ = queue.insert(rank, :at(0), slack) }
  timeline = resolve("one tick, slack {slack}", queue)
  check(timeline.placed.size == min(size, slack + 1), "the slack is filled")
  check(timeline.placed.all(placed => placed.payload == size - 1 - placed.tick), "rank decides")
}

fn long_wait(size: Size) {
  var queue = Queue<Int>.new(0)
  for tick in 0..size {
    _ = queue.insert(1, :at(tick))
    _ = queue.insert(0, :at(tick), slack: size - tick)
  }

  check(resolve("a long wait", queue).placed.size == size + 1, "one loser gets the free tick")
}

fn late_followers(size: Size) {
  var queue = Queue<Int>.new(0)
  anchor = queue.insert(1, :at(0))
  for _ in 0..size { _ = queue.insert(0, :after(anchor, 0), slack: 1) }
  for _ in 0..size { _ = queue.insert(0, :at(0), slack: 1) }
  check(resolve("an offset of 0", queue).placed.size == 2, "one follower gets the free tick")
}

// What's wrong with the activities that are set back.
type Trouble =
  // One delay mends each, so it takes two rounds.
  | a_burn
  // Each is delayed 50 times, and then withdrawn.
  | no_fit
  // They break each other in pairs, so each round sets back just one.
  | a_rival
  // The same, and each then needs 50 delays.
  | a_rival_and_burns

// A month's load has 36,000 commands and 4,500 activities, of which 400 are set back.
fn month(trouble: Trouble) {
  var queue = Queue<Int>.new(-100)
  rivals = if trouble is :a_rival | :a_rival_and_burns { 400 } else { 0 }
  for number in 0..4_500 - rivals {
    start = number * 600
    on = queue.insert(5, :at(start), slack: 100)
    shoot = queue.insert(4, :after(on, 100), is_essential: true)
    off = queue.insert(6, :after(on, 200), is_essential: true)
    if trouble is not :a_rival_and_burns { _ = queue.insert(5, :after(on, 300), slack: 5) }
    if number >= 4_000 or number % 10 != 0 { continue }
    match trouble {
      :a_burn => _ = queue.insert(9, :at(start + 200))
      :no_fit => queue.move(off, :after(shoot, 0))
      :a_rival | :a_rival_and_burns => {
        rival = queue.insert(5, :at(start + 10), slack: 100)
        _ = queue.insert(5, :after(rival, 90), is_essential: true)
        _ = queue.insert(5, :after(rival, 190), is_essential: true)
        if trouble is :a_rival_and_burns {
          for late in 1..50 { _ = queue.insert(9, :at(start + 200 + late)) }
        }
      }
    }
  }

  for ping in 0..36_000 - queue.ids().size { _ = queue.insert(0, :at(ping * 137), slack: 5) }
  advance("a month", edit queue, earliest: 0)
  timeline = resolve("a month with {trouble.name}", queue)
  withdrawn = timeline.set_back.count(setback => setback.is_withdrawn)
  check(timeline.set_back.size == 400, "400 are set back")
  check(withdrawn == if trouble is :no_fit { 400 } else { 0 }, "a delay mends what it can")
}

// Each of 4,500 activities hangs off the one before, or has an absolute tag for the same tick. 400
// of them meet a burn that takes 30 delays to pass.
fn chained_month(is_chained: Bool) {
  var queue = Queue<Int>.new(0), tick = 0
  var last = queue.insert(5, :at(tick))
  for number in 0..4_500 {
    tick += 570
    last = queue.insert(5, if is_chained { :after(last, 570) } else { :at(tick) }, slack: 60)
    _ = queue.insert(5, :after(last, 90), is_essential: true)
    if number >= 4_400 or number % 11 != 0 { continue }
    for late in 0..30 { _ = queue.insert(9, :at(tick + 90 + late)) }
    tick += 30
  }

  for ping in 0..36_000 - queue.ids().size { _ = queue.insert(0, :at(ping * 137), slack: 5) }
  timeline = resolve(if is_chained { "a chained month" } else { "the same, unchained" }, queue)
  check(timeline.set_back.map(setback => setback.delay) == List.filled(400, 30), "each is 30 late")
}

// The numbers that the crowded months are drawn from.
type Draws { x: Size = 1 }

fn Draws.below(edit self, limit: Size) -> Size {
  @x = (75 * @x + 74) % 65_537
  @x % limit
}

// Each day, 13 of the 150 activities are tagged for the start of one pass. If the days overlap, a
// recording runs from each into the next.
fn crowded_month(do_days_overlap: Bool) {
  var queue = Queue<Int>.new(0), draws = Draws {}
  for day in 0..30 {
    start = day * 86_400
    for i in 0..150 {
      head = queue.insert(draws.below(10), :at(start + if i < 13 { 0 } else { 550 * i }), slack: 60)
      for k in 1..=4 {
        rank = draws.below(10)
        _ = queue.insert(rank, :after(head, 20 * k + 10 * draws.below(2)), is_essential: true)
      }
    }

    for i in 0..450 { _ = queue.insert(0, :at(start + 1_000 + 97 * i), slack: 5) }
    if do_days_overlap {
      record = queue.insert(5, :at(start + 85_000))
      _ = queue.insert(5, :after(record, 86_500), is_essential: true)
    }
  }

  began = Clock.monotonic()
  timeline = resolve(if do_days_overlap { "days that overlap" } else { "crowded passes" }, queue)
  elapsed = Clock.monotonic() - began
  check(
    (timeline.placed.size, timeline.placed.sum(placed => placed.tick))
      == if do_days_overlap { (35_805, 46_080_224_671) } else { (35_745, 45_997_361_671) },
    "the right commands are placed",
  )
  check(timeline.bumped.size == 255 and timeline.set_back.size == 352, "352 are set back")
  check(timeline.set_back.count(setback => setback.is_withdrawn) == 38, "38 are withdrawn")
  check(timeline.set_back.sum(setback => setback.delay) == 13_264, "the delays add up")
  check(elapsed < 10s, "a real month takes seconds")
}

// Each link of a chain has a follower that fails. The links are one activity, or each heads its
// own.
fn deep_activities(size: Size, is_nested: Bool) {
  var queue = Queue<Int>.new(0)
  var last = queue.insert(0, :at(0))
  for _ in 0..size {
    _ = queue.insert(0, :after(last, 0), is_essential: true)
    last = queue.insert(0, :after(last, 1), is_essential: not is_nested)
  }

  timeline = resolve(if is_nested { "nested activities" } else { "one long activity" }, queue)
  check(timeline.placed.is_empty() and timeline.set_back.size == 1, "just the top is withdrawn")
}

fn main() {
  busy_load(1_000_000)
  long_chain(1_000_000)
  pile_up(1_000_000, slack: 10)
  pile_up(10_000, slack: 10_000)
  long_wait(500_000)
  late_followers(500_000)
  for trouble in Trouble.all { month(trouble) }
  chained_month(is_chained: true)
  chained_month(is_chained: false)
  crowded_month(do_days_overlap: false)
  crowded_month(do_days_overlap: true)
  deep_activities(500_000, is_nested: false)
  deep_activities(500_000, is_nested: true)
}
