// Generates queues of several shapes, and compares each with the slow model.

import random
import ./driver { Both, erratic, first_horizon }
import ./model { Row }
import ./twin { expect_same_after_other_edits }

// These are small, so that most commands clash with some other.
type Small = Int where 0 <= it <= 3
type SmallTick = Int where 0 <= it <= 7

// A u8 picks one of the commands that have been inserted, which may since have been deleted.
type When = at(SmallTick) | after(u8, Small)

type Step =
  | insert(When, Small, Bool)
  | move(u8, When)
  | set_slack(u8, Small)
  | set_essential(u8, Bool)
  | delete(u8)
  | advance_horizon(SmallTick)

fn pick(both: Both, choice: u8) -> Int { Int(choice) % both.ids.size }

fn anchor_and_time(both: Both, when: When) -> (Int?, Int) {
  match when {
    :at(tick) => (none, tick)
    :after(choice, offset) => (pick(both, choice), offset)
  }
}

fn apply(edit both: Both, step: Step) {
  if both.ids.is_empty() and step is not :insert(:at(_), _, _) | :advance_horizon(_) { return }
  match step {
    :insert(when, slack, is_essential) => {
      (anchor, time) = anchor_and_time(both, when)
      both.insert(Row { anchor, time, slack, is_essential })
    }
    :move(choice, when) => {
      (anchor, time) = anchor_and_time(both, when)
      both.move(pick(both, choice), anchor, time)
    }
    :set_slack(choice, slack) => both.set_slack(pick(both, choice), slack)
    :set_essential(choice, is_essential) => both.set_essential(pick(both, choice), is_essential)
    :delete(choice) => both.delete(pick(both, choice))
    :advance_horizon(tick) => both.advance_horizon(tick)
  }
}

fn expect_agreement(both: Both, seed: u64) {
  both.expect_same_commands()
  both.expect_same_timeline((a, b, _) => a % 3 > b % 3)
  both.expect_same_timeline((a, b, tick) => erratic(seed, a, b, tick))
  expect_same_after_other_edits(both, seed)
}

test "after each edit, the queue resolves as the model does" (steps: List<Step>, seed: u64) {
  var both = Both {}
  for step in steps {
    apply(edit both, step)
    expect_agreement(both, seed)
  }
}

// A series of edits that are mostly inserts, with three moves for each delete.
type Mix { edits: Int, edits_per_delete: Int, tags_per_absolute: Int, has_marks: Bool }

fn expect_agreement_after(mix: Mix, seed: u64) {
  var rng = random.new(seed), both = Both {}
  for _ in 0..mix.edits {
    when: When = if rng.below(mix.tags_per_absolute) == 0 {
      :at(rng.below(8))
    } else {
      :after(u8(rng.below(256)), rng.below(4))
    }

    is_essential = mix.has_marks and when is :after(_, _) and rng.below(3) > 0
    slack = if is_essential and rng.below(2) == 0 { 0 } else { rng.below(4) }
    apply(edit both, match rng.below(mix.edits_per_delete) {
      0 => :delete(u8(rng.below(256)))
      1..=3 => :move(u8(rng.below(256)), when)
      else => :insert(when, slack, is_essential)
    })
  }

  expect_agreement(both, u64(rng.below(Int.max_value())))
}

// Generated lists of steps delete as often as they insert, so they seldom make a crowd.
test "a crowded queue resolves as the model does" {
  crowd = Mix { edits: 60, edits_per_delete: 10, tags_per_absolute: 2, has_marks: false }
  expect_agreement_after(crowd, u64(each(0..200)))
}

// In a crowd like that one most heads are bumped, so few activities get as far as breaking. Here
// there's just about room for everyone, and activities hang off each other.
test "a queue of activities resolves as the model does" {
  activities = Mix { edits: 20, edits_per_delete: 20, tags_per_absolute: 4, has_marks: true }
  expect_agreement_after(activities, u64(each(0..400)))
}

// Generated steps seldom clear the way for an advance. Here the pass slips a tick at a time, and
// the planner replans just the commands that it overtakes.
test "a queue whose horizon keeps slipping resolves as the model does" {
  var rng = random.new(each(0..40)), both = Both {}
  for _ in 0..12 {
    apply(edit both, :insert(:at(rng.below(8)), rng.below(4), false))
    apply(
      edit both,
      :insert(:after(u8(rng.below(256)), rng.below(4)), rng.below(4), rng.below(2) == 0),
    )
  }

  for tick in first_horizon + 1..8 {
    both.advance_horizon(tick)
    for number, row in copy both.model.rows {
      if row.anchor is not none or row.time >= tick { continue }
      if rng.below(3) == 0 {
        both.delete(number)
      } else {
        both.move(number, anchor: none, time: tick + rng.below(8 - tick))
      }
    }

    both.advance_horizon(tick)
    expect both.queue.horizon == tick
    expect_agreement(both, u64(rng.below(Int.max_value())))
  }
}

// The queues above fill one short stretch of ticks, so each round visits most of it. Here there are
// gaps to skip, followers in a later pass than their heads, and slack for all 50 delays.
test "a queue of crowded passes resolves as the model does" {
  var rng = random.new(each(0..60)), both = Both {}
  for _ in 0..8 {
    anchor = if rng.below(4) == 0 and not both.ids.is_empty() {
      some(rng.below(both.ids.size))
    } else {
      none
    }

    head = both.ids.size
    both.insert(Row {
      anchor,
      time: first_horizon + 20 * rng.below(3),
      slack: if rng.below(8) == 0 { 70 } else { rng.below(8) },
      is_essential: false,
    })

    for _ in 0..3 {
      both.insert(Row {
        anchor: head,
        time: 20 * rng.below(2) + rng.below(5),
        slack: rng.below(4) / 3,
        is_essential: rng.below(4) > 0,
      })
    }
  }

  expect both.ids.size == 32  // No insert was refused.
  seed = u64(rng.below(Int.max_value()))
  both.expect_same_timeline((a, b, tick) => erratic(seed, a, b, tick))
}
