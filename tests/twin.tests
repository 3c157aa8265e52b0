// Checks that a queue's answer depends on its commands, and not on the edits that led to them.

import cmdqueue { Id, Queue }
import random
import ./driver { Both, erratic, first_horizon, tag_of }
import ./helpers { why }
import ./model { Row }

// `ids` has this queue's id for each of the model's rows.
type Twin { queue: Queue<Int> = Queue.new(first_horizon), ids: List<Id<Int>> = [] }

pub fn expect_same_after_other_edits(both: Both, seed: u64) {
  twin = twin_of(both.model.rows, seed)
  expect answer_without_ids(both.queue, both.ids, seed)
    == answer_without_ids(twin.queue, twin.ids, seed)
}

// Builds a queue with the same commands by other edits, among decoys that come and go. So its ids
// differ, as does the order in which it stores the commands, and its horizon is never advanced.
fn twin_of(rows: [Row], seed: u64) -> Twin {
  var twin = Twin {}, decoys = List<Id<Int>>(), rng = random.new(seed)
  for number in 0..rows.size {
    for _ in 0..rng.below(3) { decoys.push(twin.queue.insert(-1, :at(first_horizon))) }
    if not decoys.is_empty() { _ = twin.queue.delete(decoys.remove(rng.below(decoys.size))) }
    twin.ids.push(twin.queue.insert(number, :at(first_horizon)))
  }

  var numbers = List.filled_by(rows.size, number => number)
  rng.shuffle(edit numbers)
  for number in numbers {
    row = rows[number]
    id = twin.ids[number]
    if row.is_deleted {
      decoys.push(id)
      continue
    }

    twin.queue.move(id, tag_of(row.anchor, row.time, twin.ids))
    twin.queue.set_slack(id, row.slack)
    twin.queue.set_essential(id, row.is_essential)
  }

  rng.shuffle(edit decoys)
  for id in decoys { _ = twin.queue.delete(id) }
  twin
}

// Lists a queue's timeline with each id replaced by its command's number.
fn answer_without_ids(queue: Queue<Int>, ids: [Id<Int>], seed: u64) -> List<Text> {
  timeline = queue.resolve((a, b, tick) => erratic(seed, a, b, tick))
  timeline.placed.map(placed => "{number_of(placed.id, ids)} is {placed.payload}, at {placed.tick}")
    + timeline.bumped.map(
      bumped => "{number_of(bumped.id, ids)} is {bumped.payload}, and "
        + why(bumped.reason, id => number_of(id, ids))
    )
    + timeline.set_back.map(
      setback => "{number_of(setback.id, ids)} is {setback.payload}, {setback.delay} late, "
        + "as {number_of(setback.failed, ids)} {why(setback.reason, id => number_of(id, ids))}"
    )
}

fn number_of(id: Id<Int>, ids: [Id<Int>]) -> Text {
  "{ids.find(id) else panic("an id of another queue")}"
}
