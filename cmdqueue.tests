test "a command can be inserted, moved, given slack and deleted" {
  var queue = Queue<Text>.new(100)
  id = queue.insert("heater on", :at(120))
  expect queue.get(id)?.tag == :at(120) and queue.get(id)?.slack == 0

  queue.move(id, :at(150))
  queue.set_slack(id, 5)
  expect queue.get(id)?.tag == :at(150) and queue.get(id)?.slack == 5

  expect queue.delete(id) == "heater on"
  expect queue.get(id) is none and queue.ids().is_empty()
}

test "a tag before the horizon is rejected, even if its slack reaches the horizon" {
  var queue = Queue<Text>.new(100)
  expect queue.insert("late", :at(99), slack: 50) fails :before_horizon(99, 100)
  expect queue.ids().is_empty()

  id = queue.insert("just in time", :at(100))
  expect queue.move(id, :at(-1)) fails :before_horizon(-1, 100)
  expect queue.get(id)?.tag == :at(100)
}

test "a deleted command's id never names another" {
  var queue = Queue<Text>.new(0)
  deleted = queue.insert("first", :at(1))
  _ = queue.delete(deleted)
  kept = queue.insert("second", :at(2))

  expect queue.move(deleted, :at(3)) fails :unknown_command
  expect queue.set_slack(deleted, 3) fails :unknown_command
  expect queue.delete(deleted) fails :unknown_command
  expect queue.get(kept)?.tag == :at(2) and queue.get(kept)?.slack == 0
}

test "ids stay in the order of insertion when one is deleted" {
  var queue = Queue<Text>.new(0)
  a = queue.insert("a", :at(3))
  b = queue.insert("b", :at(2))
  c = queue.insert("c", :at(1))
  _ = queue.delete(a)
  d = queue.insert("d", :at(0))
  expect queue.ids() == [b, c, d]
}

expect "{Refusal.before_horizon(99, 100)}" == "tick 99 is before the upload horizon, tick 100"

test "a command that's moved or given slack keeps its place in the order of inserts" {
  var queue = Queue<Text>.new(0)
  ids = ["a", "b", "c"].map(name => queue.insert(name, :at(1)))
  queue.set_slack(ids[1], 1)
  queue.move(ids[0], :at(2))
  queue.move(ids[0], :at(1))
  expect queue.ids() == ids

  timeline = queue.resolve((_, _, _) => false)
  expect timeline.placed.map(placed => placed.payload) == ["a", "b"]
}

test "a mark is off by default, can be put on and taken off, and stays through other edits" {
  var queue = Queue<Text>.new(0)
  on = queue.insert("on", :at(100))
  shoot = queue.insert("shoot", :after(on, 10))
  off = queue.insert("off", :after(on, 90), is_essential: true)
  expect queue.ids().map(id => queue.command(id).is_essential) == [false, false, true]

  queue.move(off, :after(shoot, 5))
  queue.set_slack(off, 3)
  queue.set_essential(shoot, true)
  expect queue.ids().map(id => queue.command(id).is_essential) == [false, true, true]

  queue.set_essential(on, false)
  queue.set_essential(off, false)
  queue.move(off, :at(300))
  expect queue.ids().map(id => queue.command(id).is_essential) == [false, true, false]
}

test "an edit that would leave an absolute command essential is refused, for an older reason first" {
  var queue = Queue<Text>.new(0)
  on = queue.insert("on", :at(100))
  off = queue.insert("off", :after(on, 90), is_essential: true)
  expect queue.insert("new", :at(300), is_essential: true) fails :absolute_essential
  expect queue.set_essential(on, true) fails :absolute_essential
  expect queue.move(off, :at(300)) fails :absolute_essential
  expect queue.insert("new", :at(-1), is_essential: true) fails :before_horizon(-1, 0)
  expect queue.move(off, :at(-1)) fails :before_horizon(-1, 0)
  expect queue.ids() == [on, off]
  expect queue.get(on)?.is_essential == false and queue.get(off)?.tag == :after(on, 90)

  _ = queue.delete(on)
  expect queue.set_essential(on, true) fails :unknown_command
}

expect "{Refusal.absolute_essential}" == "a command with an absolute tag can't be essential"
