import cmdqueue { Queue }
import ./helpers { Job, Load, by_rank, job }

test "moving an anchor moves everything that hangs off it" {
  var load = Load {}
  load.at("on", 0, 100)
  load.optional("off", 0, "on", 90)
  load.optional("stow", 0, "off", 5)
  load.optional("shoot", 0, "on", 30)
  load.expect_answer("on@100 shoot@130 off@190 stow@195")

  load.move("on", :at(20))
  load.expect_answer("on@20 shoot@50 off@110 stow@115")
}

test "an offset counts from where the anchor ends up, and not from its tag" {
  var load = Load {}
  load.at("on", 0, 100, slack: 5)
  load.optional("off", 0, "on", 90)
  load.at("burn", 9, 100)
  load.expect_answer("burn@100 on@101 off@191")
}

test "a relative command wins or loses a clash like any other" {
  var load = Load {}
  load.at("on", 0, 100)
  load.optional("off", 5, "on", 90, slack: 1)
  load.at("ping", 1, 190, slack: 2)
  load.expect_answer("on@100 off@190 ping@191")

  load.at("burn", 9, 190)
  load.expect_answer("on@100 burn@190 off@191 ping@192")
}

test "a bumped anchor takes its whole chain with it" {
  var load = Load {}
  load.at("on", 0, 100)
  load.optional("off", 9, "on", 90)
  load.optional("stow", 9, "off", 5)
  load.at("burn", 5, 100)
  load.expect_answer(
    "burn@100",
    bumped: "on lost 100 to burn; off went with on; stow went with off",
  )
}

test "a deleted anchor's followers are reported until they're moved" {
  var load = Load {}
  load.at("on", 0, 100)
  load.optional("off", 0, "on", 90)
  load.optional("stow", 0, "off", 5)
  load.delete("on")
  load.at("spare", 0, 200)
  load.expect_answer("spare@200", bumped: "off has no anchor; stow went with off")

  expect load.optional("new", 0, "on", 1) fails :unknown_anchor
  expect load.move("spare", load.after("on", 1)) fails :unknown_anchor
  load.move("off", load.after("spare", 90))
  load.expect_answer("spare@200 off@290 stow@295")
}

test "a chain can't loop back on itself, but can be turned round" {
  var load = Load {}
  load.at("a", 0, 10)
  load.optional("b", 0, "a", 1)
  load.optional("c", 0, "b", 1)
  expect load.move("a", load.after(each("a", "b", "c"), 1)) fails :anchor_loop
  load.expect_answer("a@10 b@11 c@12")

  load.move("c", :at(10))
  load.move("b", load.after("c", 1))
  load.move("a", load.after("b", 1))
  load.expect_answer("c@10 b@11 a@12")
}

// The proof that no chain loops takes it on trust that an id is never reused. This test is about
// the ids themselves, so it doesn't go by names.
test "a new command doesn't inherit a deleted anchor's followers, so it can't close a loop" {
  var queue = Queue<Job>.new(0)
  var anchor = queue.insert(job("anchor"), :at(10))
  follower = queue.insert(job("follower"), :after(anchor, 1))
  var issued = Set.of([anchor])
  for _ in 0..1_000 {
    _ = queue.delete(anchor)
    anchor = queue.insert(job("successor"), :after(follower, 1))
    expect not issued.has(anchor)
    issued.add(anchor)
  }

  expect queue.resolve(by_rank).bumped.map(bumped => bumped.reason)
    == [:anchor_deleted, :anchor_bumped(follower)]
  expect queue.move(follower, :after(anchor, 1)) fails :anchor_loop
}

test "an offset of 0 never takes its anchor's tick" {
  var load = Load {}
  load.at("anchor", 0, 10)
  load.optional("follower", 9, "anchor", 0)
  load.expect_answer("anchor@10", bumped: "follower lost 10 to anchor")

  load.queue.set_slack(load.ids["follower"], 2)
  load.optional("later", 9, "anchor", 0, slack: 2)
  load.expect_answer("anchor@10 follower@11 later@12")
}

test "an offset that runs past the end of the clock is reported" {
  var load = Load {}
  load.at("anchor", 0, 1)
  load.optional("last", 0, "anchor", Int.max_value() - 1)
  load.optional("beyond", 0, "anchor", Int.max_value())
  load.expect_answer("anchor@1 last@{Int.max_value()}", bumped: "beyond is past the clock")
}
