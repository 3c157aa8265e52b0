import cmdqueue { Queue, Tick, Ticks }
import ./helpers { Job, Load, by_rank, camera_and_burn, job }

test "a delay saves an activity, and leaves the queue as it was" {
  load = camera_and_burn(slack: 5)
  for _ in 0..2 {
    load.expect_answer(
      "ping@100 on@101 burn@190 off@191",
      set_back: "on +1, as off lost 190 to burn",
    )
    on = load.queue.get(load.ids["on"])
    expect on?.tag == :at(100) and on?.slack == 5
  }
}

test "a head with no slack is withdrawn, unless its follower is unmarked" {
  var load = camera_and_burn(slack: 0)
  load.expect_answer(
    "ping@100 burn@190",
    bumped: "on is withdrawn; off went with on",
    set_back: "on +0, as off lost 190 to burn",
  )

  load.queue.set_essential(load.ids["off"], false)
  load.expect_answer("on@100 burn@190", bumped: "off lost 190 to burn; ping lost 100 to on")
}

test "a chain is delayed for its essential steps, and not for an optional one" {
  var load = Load {}
  load.at("on", 5, 100, slack: 3)
  load.essential("shoot", 5, "on", 10)
  load.essential("off", 5, "shoot", 10)
  load.optional("extra", 5, "on", 30)
  load.at("burn1", 9, 120)
  load.at("burn2", 9, 121)
  load.at("burn3", 9, 132)
  load.at("ping", 1, 102, slack: 1)
  load.expect_answer(
    "on@102 ping@103 shoot@112 burn1@120 burn2@121 off@122 burn3@132",
    bumped: "extra lost 132 to burn3",
    set_back: "on +2, as off lost 121 to burn2",
  )
}

test "a doomed activity takes nobody with it" {
  var load = Load {}
  load.at("A", 8, 10)
  load.essential("a1", 8, "A", 90)
  load.essential("a2", 8, "A", 190)
  load.at("B", 5, 20)
  load.essential("b1", 5, "B", 80)
  load.essential("b2", 5, "B", 130)
  load.at("C", 2, 30)
  load.essential("c1", 2, "C", 120)
  load.at("burn", 9, 200)
  load.expect_answer(
    "B@20 b1@100 b2@150 burn@200",
    bumped: "A is withdrawn; a1 went with A; a2 went with A; C is withdrawn; c1 went with C",
    set_back: "A +0, as a2 lost 200 to burn; C +0, as c1 lost 150 to b2",
  )
}

test "of two activities that break each other, the later is set back" {
  var load = Load {}
  load.at("A", 5, 10)
  load.essential("a1", 9, "A", 40)
  load.essential("a2", 1, "A", 50)
  load.at("B", 5, 20)
  load.essential("b1", 1, "B", 30)
  load.essential("b2", 9, "B", 40)
  load.expect_answer(
    "A@10 a1@50 a2@60",
    bumped: "B is withdrawn; b1 went with B; b2 went with B",
    set_back: "B +0, as b1 lost 50 to a1",
  )
}

test "the later of two heads is the one that's placed later, whatever their tags" {
  var load = Load {}
  load.at("burn", 9, 10)
  load.at("A", 5, 10, slack: 2)
  load.essential("a1", 9, "A", 38)
  load.essential("a2", 1, "A", 48)
  load.at("B", 6, 11)
  load.essential("b1", 1, "B", 39)
  load.essential("b2", 9, "B", 49)
  load.expect_answer(
    "burn@10 B@11 b1@50 b2@60",
    bumped: "A is withdrawn; a1 went with A; a2 went with A",
    set_back: "A +0, as a2 lost 60 to b2",
  )
}

test "an activity inside another waits for it" {
  var load = Load {}
  load.at("power", 5, 100, slack: 1)
  load.essential("unpower", 5, "power", 100)
  load.optional("open", 5, "power", 10)
  load.essential("close", 5, "open", 10)
  load.at("burn1", 9, 120)
  load.at("burn2", 9, 200)
  load.expect_answer(
    "power@101 open@111 burn1@120 close@121 burn2@200 unpower@201",
    set_back: "power +1, as unpower lost 200 to burn2",
  )
}

test "an activity that lost its tick to a broken one inside it keeps its place" {
  var load = Load {}
  load.at("power", 5, 100)
  load.essential("unpower", 5, "power", 10)
  load.optional("open", 9, "power", 10)
  load.essential("close", 5, "open", 10)
  load.at("burn", 9, 120)
  load.expect_answer(
    "power@100 unpower@110 burn@120",
    bumped: "open is withdrawn; close went with open",
    set_back: "open +0, as close lost 120 to burn",
  )
}

// Once heater is delayed it takes power's tick, and so frees the one that shut wanted.
test "a setback stands when its cause goes away, even if the head's anchor goes too" {
  var load = Load {}
  load.at("power", 1, 101)
  load.optional("blink", 9, "power", 49)
  load.optional("open", 5, "power", 10)
  load.essential("close", 5, "open", 39)
  load.at("lid", 5, 20)
  load.essential("shut", 5, "lid", 130)
  load.at("heater", 5, 100, slack: 1)
  load.essential("cool", 5, "heater", 100)
  load.at("burn", 9, 200)
  load.expect_answer(
    "heater@101 burn@200 cool@201",
    bumped: "power lost 101 to heater; blink went with power; open is withdrawn; "
      + "close went with open; lid is withdrawn; shut went with lid",
    set_back: "open +0, as close lost 150 to blink; lid +0, as shut lost 150 to blink; "
      + "heater +1, as cool lost 200 to burn",
  )
}

test "an activity that can never fit is withdrawn after 50 delays" {
  var load = Load {}
  load.at("on", 5, 100, slack: 1_000_000)
  load.essential("x", 5, "on", 10)
  load.essential("y", 5, "on", 10)
  load.expect_answer(
    "",
    bumped: "on is withdrawn; x went with on; y went with on",
    set_back: "on +50, as y lost 160 to x",
  )
}

test "a refused edit changes no answer, and a mark follows its command to a new anchor" {
  var load = camera_and_burn(slack: 0)
  before = load.queue.resolve(by_rank)
  off = load.ids["off"]
  burn = load.ids["burn"]
  expect load.queue.insert(job("new"), :at(300), is_essential: true) fails :absolute_essential
  expect load.queue.set_essential(burn, true) fails :absolute_essential
  expect load.queue.move(off, :at(300)) fails :absolute_essential
  expect load.queue.move(off, :at(-1)) fails :before_horizon(-1, 0)
  expect load.queue.resolve(by_rank) == before

  load.queue.move(off, :after(burn, 5))
  expect load.queue.get(off)?.is_essential == true
  load.expect_answer("on@100 burn@190 off@195", bumped: "ping lost 100 to on")

  load.delete("burn")
  load.expect_answer("on@100", bumped: "off has no anchor; ping lost 100 to on")
}

test "an activity runs without an essential command that's deleted, and what hung off that" {
  var load = Load {}
  load.at("on", 5, 100)
  load.essential("shoot", 5, "on", 10)
  load.essential("off", 5, "shoot", 10)
  load.delete("shoot")
  load.expect_answer("on@100", bumped: "off has no anchor")
}

test "a delayed head that finds no room is bumped for its delayed tick, with less slack" {
  var load = camera_and_burn(slack: 2)
  load.at("burn2", 9, 101)
  load.at("burn3", 9, 102)
  load.expect_answer(
    "ping@100 burn2@101 burn3@102 burn@190",
    bumped: "on lost 101 to burn2; off went with on",
    set_back: "on +1, as off lost 190 to burn",
  )
}

test "no head is delayed past the clock's last tick" {
  last = Int.max_value()
  var load = Load {}
  load.at("on", 5, last - 2, slack: 10)
  load.essential("off", 5, "on", 3)
  load.expect_answer(
    "",
    bumped: "on is withdrawn; off went with on",
    set_back: "on +2, as off is past the clock",
  )
}

test "a head with the largest offset can still be delayed, if its anchor is early enough" {
  last = Int.max_value()
  var load = Load { queue: Queue.new(-100) }
  load.at("epoch", 5, -100)
  load.optional("on", 5, "epoch", last, slack: 1)
  load.essential("off", 5, "on", 10)
  load.at("burn", 9, last - 90)
  load.expect_answer(
    "epoch@-100 on@{last - 99} burn@{last - 90} off@{last - 89}",
    set_back: "on +1, as off lost {last - 90} to burn",
  )
}

type NoRule {}

test "a lookup that fails in a later round fails the resolve" {
  load = camera_and_burn(slack: 5)
  var queue = load.queue
  _ = queue.insert(job("late"), :at(101))
  expect queue.resolve((challenger, holder, tick) => {
    if tick == 101 { fail NoRule {} }
    by_rank(challenger, holder, tick)
  }) fails NoRule {}
}

// "on" shifts to 160, behind a table upload, so "off" meets the first of the burns.
fn behind_an_upload(slack: Ticks, burns: Size) -> Load {
  var load = Load {}
  load.at("on", 5, 100, slack)
  load.essential("off", 5, "on", 90)
  for tick in 250..250 + burns { load.at("burn{tick}", 9, tick) }
  for tick in 100..160 { load.at("row{tick}", 9, tick) }
  load
}

// Lists commands that are named for their ticks, as in "row1@1 row2@2".
fn run_of(name: Str, first: Tick, last: Tick) -> Text {
  List.filled_by(last - first + 1, i => "{name}{first + i}@{first + i}").join(" ")
}

test "a head that has shifted is delayed from where it was placed" {
  behind_an_upload(slack: each(1_000, 61), burns: 1).expect_answer(
    "{run_of("row", 100, 159)} on@161 burn250@250 off@251",
    set_back: "on +61, as off lost 250 to burn250",
  )
}

test "a head that has shifted to the end of its slack is withdrawn with no delay" {
  behind_an_upload(slack: 60, burns: 1).expect_answer(
    "{run_of("row", 100, 159)} burn250@250",
    bumped: "on is withdrawn; off went with on",
    set_back: "on +0, as off lost 250 to burn250",
  )
}

test "a head can be delayed 50 times, however many ticks that comes to" {
  behind_an_upload(slack: 1_000, burns: 50).expect_answer(
    "{run_of("row", 100, 159)} on@210 {run_of("burn", 250, 299)} off@300",
    set_back: "on +110, as off lost 299 to burn299",
  )
  behind_an_upload(slack: 1_000, burns: 51).expect_answer(
    "{run_of("row", 100, 159)} {run_of("burn", 250, 300)}",
    bumped: "on is withdrawn; off went with on",
    set_back: "on +110, as off lost 300 to burn300",
  )
}

test "a relative head that has shifted is delayed from where it was placed" {
  var load = Load {}
  load.at("power", 5, 100)
  load.optional("open", 5, "power", 10, slack: 5)
  load.essential("close", 5, "open", 20)
  load.at("trim1", 9, 110)
  load.at("trim2", 9, 111)
  load.at("burn", 9, 132)
  load.at("ping", 0, 113, slack: 1)
  load.expect_answer(
    "power@100 trim1@110 trim2@111 open@113 ping@114 burn@132 close@133",
    set_back: "open +3, as close lost 132 to burn",
  )
}

test "a delayed head doesn't go back to a tick that it shifted past, even one that it would win" {
  var load = Load {}
  load.at("on", 5, 100, slack: 3)
  load.essential("off", 5, "on", 90)
  load.at("trim", 9, 100)
  load.at("ping", 0, 101)
  load.at("burn", 9, 192)
  load.expect_answer(
    "trim@100 ping@101 on@103 burn@192 off@193",
    set_back: "on +3, as off lost 192 to burn",
  )

  load.queue.set_slack(load.ids["on"], 2)
  load.expect_answer(
    "trim@100 ping@101 burn@192",
    bumped: "on is withdrawn; off went with on",
    set_back: "on +0, as off lost 192 to burn",
  )
}

test "a head that has shifted to the clock's last tick is withdrawn with no delay" {
  last = Int.max_value()
  var load = Load {}
  load.at("on", 5, last - 1, slack: 9)
  load.essential("off", 5, "on", 1)
  load.at("trim", 9, last - 1)
  load.expect_answer(
    "trim@{last - 1}",
    bumped: "on is withdrawn; off went with on",
    set_back: "on +0, as off is past the clock",
  )
}

test "a relative head keeps its delay when its anchor is delayed too" {
  var load = Load {}
  load.at("power", 5, 100, slack: 1)
  load.essential("unpower", 5, "power", 100)
  load.optional("open", 5, "power", 10, slack: 5)
  load.essential("close", 5, "open", 20)
  load.at("heater", 5, 50, slack: 1)
  load.essential("cool", 7, "heater", 149)
  load.at("burn1", 9, 130)
  load.at("burn2", 9, 199)
  load.expect_answer(
    "heater@51 power@101 open@112 burn1@130 close@132 burn2@199 cool@200 unpower@201",
    set_back: "power +1, as unpower lost 200 to cool; open +1, as close lost 130 to burn1; "
      + "heater +1, as cool lost 199 to burn2",
  )
}

test "the tick that a withdrawn head frees goes to an earlier loser" {
  var load = Load {}
  load.at("trim1", 9, 100)
  load.at("trim2", 9, 101)
  load.at("ping", 0, 100, slack: 2)
  load.at("on", 5, 102)
  load.essential("off", 5, "on", 90)
  load.at("burn", 9, 192)
  load.expect_answer(
    "trim1@100 trim2@101 ping@102 burn@192",
    bumped: "on is withdrawn; off went with on",
    set_back: "on +0, as off lost 192 to burn",
  )
}

test "of two failures the earlier insert is reported, and the withdrawn head holds the horizon up" {
  var load = Load {}
  load.at("on", 5, 100)
  load.essential("off", 5, "on", 90)
  load.essential("shoot", 5, "on", 10)
  load.at("trim", 9, 110)
  load.at("burn", 9, 190)
  load.expect_answer(
    "trim@110 burn@190",
    bumped: "on is withdrawn; off went with on; shoot went with on",
    set_back: "on +0, as off lost 190 to burn",
  )

  expect load.queue.advance_horizon(105) fails :strands_command(100, 105)
  load.delete("on")
  load.queue.advance_horizon(105)
  load.expect_answer("trim@110 burn@190", bumped: "off has no anchor; shoot has no anchor")
}

fn rank_in_phase(command: Job, tick: Tick) -> Int {
  if command.name == "off" and tick >= 191 { 9 } else { command.rank }
}

test "a delay can take a follower into a phase where it ranks higher" {
  var load = Load {}
  load.at("on", 5, 100, slack: 5)
  load.essential("off", 1, "on", 90)
  load.at("dump1", 5, 190)
  load.at("dump2", 5, 191)
  load.expect_timeline(
    load.queue.resolve((a, b, tick) => rank_in_phase(a, tick) > rank_in_phase(b, tick)),
    "on@101 dump1@190 off@191",
    bumped: "dump2 lost 191 to off",
    set_back: "on +1, as off lost 190 to dump1",
  )
}

test "a command whose anchor was deleted can be marked, and then needs unmarking to be absolute" {
  var load = Load {}
  load.at("on", 5, 100)
  load.optional("shoot", 5, "on", 10)
  load.essential("off", 5, "shoot", 10)
  load.delete("on")
  load.queue.set_essential(load.ids["shoot"], true)
  load.expect_answer("", bumped: "shoot has no anchor; off went with shoot")

  expect load.move("shoot", :at(300)) fails :absolute_essential
  load.queue.set_essential(load.ids["shoot"], false)
  load.move("shoot", :at(300))
  load.expect_answer("shoot@300 off@310")
}
