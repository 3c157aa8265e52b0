// Follows README.md's steps for rebuilding a queue. Each command's name is its key.

import cmdqueue { Queue, Ticks }
import ./helpers { Job, Load }

// A command whose anchor comes later in the order, and so has yet to be moved and marked.
type Unfinished { name: Text, anchor: Text, offset: Ticks, is_essential: Bool }

fn rebuilt(saved: Queue<Job>) -> Load {
  var load = Load { queue: Queue.new(saved.horizon) }, unfinished = List<Unfinished>()
  load.at("stand-in", 0, saved.horizon)
  for id in saved.ids() {
    command = saved.get(id) else panic("it's listed")
    :after(anchor_id, offset) = command.tag else {
      load.insert(command.payload, command.tag, command.slack, command.is_essential)
      continue
    }

    anchor = saved.get(anchor_id)?.payload.name else "stand-in"
    if load.ids.has(anchor) {
      load.insert(command.payload, load.after(anchor, offset), command.slack, command.is_essential)
    } else {
      load.insert(command.payload, :at(saved.horizon), command.slack, is_essential: false)
      unfinished.push(Unfinished {
        name: command.payload.name,
        anchor,
        offset,
        is_essential: command.is_essential,
      })
    }
  }

  for command in unfinished {
    load.move(command.name, load.after(command.anchor, command.offset))
    load.queue.set_essential(load.ids[command.name], command.is_essential)
  }

  load.delete("stand-in")
  load
}

test "a rebuilt queue gives the same answer, even if an anchor comes later or was deleted" {
  var load = Load {}
  load.at("old", 5, 10)
  load.at("off", 5, 10)
  load.optional("stow", 5, "old", 5)
  load.at("on", 5, 100, slack: 5)
  load.at("burn", 9, 190)
  load.move("off", load.after("on", 90))
  load.queue.set_essential(load.ids["off"], true)
  load.delete("old")
  for either in [load, rebuilt(load.queue)] {
    either.expect_answer(
      "on@101 burn@190 off@191",
      bumped: "stow has no anchor",
      set_back: "on +1, as off lost 190 to burn",
    )
  }
}
