// Plans a flyby's command load, with one clock tick to the second, and then replans it when the
// camera's pass moves.

import cmdqueue { Id, Queue, Tick }

type Subsystem = propulsion | radio | camera | thermal
data Telecommand { name: Text, subsystem: Subsystem, is_critical: Bool = false }

const flyby_start = 2_000

// Criticality comes first. After that, the radio has priority in cruise and the camera in the
// flyby.
fn rank(command: Telecommand, tick: Tick) -> (Bool, Bool) {
  favored: Subsystem = if tick < flyby_start { :radio } else { :camera }
  (command.is_critical, command.subsystem == favored)
}

fn name_of(queue: Queue<Telecommand>, id: Id<Telecommand>) -> Str {
  queue.get(id)?.payload.name else panic("a reason only names queued commands")
}

fn print_load(title: Str, queue: Queue<Telecommand>) {
  timeline =
    queue.resolve((challenger, holder, tick) => rank(challenger, tick) > rank(holder, tick))
  Console.print(title)
  for placed in timeline.placed { Console.print("    {placed.tick}  {placed.payload.name}") }
  for bumped in timeline.bumped {
    why = match bumped.reason {
      :no_free_tick(tick, holder) => "lost tick {tick} to {name_of(queue, holder)}"
      :anchor_bumped(anchor) => "hangs off {name_of(queue, anchor)}, which was bumped"
      :anchor_deleted => "hangs off a command that was deleted"
      :past_end_of_clock => "falls after the clock's last tick"
      :withdrawn => "was withdrawn, since a command that's essential to it had no room"
    }

    Console.print("  bumped  {bumped.payload.name}: {why}")
  }
}

fn main() {
  var queue = Queue<Telecommand>.new(horizon: 1_000)
  _ = queue.insert(
    Telecommand { name: "trim burn", subsystem: :propulsion, is_critical: true },
    :at(1_500),
  )
  _ = queue.insert(Telecommand { name: "downlink", subsystem: :radio }, :at(2_100), slack: 30)
  camera_on = queue.insert(Telecommand { name: "camera on", subsystem: :camera }, :at(1_500))
  camera_off = queue.insert(
    Telecommand { name: "camera off", subsystem: :camera },
    :after(camera_on, 90),
    slack: 5,
    is_essential: true,
  )
  print_load("First draft", queue)

  queue.move(camera_on, :at(2_100))
  print_load("With the camera moved into the flyby", queue)

  _ = queue.insert(Telecommand { name: "heater on", subsystem: :thermal }, :at(900)) catch refusal {
    Console.print("Refused: {refusal}")
  }

  queue.move(camera_on, :after(camera_off, 10)) catch refusal {
    Console.print("Refused: {refusal}")
  }
}
