// Why no edit makes an anchor chain loop. None of this is compiled.

part of cmdqueue

spec fn relinks_only<T: Owned>(
  before: IdMap<Command<T>>,
  after: IdMap<Command<T>>,
  edited: Id<T>,
) -> Bool {
  every other: Id<T> {
    other == edited or next_link(after, other) == next_link(before, other)
  }
}

// A new loop would have to pass through the edited command, and so lead there from its new anchor.
proof fn edit_makes_no_loop<T: Owned>(
  before: IdMap<Command<T>>,
  after: IdMap<Command<T>>,
  edited: Id<T>,
) {
  require relinks_only(before, after, edited)

  spec is_safe = if next_link(after, edited) is some(anchor) {
    not leads_to(before, anchor, edited)
  } else {
    true
  }

  claim if has_no_loop(before) and is_safe { has_no_loop(after) }

  if has_no_loop(before) and is_safe {
    prove every id: Id<T> {
      every steps: Size {
        if next_link(after, id) is some(anchor) { up_chain(after, anchor, steps) != id }
      }
    } by {
      if next_link(after, id) is some(anchor) {
        steps_add_up(after, id, 1, steps)

        // A loop that misses the edited command was there before. One that hits it starts there
        // too.
        chain_differs_only_after(before, after, edited, id, steps + 1)
        prove every hit in 0..=steps {
          up_chain(after, id, hit) != edited or up_chain(after, id, steps + 1) != id
        } by {
          steps_add_up(after, id, hit, steps + 1)
          steps_add_up(after, id, steps + 1, hit)
          steps_add_up(after, edited, 1, steps)
          if next_link(after, edited) is some(new_anchor) {
            chain_differs_only_after(before, after, edited, new_anchor, steps)
          }
        }
      }
    }
  }
}

// Nothing hangs off a new command, unless it has been given a deleted anchor's id.
proof fn insert_makes_no_loop<T: Owned>(
  before: IdMap<Command<T>>,
  after: IdMap<Command<T>>,
  inserted: Id<T>,
) {
  require relinks_only(before, after, inserted) and next_link(after, inserted) != inserted
  claim if has_no_loop(before) and every id: Id<T> { next_link(before, id) != inserted } {
    has_no_loop(after)
  }

  edit_makes_no_loop(before, after, inserted)
}

proof fn chain_differs_only_after<T: Owned>(
  before: IdMap<Command<T>>,
  after: IdMap<Command<T>>,
  edited: Id<T>,
  start: Id<T>,
  steps: Int,
) {
  require relinks_only(before, after, edited) and steps >= 0
  claim up_chain(after, start, steps) == up_chain(before, start, steps) or any hit in 0..steps {
    up_chain(after, start, hit) == edited and up_chain(before, start, hit) == edited
  }

  if steps > 0 {
    chain_differs_only_after(before, after, edited, start, steps - 1)
  }
}

proof fn steps_add_up<T: Owned>(commands: IdMap<Command<T>>, start: Id<T>, first: Int, more: Int) {
  require first >= 0 and more >= 0
  claim if up_chain(commands, start, first) is some(link) {
    up_chain(commands, start, first + more) == up_chain(commands, link, more)
  } else {
    up_chain(commands, start, first + more) is none
  }

  if more > 0 { steps_add_up(commands, start, first, more - 1) }
}

// A chain that doesn't loop has no command twice, so it can't be longer than the queue.
proof fn chain_ends<T: Owned>(commands: IdMap<Command<T>>, start: Id<T>) {
  spec size = commands.values.size

  claim if has_no_loop(commands) { up_chain(commands, start, size + 1) is none }

  if has_no_loop(commands) and up_chain(commands, start, size + 1) is not none {
    prove every steps in 0..=size {
      up_chain(commands, start, steps) is some(link) and commands.has(link)
    } by {
      steps_add_up(commands, start, steps + 1, size - steps)
    }

    prove every j in 0..=size {
      every i in 0..j { up_chain(commands, start, i) != up_chain(commands, start, j) }
    } by {
      steps_add_up(commands, start, i + 1, j - i - 1)
    }

    pigeonhole_in_range(
      range_list(0, size + 1),
      steps => position(commands, up_chain(commands, start, steps)),
      0,
      size,
    )
  }
}

spec fn position<T: Owned>(commands: IdMap<Command<T>>, link: Id<T>?) -> Int {
  if link is some(id) and commands.has(id) { commands.position_of(id) } else { -1 }
}
