// This file is only here for its proofs. A generic function is proved for the types and functions
// that it's given, so this gives `resolve` lookups about which as little as possible is known. Each
// pub function states one law:
//
//   resolve_by_any_answers    `resolve` never panics, and fails only if the lookup does
//   resolve_respecting_ranks  the highest ranked command gets each tick
//   resolve_both              twin queues, which hold the same commands, resolve alike
//   resolve_around_advance    an advance changes no answer

part proofs/ranks, proofs/twin_contests, proofs/twin_rounds, proofs/twin_timelines

import ./cmdqueue {
  Answers, Contest, Id, Question, Queue, Reason, Round, Rounds, SetBack, Tag, Tick, Timeline,
  delay_of, highest_rank_wins, setbacks_after, setbacks_of, ticks_of, times_set_back, were_given,
}

// It may answer anything, change its mind between two calls, or fail.
pub port MissionRules {
  outranks(challenger: Str, holder: Str, tick: Tick) readonly -> Bool fails NoRule
}

pub data NoRule {}

pub fn resolve_by_any_answers(queue: Queue<Text>) -> Timeline<Text> {
  claim never panics

  // The claims of `resolve` know the lookup by the calls of `ask`. Those are the real questions,
  // all of them, with the real answers.
  claim every question: Question<Text> {
    Question { challenger, holder, tick } = question
    every answer: Bool {
      (MissionRules.outranks(challenger, holder, tick) returned answer)
        == (cmdqueue.ask<Text>(challenger, holder, tick, _) returned answer)
    }
  }

  // It fails only if the lookup does, and then asks nothing more.
  claim fails == MissionRules.outranks failed _
  claim before MissionRules.outranks { not MissionRules.outranks failed _ }

  queue.resolve((challenger, holder, tick) => MissionRules.outranks(challenger, holder, tick))
}

pub port Ranks {
  // Any rank at all for each command, which may change from tick to tick.
  of(command: Int, tick: Tick) pure -> Int
}

// The harm that the package is there to prevent: a command never loses a tick to a lower-ranked
// one, nor to an equal that comes after it.
//
// This and the two functions below are one call of `resolve`, and each adds one fact to the next.
// They're apart because the prover is far slower with those claims on a single function. This one
// lists the answers that ranks give, and shows that a winner by those is the highest ranked.
pub fn resolve_respecting_ranks(queue: Queue<Int>) -> Timeline<Int> {
  claim respects_ranks(queue, result)

  timeline = resolve_matching_answers_to_ranks(queue)
  proof {
    answers = answers_up_to(int_max, int_max, int_max)
    prove every cmdqueue.ask<Int>(challenger, holder, tick, _) returned answer {
      ranks_higher(challenger, holder, tick) returned answer
    }

    prove every cmdqueue.ask<Int>(challenger, holder, tick, _) returned answer {
      answer == (Ranks.of(challenger, tick) > Ranks.of(holder, tick))
    }

    // So the claims of `resolve` apply to these answers.
    prove were_given(answers)
    ranks_are_kept(queue, timeline, answers)
  }

  timeline
}

// Adds that each answer came from comparing ranks. Proving that follows the closure through the
// loops of `resolve`.
fn resolve_matching_answers_to_ranks(queue: Queue<Int>) -> Timeline<Int> {
  claim every challenger: Int {
    every holder: Int {
      every tick: Tick {
        every answer: Bool {
          (ranks_higher(challenger, holder, tick) returned answer)
            == (cmdqueue.ask<Int>(challenger, holder, tick, _) returned answer)
        }
      }
    }
  }

  claim every ranks_higher(challenger, holder, tick) returned answer {
    answer == (Ranks.of(challenger, tick) > Ranks.of(holder, tick))
  }

  claim every answers: Answers<Int> {
    if were_given(answers) { gives_ticks_to_winners(queue, result, answers) }
  }

  resolve_giving_ticks_to_winners(queue)
}

// Says that each tick goes to the winner of its contest. That needs only the claims of `resolve`,
// and not its loops.
fn resolve_giving_ticks_to_winners(queue: Queue<Int>) -> Timeline<Int> {
  claim every answers: Answers<Int> {
    if were_given(answers) { gives_ticks_to_winners(queue, result, answers) }
  }

  queue.resolve((challenger, holder, tick) => ranks_higher(challenger, holder, tick))
}

pub spec fn respects_ranks(queue: Queue<Int>, timeline: Timeline<Int>) -> Bool {
  every placed in timeline.placed {
    contest = timeline.contest(queue, placed.tick)
    every rival: Id<Int> {
      if rival != placed.id and contest.is_entrant(rival) and queue.get(rival) is some(command) {
        lead = Ranks.of(placed.payload, placed.tick) - Ranks.of(command.payload, placed.tick)
        lead > 0 or (lead == 0 and contest.wins_tie(placed.id, rival))
      }
    }
  }
}

fn ranks_higher(challenger: Int, holder: Int, tick: Tick) -> Bool {
  Ranks.of(challenger, tick) > Ranks.of(holder, tick)
}

// Two queues that hold the same commands give the same timeline and the same report, whatever edits
// led to each, if the lookup gives the same answer whenever it's asked the same question.
pub fn resolve_both(a: Queue<Text>, b: Queue<Text>) -> (Timeline<Text>, Timeline<Text>) {
  claim if succeeds {
    every pairs: SpecMap<Id<Text>, Id<Text>> {
      every answers: Answers<Text> {
        twins = Twins { a, b, pairs }
        if twins.hold_the_same() and were_given(answers) { twins.are_alike(result.0, result.1) }
      }
    }
  }

  first = a.resolve((challenger, holder, tick) => MissionRules.outranks(challenger, holder, tick))
  second = b.resolve((challenger, holder, tick) => MissionRules.outranks(challenger, holder, tick))
  proof resolutions_are_alike(a, b, first, second)
  (first, second)
}

// An advance isn't a replan. Whether or not it's refused, the queue gives the same timeline and the
// same report after it, if the lookup gives the same answer whenever it's asked the same question.
pub fn resolve_around_advance(queue: Queue<Text>, tick: Tick) -> (Timeline<Text>, Timeline<Text>) {
  claim if succeeds {
    every answers: Answers<Text> {
      if were_given(answers) { result.0 == result.1 }
    }
  }

  var advanced = copy queue
  advanced.advance_horizon(tick) catch _ {}

  // With no pairs, each command is its own twin.
  prove Twins { a: queue, b: advanced, pairs: SpecMap<Id<Text>, Id<Text>>() }.hold_the_same()
  resolve_both(queue, advanced)
}

// Pairs each command of one queue with its twin in another. Twins can have different ids, since an
// id depends on what was inserted and deleted before.
pub spec data Twins { a: Queue<Text>, b: Queue<Text>, pairs: SpecMap<Id<Text>, Id<Text>> }

pub spec fn Twins.of(self, x: Id<Text>) -> Id<Text> { @pairs.get(x) else x }

pub spec fn Twins.are(self, x: Id<Text>, y: Id<Text>) -> Bool {
  @a.get(x) is not none and @of(x) == y
}

// True if the queues hold the same commands, in the same order of inserts.
pub spec fn Twins.hold_the_same(self) -> Bool {
  (every x: Id<Text> {
    if @a.get(x) is some(command) {
      @b.get(@of(x)) is some(twin)
        and command.payload == twin.payload
        and command.slack == twin.slack
        and command.is_essential == twin.is_essential
        and @are_same_tag(command.tag, twin.tag)
    }
  })
    and (every y: Id<Text> {
      @b.get(y) is none or any x: Id<Text> { @are(x, y) }
    })
    and every x: Id<Text> {
      every later: Id<Text> {
        if @a.is_older(x, later) { @b.is_older(@of(x), @of(later)) }
      }
    }
}

pub spec fn Twins.are_same_tag(self, tag: Tag<Text>, twin: Tag<Text>) -> Bool {
  match tag {
    :at(_) => twin == tag
    :after(x, offset) => twin is :after(y, same)
      and same == offset
      and (@are(x, y) or (@a.get(x) is none and @b.get(y) is none))
  }
}

pub spec fn Twins.are_alike(self, first: Timeline<Text>, second: Timeline<Text>) -> Bool {
  opaque
  first.placed.size == second.placed.size
    and (every i, placed in first.placed {
      twin = second.placed[i]
      @are(placed.id, twin.id) and placed.payload == twin.payload and placed.tick == twin.tick
    })
    and first.bumped.size == second.bumped.size
    and (every i, bumped in first.bumped {
      twin = second.bumped[i]
      @are(bumped.id, twin.id)
        and bumped.payload == twin.payload
        and @are_same_reason(bumped.reason, twin.reason)
    })
    and first.set_back.size == second.set_back.size
    and every i, setback in first.set_back { @are_same_setback(setback, second.set_back[i]) }
}

pub spec fn Twins.are_same_setback(self, setback: SetBack<Text>, twin: SetBack<Text>) -> Bool {
  @are(setback.id, twin.id)
    and setback.payload == twin.payload
    and setback.delay == twin.delay
    and setback.is_withdrawn == twin.is_withdrawn
    and @are(setback.failed, twin.failed)
    and @are_same_reason(setback.reason, twin.reason)
}

pub spec fn Twins.are_same_reason(self, reason: Reason<Text>, twin: Reason<Text>) -> Bool {
  match reason {
    :no_free_tick(tick, x) => twin is :no_free_tick(same, y) and same == tick and @are(x, y)
    :anchor_bumped(x) => twin is :anchor_bumped(y) and @are(x, y)
    :anchor_deleted | :past_end_of_clock | :withdrawn => twin == reason
  }
}
