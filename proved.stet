// This file is only here for its proofs. A generic function is proved for the types and functions
// that it's given, so this gives `resolve` lookups about which as little as possible is known.

part proofs/ranks

import ./cmdqueue { Answers, Id, Question, Queue, Tick, Timeline, highest_rank_wins, were_given }

// It may answer anything, change its mind between two calls, or fail.
pub port MissionRules {
  outranks(challenger: Str, holder: Str, tick: Tick) readonly -> Bool fails NoRule
}

pub data NoRule {}

pub fn resolve_by_any_answers(queue: Queue<Text>) -> Timeline<Text> {
  claim never panics

  // The claims of `resolve` know the lookup by the calls of `ask`. Those are the real questions,
  // all of them, with the real answers.
  claim every question: Question<Text> {
    Question { challenger, holder, tick } = question
    every answer: Bool {
      (MissionRules.outranks(challenger, holder, tick) returned answer)
        == (cmdqueue.ask<Text>(challenger, holder, tick, _) returned answer)
    }
  }

  // It fails only if the lookup does, and then asks nothing more.
  claim fails == MissionRules.outranks failed _
  claim before MissionRules.outranks { not MissionRules.outranks failed _ }

  queue.resolve((challenger, holder, tick) => MissionRules.outranks(challenger, holder, tick))
}

pub port Ranks {
  // Any rank at all for each command, which may change from tick to tick.
  of(command: Int, tick: Tick) pure -> Int
}

// The harm that the package is there to prevent: a command never loses a tick to a lower-ranked
// one, nor to an equal that comes after it.
pub fn resolve_by_rank(queue: Queue<Int>) -> Timeline<Int> {
  claim respects_ranks(queue, result)

  timeline = queue.resolve((challenger, holder, tick) => ranks_higher(challenger, holder, tick))
  proof {
    answers = answers_up_to(int_max, int_max, int_max)
    prove every cmdqueue.ask<Int>(challenger, holder, tick, _) returned answer {
      answer == ranks_higher(challenger, holder, tick)
    }

    prove were_given(answers)
    ranks_are_kept(queue, timeline, answers)
  }

  timeline
}

pub spec fn respects_ranks(queue: Queue<Int>, timeline: Timeline<Int>) -> Bool {
  every placed in timeline.placed {
    contest = timeline.contest(queue, placed.tick)
    every rival: Id<Int> {
      if rival != placed.id and contest.is_entrant(rival) and queue.get(rival) is some(command) {
        lead = Ranks.of(placed.payload, placed.tick) - Ranks.of(command.payload, placed.tick)
        lead > 0 or (lead == 0 and contest.wins_tie(placed.id, rival))
      }
    }
  }
}

fn ranks_higher(challenger: Int, holder: Int, tick: Tick) -> Bool {
  Ranks.of(challenger, tick) > Ranks.of(holder, tick)
}
