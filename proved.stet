// This file is only here for its proofs. A generic function is proved for the types and functions
// that it's given, so this gives `resolve` the least helpful lookup there is: one that may answer
// anything, change its mind between two calls, or fail.

import ./cmdqueue { Question, Queue, Tick, Timeline }

pub port MissionRules {
  outranks(challenger: Str, holder: Str, tick: Tick) readonly -> Bool fails NoRule
}

pub data NoRule {}

pub fn resolve_by_any_answers(queue: Queue<Text>) -> Timeline<Text> {
  claim never panics

  // The claims of `resolve` know the lookup by the calls of `ask`. Those are the real questions,
  // all of them, with the real answers.
  claim every question: Question<Text> {
    Question { challenger, holder, tick } = question
    every answer: Bool {
      (MissionRules.outranks(challenger, holder, tick) returned answer)
        == (cmdqueue.ask<Text>(challenger, holder, tick, _) returned answer)
    }
  }

  // It fails only if the lookup does, and then asks nothing more.
  claim fails == MissionRules.outranks failed _
  claim before MissionRules.outranks { not MissionRules.outranks failed _ }

  queue.resolve((challenger, holder, tick) => MissionRules.outranks(challenger, holder, tick))
}
