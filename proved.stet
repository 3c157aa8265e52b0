// This file is only here for its proofs. A generic function is proved for the types and functions
// that it's given, so this gives `resolve` the least helpful lookup there is: one that may answer
// anything, change its mind between two calls, or fail.

import ./cmdqueue { Queue, Tick, Timeline }

pub port MissionRules {
  outranks(challenger: Str, holder: Str, tick: Tick) readonly -> Bool fails NoRule
}

pub data NoRule {}

pub fn resolve_by_any_answers(queue: Queue<Text>) -> Timeline<Text> {
  claim never panics

  queue.resolve((challenger, holder, tick) => MissionRules.outranks(challenger, holder, tick))
}
