// Why activities.stet judges a round as rounds.stet describes. None of this is compiled.

part of cmdqueue

spec fn Sweep.anchors_come_first(self) -> Bool {
  every id, tick in @ticks {
    if @queue.anchor_of(id) is some(anchor) {
      @ticks.get(anchor) is some(earlier) and earlier < tick
    }
  }
}

spec fn Round.lists_failures(self, ids: [Id<T>]) -> Bool {
  @queue.is_oldest_first(ids) and every id: Id<T> { ids.has(id) == @has_failed(id) }
}

proof fn failures_are_enough_suspects<T: Owned>(was: Sweep<T>, sweep: Sweep<T>) {
  require was.is_finished() and identical(sweep, Sweep { ..was, suspects: sweep.suspects })
  require sweep.round().lists_failures(sweep.suspects)
  claim sweep.is_finished()

  // This step spares a long search.
  prove identical(sweep.round(), was.round())
}

spec fn Sweep.has_whole_chains(self, ids: Set<Id<T>>) -> Bool {
  every id in ids {
    @ticks.has(id) and if @queue.anchor_of(id) is some(anchor) { ids.has(anchor) }
  }
}

spec fn Sweep.lists_anchors_first(self, ids: [Id<T>]) -> Bool {
  every i, id in ids {
    @ticks.has(id) and if @queue.anchor_of(id) is some(anchor) { ids[..i].has(anchor) }
  }
}

proof fn anchors_are_listed_first<T: Owned>(sweep: Sweep<T>, found: Set<Id<T>>, ids: [Id<T>]) {
  require sweep.anchors_come_first() and sweep.has_whole_chains(found)
  require every id: Id<T> { ids.has(id) == found.has(id) }
  require every j in 0..ids.size {
    every i in 0..j { sweep.round().time(ids[i]) <= sweep.round().time(ids[j]) }
  }

  claim sweep.lists_anchors_first(ids)
}

spec fn Sweep.involves_enough(self, ids: [Id<T>]) -> Bool {
  @lists_anchors_first(ids) and every id: Id<T> {
    if @round().has_failed(id) {
      (if @queue.anchor_of(id) is some(anchor) { ids.has(anchor) })
        and if @lost_to(id) is some(holder) { ids.has(holder) }
    }
  }
}

spec fn Round.is_summed_up_by(self, broken: Broken<T>) -> Bool {
  (every head, failed in broken {
    not failed.is_empty()
      and @is_first_to_break(failed[0], head)
      and every id in failed { @breaks(id, head) }
  })
    and every id: Id<T> {
      if @has_failed(id) { broken.get(@head_of(id)) is some(failed) and failed.has(id) }
    }
}

proof fn broken_heads_are_listed<T: Owned>(round: Round<T>, broken: Broken<T>) {
  require round.is_summed_up_by(broken)
  claim every head: Id<T> { broken.has(head) == round.is_broken(head) }
  claim every head, _ in broken { round.ticks.has(head) }
}

spec fn Round.nearest_broken(self, id: Id<T>) -> Id<T>? {
  decreases @time(id) - Int.min_value()
  claim if result is some(head) { @time(head) <= @time(id) }

  if @is_broken(id) { id } else { @nearest_broken(try @placed_anchor(id)) }
}

proof fn nearest_tells_unsettled<T: Owned>(round: Round<T>, id: Id<T>, judged: Id<T>) {
  decreases round.time(id) - Int.min_value()
  claim round.is_unsettled(id, judged)
    == (round.nearest_broken(id) is some(head)
      and (head != judged or round.is_unsettled(judged, judged)))

  if round.placed_anchor(id) is some(anchor) { nearest_tells_unsettled(round, anchor, judged) }
}

// True if these rounds led to the sweep's setbacks, and to its count of each head's delays.
spec fn Sweep.comes_after(self, earlier: [Round<T>]) -> Bool {
  @queue.goes_through(earlier, SpecMap.of(@setbacks))
    and counts_the_delays(@times_delayed, earlier, SpecMap.of(@setbacks))
}

spec fn counts_the_delays<T: Owned>(
  delays: Map<Id<T>, Int>,
  rounds: [Round<T>],
  setbacks: SpecMap<Id<T>, SetBack<T>>,
) -> Bool {
  every id: Id<T> {
    delay_of(setbacks, id) is none or (delays.get(id) else 0) == times_set_back(rounds, id)
  }
}

// True if the list has the new entry of each head that the round sets back, just once.
spec fn Round.calls_for(self, earlier: [Round<T>], due: [SetBack<T>]) -> Bool {
  not due.is_empty()
    and due.all_distinct(setback => setback.id)
    and (every id: Id<T> {
      @sets_back(id) == any setback in due { setback.id == id }
    })
    and every setback in due {
      @makes(setback.id, times_set_back(earlier, setback.id), setback)
    }
}

spec fn Queue.allows_entry(self, setback: SetBack<T>) -> Bool {
  @allows(SpecMap<Id<T>, SetBack<T>>().with_entry(setback.id, setback))
}

proof fn due_setbacks_are_allowed<T: Owned>(
  sweep: Sweep<T>,
  earlier: [Round<T>],
  due: [SetBack<T>],
) {
  require sweep.is_finished() and sweep.round().calls_for(earlier, due)
  claim every setback in due { sweep.queue.allows_entry(setback) }

  prove every head: Id<T> {
    if sweep.round().is_broken(head) {
      sweep.ticks.has(head) and not sweep.queue.is_essential(head)
    }
  }
}

// How many more times heads could be set back, which shows that the rounds end.
spec fn Queue.setbacks_left(
  self,
  earlier: [Round<T>],
  setbacks: SpecMap<Id<T>, SetBack<T>>,
) -> Int {
  opaque

  claim result >= 0

  @commands.ids().sum(id => chances_left(earlier, setbacks, id))
}

spec fn chances_left<T: Owned>(
  earlier: [Round<T>],
  setbacks: SpecMap<Id<T>, SetBack<T>>,
  id: Id<T>,
) -> Int {
  if delay_of(setbacks, id) is none { 0 } else { 1 + max(50 - times_set_back(earlier, id), 0) }
}

proof fn setbacks_run_out<T: Owned>(
  earlier: [Round<T>],
  round: Round<T>,
  next: SpecMap<Id<T>, SetBack<T>>,
) {
  require round.leads_to(earlier, next)
  claim round.queue.setbacks_left(earlier + [round], next)
    < round.queue.setbacks_left(earlier, round.setbacks)

  prove every id: Id<T> {
    chances_left(earlier + [round], next, id) + Int(round.sets_back(id))
      <= chances_left(earlier, round.setbacks, id)
  }
}

proof fn one_more_round<T: Owned>(
  earlier: [Round<T>],
  round: Round<T>,
  next: SpecMap<Id<T>, SetBack<T>>,
) {
  require round.queue.goes_through(earlier, round.setbacks)
    and round.is_possible()
    and round.leads_to(earlier, next)
  claim round.queue.goes_through(earlier + [round], next)
}

proof fn same_setbacks_same_rounds<T: Owned>(
  queue: Queue<T>,
  rounds: [Round<T>],
  a: SpecMap<Id<T>, SetBack<T>>,
  b: SpecMap<Id<T>, SetBack<T>>,
) {
  require queue.goes_through(rounds, a) and every id: Id<T> { identical(a.get(id), b.get(id)) }
  claim queue.goes_through(rounds, b)
}
