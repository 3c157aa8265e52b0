import cmdqueue { Tick, Timeline }

pub data Job { name: Text, rank: Int }

pub fn job(name: Str, rank: Int = 0) -> Job { Job { name, rank } }

pub fn by_rank(challenger: Job, holder: Job, _tick: Tick) -> Bool { challenger.rank > holder.rank }

// Lists the placed commands, as in "a@10 b@11".
pub fn placements(timeline: Timeline<Job>) -> Text {
  timeline.placed.map(placed => "{placed.payload.name}@{placed.tick}").join(" ")
}
