// Where a run gets its faults and client requests.
import ./monitor { Node }
import ./playback { Playback }
import ./relay { Fate, Tick }
import ./schedule { Agenda, Schedule }

pub type Source = seeded(Schedule) | planned(Playback)

pub fn Source.node_count(self) -> Size {
  match self {
    :seeded(schedule) => schedule.setup.node_count
    :planned(playback) => playback.plan.seeds.size
  }
}

pub fn Source.seed(self) -> u64? {
  :seeded(schedule) = self else return none
  schedule.setup.seed
}

pub fn Source.agenda(edit self, now: Tick) -> Agenda {
  match edit self {
    :seeded(schedule) => schedule.agenda(now)
    :planned(playback) => playback.agenda(now)
  }
}

pub fn Source.fate(edit self, from: Node, to: Node) -> Fate {
  match edit self {
    :seeded(schedule) => schedule.fate(from, to)
    :planned(playback) => playback.fate(from, to)
  }
}
