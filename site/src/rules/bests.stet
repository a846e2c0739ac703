// The longest voyage on each of the seas where one was last finished.
import json { Json }
import ./packing { pack, unpack }
import ./recording { Recording }

const most_seas = 10

// `meters` is rounded down, and `packed` is the voyage's recording.
pub data Best { key seed: u16, meters: Size, packed: Text }
pub Best is Json

pub fn Best.new(recording: Recording) -> Best {
  Best { seed: recording.sea.seed, meters: recording.end().meters, packed: pack(recording) }
}

pub type Bests { pub readonly latest_first: List<Best> }
pub Bests is Json

pub fn Bests.new() -> Bests { Bests { latest_first: [] } }

pub fn Bests.on(self, seed: u16) -> Best? { @latest_first.first_where(best => best.seed == seed) }

pub fn Bests.recording_on(self, seed: u16) -> Recording? { unpack((try @on(seed)).packed) }

// The sea becomes the latest even if its best stays.
pub fn Bests.record(edit self, finished: Best) {
  best = if @on(finished.seed) is some(older) and older.meters >= finished.meters {
    older
  } else {
    finished
  }

  others = @latest_first.filter(other => other.seed != finished.seed)
  @latest_first = [best] + others[..min(others.size, most_seas - 1)]
}
