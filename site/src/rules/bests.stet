// The longest voyage on each of the seas where one was last finished.
import json { Json }
import ./packing { Signed, pack, unpack }
import ./recording { Recording }

const most_seas = 10

// `meters` is rounded down, and `packed` is the voyage's recording.
pub data Best { key seed: u16, meters: Size, packed: Text }
pub Best is Json

pub fn Best.new(recording: Recording) -> Best {
  Best {
    seed: recording.sea.seed,
    meters: recording.end().meters,
    packed: pack(Signed { recording }),
  }
}

pub type Bests { pub readonly latest_first: List<Best> }
  // At most ten seas are kept, and each just once.
  claim @latest_first.size <= 10

  // allow(slow-guard): there are at most ten.
  claim every later, best in @latest_first {
    every earlier in 0..later { @latest_first[earlier].seed != best.seed }
  }

pub Bests is Json

pub fn Bests.new() -> Bests { Bests { latest_first: [] } }

pub fn Bests.on(self, seed: u16) -> Best? { @latest_first.first_where(best => best.seed == seed) }

pub fn Bests.recording_on(self, seed: u16) -> Recording? {
  unpack((try @on(seed)).packed)?.recording
}

// The sea becomes the latest even if its best stays.
pub fn Bests.record(edit self, finished: Best) {
  spec others_before = (old @latest_first).filter(other => other.seed != finished.seed)
  claim @latest_first.size == min(others_before.size + 1, 10)
  claim @latest_first[1..] == others_before[..@latest_first.size - 1]
  claim @latest_first[0] == match old @on(finished.seed) {
    some(older) => if finished.meters > older.meters { finished } else { older }
    none => finished
  }

  // No sea's best changes, unless a longer voyage was finished on it.
  claim every before in old @latest_first {
    every after in @latest_first {
      if after.seed == before.seed and after != before {
        after == finished and after.meters > before.meters
      }
    }
  }

  best = if @on(finished.seed) is some(older) and older.meters >= finished.meters {
    older
  } else {
    finished
  }

  others = @latest_first.filter(other => other.seed != finished.seed)
  @latest_first = [best] + others[..min(others.size, most_seas - 1)]
}
