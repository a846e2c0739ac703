// Warns of the pops that are coming, and of what they would take with them.
import ./raft { Bubble }
import ./voyage { Voyage }

// This is time enough for two or three waves.
pub const warning_ms = 7000

// `thin` bubbles are about to pop, and if nothing is added, the `stranded` will then drift away.
pub data Outlook { thin: List<Bubble>, stranded: List<Bubble> }

pub fn outlook_for(voyage: Voyage) -> Outlook {
  thin = voyage.raft.bubbles.filter(bubble => voyage.ms_left(bubble) < warning_ms)
  var trial = copy voyage.raft, adrift = List<Bubble>()
  while trial.bubbles.find_where(bubble => thin.has(bubble)) is some(at) {
    adrift.extend(trial.pop(at).adrift)
  }

  stranded = adrift.filter(bubble => not thin.has(bubble))
  Outlook { thin, stranded }
}
