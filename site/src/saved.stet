// What the browser remembers between visits.
import json { Json }
import storage

data Saved { best_meters: Int = 0, is_muted: Bool = false }
Saved is Json

live saved = storage.slot("bubble-raft", Saved {})

pub live best_meters = F64(@saved.value.best_meters)
pub live is_muted = @saved.value.is_muted

// Returns true if this beats an earlier voyage's record.
pub fn record_voyage(meters: F64) -> Bool { @saved.change(it => it.record(meters)) }

fn Saved.record(edit self, meters: F64) -> Bool {
  // Rounding up could make the best read as more than the voyage did.
  sailed = meters.floor().to_int_clamped()
  is_record = 0 < @best_meters < sailed
  @best_meters = max(@best_meters, sailed)
  is_record
}

pub fn toggle_sound() { @saved.change(it => it.is_muted = not it.is_muted) }
