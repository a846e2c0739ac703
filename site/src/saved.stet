// What the browser remembers between visits.
import json { Json }
import storage
import ./rules/bests { Best, Bests }
import ./rules/names { TypedName }
import ./rules/recording { Recording }
import ./rules/track { whole_meters }
import ./rules/voyage { Voyage }

data Saved { best_meters: Int = 0, is_muted: Bool = false }
Saved is Json

// Stet's own notice of a failed save would lie over the sea, so the chart tells of that instead.
live saved = storage.slot("bubble-raft", Saved {}, shows_notice: false)

// These have slots of their own, which a tab that still has an older page open won't overwrite.
live seas = storage.slot("bubble-raft-seas", Bests(), shows_notice: false)
live name = storage.slot<TypedName>("bubble-raft-name", "", shows_notice: false)

pub live typed_name = @name.value
pub live sea_bests = @seas.value
pub live best_meters = F64(@saved.value.best_meters)
pub live is_muted = @saved.value.is_muted
pub live has_failed = @saved.has_failed or @seas.has_failed or @name.has_failed

// Returns true if this beats an earlier voyage's record over all seas.
pub fn record_voyage(voyage: Voyage) -> Bool {
  proved require voyage.ending() is not none

  (finished, meters) = (Best(Recording(voyage)), voyage.meters)
  @seas.change(it => it.record(finished))
  @saved.change(it => it.record(meters))
}

fn Saved.record(edit self, meters: F64) -> Bool {
  sailed = whole_meters(meters)
  is_record = 0 < @best_meters < sailed
  @best_meters = max(@best_meters, sailed)
  is_record
}

pub fn remember_name(typed: TypedName) { @name.set(typed) }

pub fn toggle_sound() { @saved.change(it => it.is_muted = not it.is_muted) }
