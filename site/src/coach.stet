// Chooses the one line of advice that's shown during a voyage.
import ./rules/foot { least_air }
import ./rules/logbook { totals_of }
import ./rules/lookout { is_air_out_of_reach, outlook_for }
import ./rules/sightings
import ./rules/voyage { Voyage, weight_at }
import ./rules/weather { Watch, watch_at, watch_ms }

pub data Advice { text: Text, is_urgent: Bool = false }

// How long a new watch's forecast stays up.
const forecast_ms = 6000

const about_to_sink = "You're about to sink! Add air before the red bubbles pop."

pub fn advice_for(voyage: Voyage) -> Advice? {
  // No other line comes before this one.
  claim if not voyage.is_sinking() and outlook_for(voyage).lift_left < weight_at(voyage.ms) {
    result is some(advice) and advice.is_urgent and advice.text == about_to_sink
  }

  if warning_for(voyage) is some(text) { return Advice { text, is_urgent: true } }
  if lesson_for(voyage) is some(text) { return Advice { text } }
  if voyage.ms % watch_ms < forecast_ms and forecast(watch_at(voyage.ms)) is some(text) {
    return Advice { text }
  }

  creature = try sightings.alongside(voyage.meters)
  Advice { text: "You're passing {creature.title}." }
}

fn warning_for(voyage: Voyage) -> Text? {
  if is_air_out_of_reach(voyage) { return "You're sinking, and the air is out of reach." }
  if voyage.is_sinking() { return "You're sinking! Catch all the air that you can." }
  outlook = outlook_for(voyage)
  if outlook.lift_left < weight_at(voyage.ms) { return about_to_sink }

  // One stray bubble isn't worth an alarm.
  stranded = outlook.stranded.size
  if stranded < 2 { return none }
  "{stranded} bubbles will drift off when the red ones pop. Bridge the gap!"
}

fn lesson_for(voyage: Voyage) -> Text? {
  sealed = totals_of(voyage.log).sealed
  match sealed {
    0 | 1 => first_lesson(voyage)
    2 | 3 => "Longer holds make larger bubbles. Large ones catch the wind, and small ones last."
    4 | 5 => "The dashed ring shows where a bubble will stick. It moves as the raft rocks."
    else => none
  }
}

fn first_lesson(voyage: Voyage) -> Str {
  foot = voyage.foot
  if not foot.is_cupped { return "Press and hold as a golden crest reaches you." }
  if voyage.is_foot_exposed() {
    return "Your foot is filling. Let go before the gold has passed."
  }

  if foot.air >= least_air { "Let go! The air is spilling." } else { "Keep holding for the crest." }
}

table forecast(watch: Watch) -> Str? {
  :dawn   => none
  :trades => "The trade wind is up. Build high, and make some distance."
  :noon   => "The wind has dropped, and the sun is hard on dry bubbles."
  :squall => "A squall! The wind is at its best, but rain wears out dry bubbles fast."
  :dusk   => "The squall has passed. Mend what you can."
  :night  => "A good wind, and half a minute until dawn."
}
