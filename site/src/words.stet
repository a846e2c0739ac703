// How the page writes its figures.

pub fn kilometers(meters: F64) -> Text { "{(meters / 1000.0).to_fixed(1)} km" }

pub fn clock(ms: Int) -> Text { "{ms / 60_000}:{(ms / 1000 % 60).zero_pad(2)}" }

expect kilometers(0.0) == "0.0 km" and kilometers(12_360.0) == "12.4 km"
expect clock(0) == "0:00" and clock(65_999) == "1:05" and clock(180_000) == "3:00"
