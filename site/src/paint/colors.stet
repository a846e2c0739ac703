// The colors of the sky and the sea through the day.
import ../rules/weather { Watch, turn_at, voyage_ms }

pub data Color { red: F64, green: F64, blue: F64 }
pub Color is vector

pub fn rgb(hex: Int) -> Color {
  Color { red: F64(hex >> 16), green: F64((hex >> 8) & 255), blue: F64(hex & 255) }
}

pub const white = rgb(0xffffff)

// Gold always means air to be caught, and coral a bubble in danger.
pub const gold = rgb(0xffd76a)
pub const coral = rgb(0xff6f61)

// Only a rival has this color.
pub const mint = rgb(0xcdf2e4)

pub fn Color.paled(self, pallor: F64) -> Color { @mixed(mint, pallor) }

pub fn Color.mixed(self, other: Color, share: F64) -> Color { self + (other - self) * share }

pub fn Color.css(self, opacity: F64 = 1.0) -> Text {
  "rgb({@red.round()} {@green.round()} {@blue.round()} / {opacity.round_to(3)})"
}

// `stars` and `rain` are from 0 to 1.
pub data Palette {
  zenith: Color,
  horizon: Color,
  cloud: Color,
  shallows: Color,
  deeps: Color,
  stars: F64,
  rain: F64,
}

fn palette_of(watch: Watch) -> Palette {
  (zenith, horizon, cloud, shallows, deeps) = match watch {
    :dawn => (0x3c4c96, 0xffc2a0, 0xffd9d0, 0x2f7fa6, 0x101c4a)
    :trades => (0x2272c8, 0xb4e2f2, 0xffffff, 0x1490b8, 0x082a60)
    :noon => (0x2b8fdc, 0xc8eeee, 0xffffff, 0x14a9bd, 0x07407a)
    :squall => (0x222b3e, 0x76889a, 0x4a5568, 0x285d6c, 0x08182a)
    :dusk => (0x2e2466, 0xf58a68, 0xe88fa0, 0x434e96, 0x120f38)
    :night => (0x050820, 0x243670, 0x2c3868, 0x123c68, 0x030718)
  }

  Palette {
    zenith: rgb(zenith),
    horizon: rgb(horizon),
    cloud: rgb(cloud),
    shallows: rgb(shallows),
    deeps: rgb(deeps),
    stars: if watch == :night { 1.0 } else if watch == :dusk { 0.25 } else { 0.0 },
    rain: if watch == :squall { 1.0 } else { 0.0 },
  }
}

// The sky starts to lighten this long before the voyage ends.
const daybreak_ms = 9000

pub fn palette_at(ms: Int) -> Palette {
  turn = turn_at(ms)
  daybreak = (F64(ms - voyage_ms + daybreak_ms) / F64(daybreak_ms)).clamp(0.0, 1.0)
  palette_of(turn.from).mixed(palette_of(turn.to), turn.share).mixed(palette_of(:dawn), daybreak)
}

fn Palette.mixed(self, other: Palette, share: F64) -> Palette {
  Palette {
    zenith: @zenith.mixed(other.zenith, share),
    horizon: @horizon.mixed(other.horizon, share),
    cloud: @cloud.mixed(other.cloud, share),
    shallows: @shallows.mixed(other.shallows, share),
    deeps: @deeps.mixed(other.deeps, share),
    stars: @stars + (other.stars - @stars) * share,
    rain: @rain + (other.rain - @rain) * share,
  }
}

expect rgb(0x102030).mixed(white, 0.5).css(opacity: 0.25) == "rgb(136 144 152 / 0.25)"
expect palette_at(voyage_ms) == palette_at(0)
expect palette_at(100_000).rain == 1.0 and palette_at(160_000).stars == 1.0
