// All that a painter needs to know about one frame.
import ../rules/voyage { Voyage }
import ./camera { Camera }
import ./colors { Palette }

// `ms` is the voyage's time, and `travel` is how far the water has slid past, in the world's units.
pub data Frame { camera: Camera, palette: Palette, ms: F64, travel: F64 }

// The chart counts a whole day's drift, so a meter there is far less than a meter in the picture.
// The rival is placed by a smaller scale, `rival_units_a_meter` in rules/rival.stet.
pub const scenery_units_a_meter = 2.2

pub fn Frame.new(voyage: Voyage, camera: Camera) -> Frame {
  Frame {
    camera,
    palette: colors.palette_at(voyage.ms),
    ms: F64(voyage.ms),
    travel: voyage.meters * scenery_units_a_meter,
  }
}
