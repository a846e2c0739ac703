// Which part of the world is on the screen.
import ../rules/point { Point }
import ../rules/voyage { Voyage }

// `scale` is pixels for each unit. The other fields are the edges of the view, in the world.
pub data Camera { scale: F64, left: F64, right: F64, top: F64, bottom: F64 }

// The view is at least this large. The snail is left of center, to show the waves that are coming.
const least_width = 3900.0
const least_height = 4500.0

pub fn camera_for(voyage: Voyage, width: F64, height: F64) -> Camera {
  scale = min(width / least_width, height / least_height)
  (across, up) = (width / scale, height / scale)

  // The camera doesn't bob with the waves, but it does follow a snail that sinks.
  eye = -0.55 * max(voyage.pose.depth - 300.0, 0.0)
  Camera {
    scale,
    left: -0.43 * across,
    right: 0.57 * across,
    top: eye + 0.53 * up,
    bottom: eye - 0.47 * up,
  }
}

pub fn Camera.width(self) -> F64 { @right - @left }
pub fn Camera.height(self) -> F64 { @top - @bottom }

// In pixels from the top left corner.
pub fn Camera.to_screen(self, point: Point) -> (F64, F64) {
  ((point.x - @left) * @scale, (@top - point.y) * @scale)
}

// Brings scenery that has gone `margin` past one side of the view back in at the other.
pub fn Camera.wrapped(self, x: F64, margin: F64 = 100.0) -> F64 {
  @left - margin + x.floor_mod(@width() + 2.0 * margin)
}
