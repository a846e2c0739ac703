// The marks that tell a player when to hold, where a bubble will stick, and what's about to go.
import browser
import math { pi, tau }
import ../rules/lookout { Outlook, warning_ms }
import ../rules/point { Point, center_of }
import ../rules/raft { Bubble }
import ../rules/voyage { Voyage }
import ./brush { Pen, fill_circle, stroke, trace_circle }
import ./colors { coral, gold }

// Gilds each stretch of water that's high enough to lift the foot clear.
pub fn paint_crests(pen: Pen, voyage: Voyage, surface: [Point]) {
  pen.begin_path()
  var is_on_crest = false
  for point in surface {
    lifts = voyage.is_gold_at(point.x)
    if lifts and is_on_crest {
      pen.line_to(point.x, point.y)
    } else {
      pen.move_to(point.x, point.y)
    }

    is_on_crest = lifts
  }

  stroke(pen, 85.0, gold.css(opacity: 0.2))
  stroke(pen, 28.0, gold.css())
}

// The pen is in the raft's frame.
pub fn paint_berth(pen: Pen, voyage: Voyage) {
  berth = voyage.next_berth() else return
  fill_circle(pen, center_of(berth), F64(berth.radius), gold.css(opacity: 0.22))
  stroke_dashed(pen, 16.0, gold.css())
}

// The pen is in the raft's frame. A thin bubble grows redder until it pops.
pub fn paint_reddening(pen: Pen, voyage: Voyage, outlook: Outlook) {
  for bubble in outlook.thin {
    red = coral.css(opacity: 0.8 - 0.35 * share_left(voyage, bubble))
    fill_circle(pen, center_of(bubble.circle), F64(bubble.circle.radius) - 8.0, red)
  }
}

// The pen is in the raft's frame. A thin bubble's rim counts down to its pop.
pub fn paint_warnings(pen: Pen, voyage: Voyage, outlook: Outlook) {
  for bubble in outlook.stranded {
    trace_circle(pen, center_of(bubble.circle), F64(bubble.circle.radius) - 14.0)
    stroke_dashed(pen, 16.0, coral.css())
  }

  for bubble in outlook.thin {
    (center, radius) = (center_of(bubble.circle), F64(bubble.circle.radius))
    left = share_left(voyage, bubble)
    pen.begin_path()
    pen.arc(center.x, center.y, radius - 14.0, pi / 2.0, pi / 2.0 + tau * left)
    stroke(pen, 26.0, "#9e1b1b")
  }
}

fn share_left(voyage: Voyage, bubble: Bubble) -> F64 {
  (F64(voyage.ms_left(bubble)) / F64(warning_ms)).clamp(0.0, 1.0)
}

fn stroke_dashed(pen: Pen, width: F64, color: Str) {
  pen.save()
  pen.set_line_dash([36.0, 46.0])
  stroke(pen, width, color)
  pen.restore()
}
