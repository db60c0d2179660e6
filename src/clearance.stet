// Where other ink would be too near a curve. That depends on two widths. A zone reaches *from* the
// curve's own lines and dots, and it *bars* other ink, so there's a zone for each width of that.
import ./geometry { Rect }
import ./stroke { Kind, Stroke }
import ./style { Style }
import ./zone { Reach, Zone }

// Zones are slow to make, so dots that are as wide as lines share theirs.
pub type Clearance { barring_lines: Zone, barring_wider_dots: Zone? }

pub fn Clearance.new(strokes: [Stroke], plot: Rect, style: Style) -> Clearance {
  claim result.suits(style)
  claim every stroke in strokes { result.surrounds(stroke) }

  Clearance {
    barring_lines: zone_barring(style.line_width, strokes, plot, style),
    barring_wider_dots: if style.dot_size() == style.line_width {
      none
    } else {
      zone_barring(style.dot_size(), strokes, plot, style)
    },
  }
}

// The zone that another curve's stroke of this kind has to stay out of.
pub fn Clearance.barring(self, kind: Kind) -> read Zone {
  if kind is :dot and @barring_wider_dots is some(wider) { wider } else { @barring_lines }
}

pub spec fn Clearance.surrounds(self, stroke: Stroke) -> Bool {
  @barring(:line).surrounds(stroke) and @barring(:dot).surrounds(stroke)
}

// Whether the zones were made for the reader's gap.
pub spec fn Clearance.suits(self, style: Style) -> Bool {
  bars(@barring(:line), style.line_width, style) and bars(@barring(:dot), style.dot_size(), style)
}

// Whether ink of this width has the reader's gap from what the zone surrounds, if it stays outside.
pub spec fn bars(zone: Zone, width: Int, style: Style) -> Bool {
  zone.reach.from_line == style.line_gap + (style.line_width + width).ceil_div(2)
    and zone.reach.from_dot == style.line_gap + (style.dot_size() + width).ceil_div(2)
}

// Where ink of this width would be too near the strokes.
pub fn zone_barring(width: Int, strokes: [Stroke], plot: Rect, style: Style) -> Zone {
  claim bars(result, width, style)
  claim every stroke in strokes { result.surrounds(stroke) }

  Zone.around(strokes, plot, reach_barring(width, style))
}

pub fn reach_barring(width: Int, style: Style) -> Reach {
  Reach {
    from_line: style.spacing(style.line_width, width),
    from_dot: style.spacing(style.dot_size(), width),
  }
}
