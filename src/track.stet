// A curve as it lies on the paper, with what's measured of it before it's given a sheet.
import ./braille { Phrase }
import ./clearance { Clearance }
import ./geometry { Rect }
import ./stroke { Stretch, Stroke }
import ./style { Style }
import ./warnings { Warnings }

pub type Track {
  pub readonly label: Phrase,
  pub readonly strokes: List<Stroke>,
  pub readonly clearance: Clearance,
  pub readonly warnings: Warnings,
}
  claim every stroke in @strokes { @clearance.surrounds(stroke) }

pub spec fn Track.suits(self, style: Style) -> Bool { @clearance.suits(style) }

pub fn Track.new(label: Phrase, take strokes: List<Stroke>, plot: Rect, style: Style) -> Track {
  claim result.suits(style) and result.label == label

  Track {
    label,
    clearance: Clearance(strokes, plot, style),
    warnings: warnings.find(strokes, plot, style),
    strokes,
  }
}

// Whether no two of its samples are joined, so that it has no line to carry a texture.
pub fn Track.is_only_dots(self) -> Bool { @strokes.all(stroke => stroke.is_dot()) }

pub fn Track.is_several_dots(self) -> Bool { @strokes.size > 1 and @is_only_dots() }

// A part of a track that's drawn. `stroke` is an index into its strokes.
pub data Piece { stroke: Int, stretch: Stretch }

pub spec fn Track.has(self, piece: Piece) -> Bool {
  0 <= piece.stroke < @strokes.size
    and 0 <= piece.stretch.from <= piece.stretch.to <= @strokes[piece.stroke].length()
}
