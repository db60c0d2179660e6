// What the reader asks to have drawn.
import ./clipping
import ./samples { Curve }
import ./scale { Range }

pub data Request {
  title: Text,
  x_name: Text,
  // The different headings that the files give x, in order. There are none if she named it herself.
  x_headings: List<Text> = [],
  y_name: Text,
  curves: List<Curve>,
  max_label_cells: Int,
  x_range: Range? = none,
  y_range: Range? = none,
}

// Unless it's given, the range of y fits the parts of the curves that are within the range of x.
pub fn Request.ranges(self) -> (Range, Range)? {
  x_range = try (@x_range else Range.around(@curves.flat_map(x_values)))
  y_range = try (@y_range
    else Range.around(@curves.flat_map(curve => clipping.heights_within(curve, x_range))))
  (x_range, y_range)
}

fn x_values(curve: Curve) -> List<F64> {
  curve.branches.flat_map(branch => branch.map(sample => sample.x))
}
