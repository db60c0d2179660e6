import ./fixtures { level_track, track_of, track_through, usual_style, with_dots_of }
import ./geometry { mm }

test "lines run too close if they're side by side or cross at a shallow angle" {
  expect run_too_close(level_track(100), level_track(103), usual_style)
  expect not run_too_close(level_track(100), level_track(105), usual_style)
  expect run_too_close(level_track(100), track_through([(60, 90), (160, 110)]), usual_style)
  expect not run_too_close(level_track(100), track_through([(60, 70), (160, 130)]), usual_style)
  expect not run_too_close(level_track(100), level_track(103), Style {
    ..usual_style,
    long_stretch: 100 * mm,
  })
}

test "a stretch that's long on either curve counts" {
  zigzag = track_through([(100, 97), (101, 103), (102, 97), (103, 103), (104, 97)])
  expect not runs_beside(level_track(100), zigzag, usual_style)
  expect run_too_close(level_track(100), zigzag, usual_style)
  expect run_too_close(zigzag, level_track(100), usual_style)
}

test "a line runs too close to a row of dots by their edges, even if they're its own" {
  (sizes, is_close) = each((usual_style, false), (with_dots_of(8), true))
  row: List<List<(Int, Int)>> = List.filled_by(10, step => [(60 + 10 * step, 105)])
  line: List<List<(Int, Int)>> = [[(60, 100), (160, 100)]]
  expect run_too_close(track_of(line, sizes), track_of(row, sizes), sizes) == is_close
  expect (track_of(row + line, sizes).warnings.too_close_to_itself is not none) == is_close
}
