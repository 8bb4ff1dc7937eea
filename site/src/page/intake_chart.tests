test "the chart runs from the oldest reading on the left, and from no seeds at the bottom" {
  readings = [0, 150, 50].map(seeds => Reading { seeds, is_marked: false })
  expect line_through(readings) == "M0.0 64.0L140.0 16.0L280.0 48.0"
  expect line_through(readings[..1]) == "M0.0 64.0"
}

test ago {
  65  => "1:05 ago"
  300 => "5:00 ago"
}
