test "the chart has the plant at the top, and thick lines only where a seed is carried" {
  samples = [
    Sample { seconds: 0.0, out: 1.0, is_laden: true },
    Sample { seconds: 5.0, out: 0.5, is_laden: true },
    Sample { seconds: 10.0, out: 0.8, is_laden: false },
    Sample { seconds: 20.0, out: 0.0, is_laden: true },
  ]
  expect line_through(samples, true) == "M0.0 0.0L70.0 75.0M280.0 150.0"
  expect line_through(samples, false) == "M0.0 0.0L70.0 75.0L140.0 30.0L280.0 150.0"
}
