fn labels(axis: Axis) -> Text { axis.ticks().map(tick => axis.label(tick)).join(" ") }

expect labels(Axis.counting(150.0, 8)) == "0 20 40 60 80 100 120 140"
expect labels(Axis.counting(2.0, 8)) == "0 1 2"
expect labels(Axis.counting(2_500.0, 3).rounded_out()) == "0 1,000 2,000 3,000"
expect labels(Axis { low: -1.0, high: 1.0, step: 1.0 }) == "0 1"
expect labels(Axis { low: 0.1, high: 0.3, step: 0.1, unit: "%" }) == "0.1% 0.2% 0.3%"

test "a step gives a fair number of ticks at any scale" (size: u32, shift: u8) {
  span = (F64(size) + 1.0) / 10.0.powi(shift % 12)
  expect 3.0 <= span / round_step(span, 8) <= 8.0 + 1e-9
}

test "values go rightward and upward" {
  plot = Plot {
    area: Area { left: 10.0, top: 20.0, width: 100.0, height: 50.0 },
    across: Axis.counting(4.0, 4),
    up: Axis { low: 2.0, high: 5.0, step: 1.0 },
  }

  expect line("a", [plot.point(0.0, 2.0), plot.point(1.0, 3.0), plot.point(4.0, 5.0)]).text()
    == "<polyline class=\"a\" points=\"10,70 35,53.333 110,20\"/>\n"
}
