test "only a setting that changes takes time" {
  var simulator = Simulator.new()
  expect simulator.obey(:set_mode(:dcv)) == (:ok, 0s)
  expect simulator.obey(:set_mode(:acv)) == (:ok, 200ms)
  expect simulator.obey(:set_range(:auto)) == (:ok, 0s)
  expect simulator.obey(:set_range(:up_to_2)) == (:ok, 200ms)
}

test "every third reading is late" {
  var simulator = Simulator.new(Options { late_every: 3, late_by: 1s })
  for delay in [20ms, 20ms, 1020ms, 20ms, 20ms, 1020ms] { expect simulator.obey(:read).1 == delay }
}
