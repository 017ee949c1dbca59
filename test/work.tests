import system { FakeStdout }

with Console = FakeStdout.new()

fn passes(units: List<F64>) -> Bool {
  steady = Measurement { name: "a steady job", units: [1.0, 1.0] }
  check_growth([steady, Measurement { name: "this job", units }, steady], 2.0) catch _ {
    return false
  }

  true
}

test "work may grow up to the limit from each size to the next" {
  expect passes([10.0, 20.0, 40.0])
  expect not passes([10.0, 21.0, 40.0]) and not passes([10.0, 10.0, 21.0])
}

test "work has to be counted at every size" {
  expect not passes([0.0, 0.0]) and not passes([10.0, -1.0])
}
