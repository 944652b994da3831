test "telling a jump from a pole takes few calls, however near 0 it is" {
  (near, is_pole) = each((1e-300, true), (1e-300, false), (-1e-16, false))
  var calls = 0
  probe = Probe { y: [0.0], constants: [], scales: [1.0], length: 1.0 }
  is_jump = probe.has_jump(near, 1e-15, (x, _, _) => {
    calls += 1
    [if is_pole { 1.0 / x } else if x < 2e-300 { 0.0 } else { 1.0 }]
  })

  expect is_jump != is_pole and calls < 70
}
