fn limit_for(tolerance: Tolerance, apex_tolerance: Tolerance?) -> Int {
  Rig { tolerance, apex_tolerance, stock: [], bridles: [] }.apex_limit()
}

test limit_for {
  0, none         => 25
  12, none        => 25
  13, none        => 26
  1_000_000, none => 2_000_000
  50, 0           => 0
  50, 10          => 10
  0, 500          => 500
}
