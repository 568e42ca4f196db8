test tenths {
  -0.0    => "0.0"
  -0.0499 => "0.0"
  -0.05   => "-0.1"
  -10.04  => "-10.0"
  0.15    => "0.1"  // As a float, it's just under.
}
