test after_mouthful {
  50, :parasite  => 51
  50, :slime     => 52
  99, :slime     => 100
  100, :parasite => 100
}

test after_tick {
  100, true => 99
  1, true   => 0
  0, true   => 0
  0, false  => 1
  49, false => 50
  50, false => 50
  80, false => 80
}

expect is_hungry(24) and not is_hungry(25)
