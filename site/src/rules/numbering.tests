test next_town {
  0, 2    => 1
  6, none => 7
  7, 2    => 2
  7, none => none
}

test next_waiting {
  5, [1, 6, 7]   => 6
  5, [1, 5, 120] => 120
  120, [3, 119]  => 3
  119, [1, 2]    => 1
  5, [4]         => 4
  5, []          => none
}

test surprise_at {
  0   => none
  7   => none
  8   => 1
  127 => 120
}
