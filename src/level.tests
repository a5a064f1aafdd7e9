test level_after {
  1, 0 => 1
  1, 2 => 1
  1, 3 => 2
  1, 5 => 2
  4, 0 => 4
  4, 3 => 5
  5, 5 => 5
}
