test find_lowest {
  [3700, 3650, 3710]       => 1
  [3700, 3650, 3650, 3650] => 1
  [none, 3700, none, 3699] => 3
  [none, 65535]            => 1
  [1, 0, 0]                => 1
  [none, none]             => none
  []                       => none
}
