// The first doubling takes 2,048 slots to 2,056.
test is_time_to_grow {
  shapes.smallest, 0, 100    => false
  shapes.smallest, 1027, 100 => false
  shapes.smallest, 1028, 100 => true
  shapes.smallest, 1958, 5   => false
  shapes.smallest, 1959, 5   => true
  shapes.smallest, 2048, 0   => false
}
