test "a code gives back the opera that it was made from" (night: Night, seed: Int) {
  set_time_limit(120s)
  performance = opera.random_opera(night, seed)
  expect decode(encode(performance)) == performance
}

test "a code that's damaged, or that breaks a rule, is refused" {
  expect decode("monday-oxd") is not none
  expect decode(each("", "monday", "someday-o", "monday-o?", "monday-oxz", "monday-oo")) is none
}
