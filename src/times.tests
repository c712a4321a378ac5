test parse_time {
  "19:30"       => 19.5h
  "0:05:09"     => 309s
  "24:30"       => 24.5h
  "19"          => none
  "19:5"        => none
  "19:60"       => none
  "19:30:60"    => none
  "-1:30"       => none
  ":30"         => none
  "190:30"      => none
  "19:30:00:00" => none
}

test parse_length {
  "90s"   => 90s
  "1h15m" => 75m
  "1.5m"  => 90s
  "1.5s"  => none
  "0s"    => none
  "-5m"   => none
  "5"     => none
  ""      => none
}

expect show(7h + 5m + 9s) == "07:05:09"
expect show(25h) == "25:00:00"

test "a time reads back as it's shown" (seconds: u32) {
  at = 1s * (Int(seconds) % 360_000)
  expect parse_time(show(at)) == at
}
