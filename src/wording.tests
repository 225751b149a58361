import ./samples { kmh, seen }

test duration {
  0s          => "0 s"
  59.9s       => "59 s"
  1m          => "1 min"
  1h - 1s     => "59 min"
  1h          => "1 h 00"
  16h + 5m    => "16 h 05"
  48h - 1s    => "47 h 59"
  48h         => "2 days"
  72h - 1s    => "2 days"
  72h         => "3 days"
  24h * 36500 => "36500 days"
}

test distance {
  0          => "0 m"
  999        => "999 m"
  1000       => "1 km"
  1049       => "1 km"
  1150       => "1.2 km"
  9950       => "10 km"
  16_249     => "16.2 km"
  100_000    => "100 km"
  20_015_115 => "20015.1 km"
}

fn number(word: Str) -> Int { word.to_int() else panic("it's a whole number") }

// Returns the time that the recorder would take this text to mean, and its smallest unit.
fn read_duration(text: Str) -> (Duration, Duration) {
  match text.words().list() {
    [seconds, "s"] => (1s * number(seconds), 1s)
    [minutes, "min"] => (1m * number(minutes), 1m)
    [hours, "h", minutes] => (1h * number(hours) + 1m * number(minutes), 1m)
    [days, "days"] => (24h * number(days), 24h)
    else => panic("it has a unit")
  }
}

test "a time that's shown is short by less than its smallest unit" (count: u16) {
  time = each(1s, 1m, 1h) * count
  (shown, unit) = read_duration(duration(time))
  expect shown <= time < shown + unit
}

test "a distance that's shown is within 50 m" (metres: Metres) {
  [amount, unit] = distance(metres).words().list() else panic("it has a unit")
  shown = (amount.to_float() else panic("it's a number")) * if unit == "km" { 1000.0 } else { 1.0 }
  expect (shown.round() - F64(metres)).abs() <= 50.0
}

test "a refusal names the reports that are in the way" {
  review = Review.new([seen("a", 0, 0), seen("b", 1, 0), seen("c", 2, 0)], kmh(30))
  link = Link { a: 0, b: 2 }
  expect refusal(review, :too_fast(link)) == "the flight between a and c would be too fast"
  expect refusal(review, :no_moment(1)) == "b has no moment that fits the journey"
  expect refusal(review, :markings_conflict(link, "age")) == "a and c differ in age"
  expect refusal(review, :declared_different(link)) == "a and c are marked as different birds"
  expect refusal(review, :already_joined(link)) == "a and c are already one journey"
}
