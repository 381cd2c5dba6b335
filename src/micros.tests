test "each unit is read exactly" {
  expect parse("0us") == 0
  expect parse("250us") == 250
  expect parse("1.5ms") == 1500
  expect parse("0.000001s") == 1
  expect parse("2.5000ms") == 2500
  expect parse("9223372036854.775807s") == Int.max_value()
}

test "a time needs a unit, and has no sign" {
  expect parse(each("", "5", "ms", "-1ms", "+1ms", "1.ms", ".5ms", "1.2.3s", "1.xs", "1m")) is none
}

test "a time is never rounded or wrapped" {
  expect parse(each("0.5us", "1.0001ms", "9223372036854.775808s", "9223372036854775808us")) is none
}

test "a time is written in the largest unit that it fills" {
  expect text(0) == "0us"
  expect text(999) == "999us"
  expect text(1000) == "1ms"
  expect text(1050) == "1.05ms"
  expect text(90_000_001) == "90.000001s"
  expect text(i128(Int.max_value()) * 10) == "92233720368547.75807s"
}

test "what's written reads back" (time: Micros) { expect parse(text(time)) == time }
