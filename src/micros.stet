// Lengths of time, in whole microseconds, and how they're written: 250us, 1.5ms, 2s.

// A length of time that a file gives.
pub type Micros = Int where it >= 0

// A sum of lengths. It's wider, so that no budgets or timings can overflow it.
pub type Total = i128 where it >= 0

// Returns none unless the text is a whole number of microseconds that fits in an Int.
pub fn parse(text: Str) -> Micros? {
  if text.strip_suffix("us") is some(number) { return scaled(number, 0) }
  if text.strip_suffix("ms") is some(number) { return scaled(number, 3) }
  scaled(try text.strip_suffix("s"), 6)
}

// Reads a decimal number, and moves its point to the right by `places`.
fn scaled(number: Str, places: Int) -> Micros? {
  (whole, after_point) = number.cut('.')
  if after_point == "" { return none }
  fraction = after_point else ""

  var value = try Int.of(try whole.to_u64())
  for place in 0..places {
    digit = if fraction.get(place) is some(byte) { try byte.to_digit(10) } else { 0 }
    value = try (try value.checked_mul(10)).checked_add(digit)
  }

  if fraction.bytes[min(places, fraction.size)..].any(byte => byte != '0') { return none }
  value
}

// Appends the exact time, in the largest unit that it has at least one of.
pub fn write(edit out: Text, time: Total) {
  if time < 1000 {
    out.add("{Int(time)}us")
  } else if time < 1_000_000 {
    write_decimal(edit out, time, 1000)
    out.add("ms")
  } else {
    write_decimal(edit out, time, 1_000_000)
    out.add("s")
  }
}

inline fn write_decimal(edit out: Text, time: Total, unit: Int) {
  var rest = 0
  if Int.of(time) is some(narrow) {  // Dividing and printing an i128 is much slower.
    out.add_int(narrow / unit)
    rest = narrow % unit
  } else {
    out.add("{time / unit}")
    rest = Int(time % unit)
  }

  if rest > 0 { out.push('.') }
  while rest > 0 {
    out.add_int(rest * 10 / unit)
    rest = rest * 10 % unit
  }
}

pub fn text(time: Total) -> Text {
  var out = ""
  write(edit out, time)
  out
}
