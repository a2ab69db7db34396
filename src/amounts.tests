// Reads --steps as one would on paper, by moving the point along the digits.
fn plain_count(text: Str) -> Int? {
  var shape = "", digits = List<Int>()
  for byte in text.bytes {
    if byte == '_' { continue }
    shape.add(if byte.is_digit() { "9" } else { "{Char(byte)}" })
    if byte.is_digit() { digits.push(Int(byte) - '0') }
  }

  if not is_form_taken(shape) { return none }
  (before_exponent, _) = shape.cut('e')
  exponent = try value_of(digits.split_off(before_exponent.count("9")))
  point = before_exponent.cut('.').0.count("9") + exponent
  digits.grow_to(point, 0)
  if digits[point..].any(digit => digit != 0) { return none }
  value_of(digits[..point])
}

// A shape has a 9 for each digit.
fn is_form_taken(shape: Str) -> Bool {
  var runs: Text = shape
  while runs.contains("99") { runs = runs.replace("99", "9") }
  runs is "9" | "9e9" | "9.9e9"
    or ["9", "99", "999"].any(first => shape == "{first}{",999".repeat(shape.count(","))}")
}

fn value_of(digits: [Int]) -> Int? {
  var value = 0
  for digit in digits {
    value = 10 * value + digit
    if value > 1 << 56 { return none }
  }

  value
}

fn expect_exact(text: Str) {
  expect (text, Steps.read(text)?.count) == (text, plain_count(text))
}

fn each_text(start: Str, pieces: [Str], more: Int, visit: fn(Str)) {
  visit(start)
  if more == 0 { return }
  for piece in pieces { each_text("{start}{piece}", pieces, more - 1, visit) }
}

// An exponent stays below 100 here, so the plain version never has too many zeros to write.
test "every short text is read as just the number that's written, or is refused" {
  set_time_limit(120s)
  each_text("", ["0", "5", "250", ",", ".", "_"], 5, start => {
    for ending in ["", "e", "e0", "e1", "e3", "e1_6", "e1,000", "e1.0", "e1e1"] {
      expect_exact("{start}{ending}")
    }
  })
}

type Count = Int where 0 <= it <= 1 << 57

test "any count is read exactly, wherever its point is put" (count: Count, zeros: u8, shift: u8) {
  expected: Int? = if count <= 1 << 56 { count } else { none }
  expect Steps.read(count.with_commas())?.count == expected

  places = Int(shift % 30)
  digits = count.zero_pad(places + 1)
  (whole, fraction) = (digits[..digits.size - places], digits[digits.size - places..])
  number = "{whole}.{fraction}{"0".repeat(1 + zeros % 30)}"
  expect Steps.read("{number}e{places}")?.count == expected
  for exponent in 0..places + 3 { expect_exact("{number}e{exponent}") }
}

test "the forms that are taken, and some that aren't" {
  expect Steps.read("2.5e9")?.count == 2_500_000_000
  expect Steps.read("1.50e1")?.count == 15
  expect Steps.read(each("72,057,594,037,927,936", "7.2057594037927936e16"))?.count == 1 << 56
  expect Steps.read(each("72,057,594,037,927,937", "7.2057594037927937e16")) is none
  expect Steps.read(each("1.2345e3", ".5e3", "5.e3", "1.000")) is none
  expect Steps.read(each("2,5e9", "2,500e6", "1,5", "5,", "10,00,000", "1000,000")) is none
}
