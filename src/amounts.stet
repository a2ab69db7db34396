// Large numbers on the command line.
import settings
import ./budget

pub data Steps { count: Size }

Steps is Shown {
  fn text(self) -> Text { @count.with_commas() }
}

pub Steps is FromText {
  misfit = count_misfit

  fn read(text: Str) -> Steps? { Steps { count: try read_count(text) } }
}

// A period is written as steps are.
pub data Period { length: Size }

Period is Shown {
  fn text(self) -> Text { @length.with_commas() }
}

pub Period is FromText {
  misfit = count_misfit

  fn read(text: Str) -> Period? { Period { length: try read_count(text) } }
}

const count_misfit = "must be a whole number such as 50000, 2,000,000 or 2.5e9, up to 7e16"

fn read_count(text: Str) -> Size? {
  plain = text.replace("_", "")
  count = match plain.cut('e') {
    (number, some(exponent)) => read_scaled(number, try exponent.parse_digits(10))
    (number, none) => read_grouped(number)
  }

  Size.of(try count)
}

// Reads a number that may have a comma before each three digits.
fn read_grouped(number: Str) -> Int? {
  (first, rest) = number.cut(',')
  if rest is some(groups) {
    if not (1 <= first.size <= 3 and groups.split(',').all(group => group.size == 3)) {
      return none
    }
  }

  number.replace(",", "").parse_digits(10)
}

// Reads a number that may have a decimal point, if it's whole once it's scaled by the exponent.
fn read_scaled(number: Str, exponent: Int) -> Int? {
  (whole, fraction) = number.cut('.')
  if whole.is_empty() or fraction == "" { return none }

  places = (fraction else "").trim_end_chars("0")
  digits = try "{whole}{places}".parse_digits(10)
  if digits == 0 { return 0 }
  if places.size > exponent { return none }
  digits.checked_mul(try 10.checked_pow(exponent - places.size))
}

pub data Memory { bytes: budget.Limit }

Memory is Shown {
  fn text(self) -> Text {
    if @bytes % (1 << 20) == 0 { "{@bytes >> 20}M" } else { "{@bytes}" }
  }
}

pub Memory is FromText {
  misfit = "must be a size such as 500M or 4G, and at least 32M"

  fn read(text: Str) -> Memory? {
    Memory { bytes: try budget.Limit.of(try settings.SizeBase.binary.parse_size(text)) }
  }
}

expect Steps.read(each("2000000", "2,000,000", "2_000_000", "2e6"))?.count == 2_000_000
expect Steps.read("7e16") is not none

expect Steps.read(
  each("", "-1", "1.5e0", "1e", "e3", "1e-3", "8e16", "9e18", "1e99999999999", "5B")
) is none

expect Memory.read(each("1G", "1024M", "1GiB"))?.bytes == 1 << 30
expect Memory.read(each("31M", "0", "lots")) is none
