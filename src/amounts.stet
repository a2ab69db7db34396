// Large numbers on the command line.
import settings
import ./budget

pub data Steps { count: Size }

Steps is Shown {
  fn text(self) -> Text { @count.with_commas() }
}

pub Steps is FromText {
  misfit = "must be a whole number such as 50000, 2,000,000 or 3e9, up to 7e16"

  fn read(text: Str) -> Steps? {
    plain = text.replace(",", "").replace("_", "")
    (digits, exponent) = plain.cut('e')
    scale = try 10.checked_pow(try (exponent else "0").parse_digits(10))
    Steps { count: try Size.of(try (try digits.parse_digits(10)).checked_mul(scale)) }
  }
}

pub data Memory { bytes: budget.Limit }

Memory is Shown {
  fn text(self) -> Text {
    if @bytes % (1 << 20) == 0 { "{@bytes >> 20}M" } else { "{@bytes}" }
  }
}

pub Memory is FromText {
  misfit = "must be a size such as 500M or 4G, and at least 32M"

  fn read(text: Str) -> Memory? {
    Memory { bytes: try budget.Limit.of(try settings.SizeBase.binary.parse_size(text)) }
  }
}

expect Steps.read(each("2000000", "2,000,000", "2_000_000", "2e6"))?.count == 2_000_000
expect Steps.read("7e16") is not none

expect Steps.read(
  each("", "-1", "1.5e9", "1e", "e3", "1e-3", "8e16", "9e18", "1e99999999999", "5B")
) is none

expect Memory.read(each("1G", "1024M", "1GiB"))?.bytes == 1 << 30
expect Memory.read(each("31M", "0", "lots")) is none
