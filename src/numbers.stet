// Reads the numbers that the clerk types. Each function returns none for anything that isn't
// exactly a value of its type, so nothing is rounded.
import ./mailing { Code, Count }
import ./tariff { Minimum, Rate, Usd }
import ./trays { Inches, Length }

pub fn code(text: Str) -> Code? {
  digits = text.trim()
  if digits.size == 5 { Code.of(try digits.parse_digits(10)) } else { none }
}

// Commas are accepted only between thousands, since "1,5" is more likely a slip than 15.
pub fn count(text: Str) -> Count? {
  written = text.trim()
  number = try Count.of(try written.replace(",", "").parse_digits(10))
  if written.has(',') and written != number.with_commas() { none } else { number }
}

pub fn minimum(text: Str) -> Minimum? { Minimum.of(try count(text)) }

pub fn rate(text: Str) -> Rate? { Rate.of(try Usd.read(text.trim().trim_prefix("$"))) }

pub fn length(text: Str) -> Length? { Length.of(try Inches.read(text.trim())) }
