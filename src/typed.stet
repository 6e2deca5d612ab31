// Reads the numbers that the clerk types.
import ./mailing { Code, Count, max_count }

// Says what the clerk should have typed.
pub data Mistake { message: Text }

pub fn code(text: Str) -> Code {
  digits = text.trim()
  if digits.size == 5
      and digits.parse_digits(10) is some(number)
      and Code.of(number) is some(read) {
    return read
  }

  fail Mistake { message: "A postal code has five digits." }
}

pub fn count(text: Str) -> Count {
  if whole_number(text) is some(number) and Count.of(number) is some(read) { return read }
  fail Mistake { message: "A count is a whole number from 0 to {max_count.with_commas()}." }
}

// Commas are accepted only between thousands, since "1,5" is more likely a slip than 15.
fn whole_number(text: Str) -> Int? {
  written = text.trim()
  number = try Int.of(try written.replace(",", "").parse_digits(10))
  if written.has(',') and written != number.with_commas() { none } else { number }
}
