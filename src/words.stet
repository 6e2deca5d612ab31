// How figures and groups are written, on the screen and on labels.
import ./grouping { Destination }
import ./tariff { Usd }
import ./trays { Inches }

pub fn dollars(amount: Usd) -> Text { "${amount.text().with_commas()}" }

pub fn inches(length: Inches) -> Text { "{length.text().without_trailing_zeros()} in" }

pub fn counted(count: Int, noun: Str) -> Text {
  if count == 1 { "1 {noun}" } else { "{count.with_commas()} {noun}s" }
}

pub fn pieces(count: Int) -> Text { counted(count, "piece") }

pub fn area(destination: Destination) -> Text {
  match destination {
    :code(code) => code.zero_pad(5)
    :region(region) => "{region.zero_pad(3)}xx"
    :mixed => "mixed"
  }
}

pub fn group(destination: Destination) -> Text {
  if destination is :mixed { "Mixed" } else { "{destination.level().title} {area(destination)}" }
}

expect dollars(1234.5) == "$1,234.500" and inches(20) == "20 in" and inches(0.0125) == "0.0125 in"

expect [group(:code(501)), group(:region(5)), group(:mixed)]
  == ["5-digit 00501", "3-digit 005xx", "Mixed"]
