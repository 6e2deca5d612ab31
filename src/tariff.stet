// The clerk's rates and minimum group sizes.
import ./mailing { Count }

// Rates are quoted to a tenth of a cent. Postage is kept to the same place, so nothing is rounded.
pub type Usd = Decimal(3)

pub type Rate = Usd where 0 <= it <= 99.999
pub type Minimum = Count where it >= 1

// How narrow a group is: one code, one region, or whatever is left.
pub table Level | title: Str {
  code          | "5-digit"
  region        | "3-digit"
  mixed         | "Mixed"
}

pub data Tariff {
  code_rate: Rate,
  code_minimum: Minimum,
  region_rate: Rate,
  region_minimum: Minimum,
  mixed_rate: Rate,
} where code_rate <= region_rate <= mixed_rate, "a narrower group's rate is above a wider one's"

// Returns the postage for one piece.
pub fn Tariff.rate(self, level: Level) -> Rate {
  match level {
    :code => @code_rate
    :region => @region_rate
    :mixed => @mixed_rate
  }
}
