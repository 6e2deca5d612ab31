// How many pieces go to each postal code.
part proofs/mailing

// A five-digit ZIP Code.
pub type Code = Int where 0 <= it <= 99_999

// With this limit, the postage for every code there is can be added up exactly.
pub const max_count = 9_999_999

pub type Count = Int where 0 <= it <= max_count

// Some pieces that all go to one code.
pub data Lot { code: Code, count: Count }

pub type Mailing { pub readonly lots: List<Lot> = [] }
  // The codes are in order, and none is listed twice.
  claim is_in_order(@lots)

pub spec fn is_in_order(lots: [Lot]) -> Bool {
  every i in 0..lots.size {
    every j in i + 1..lots.size { lots[i].code < lots[j].code }
  }
}

pub spec fn pieces_for(lots: [Lot], code: Int) -> Int {
  lots.sum(lot => if lot.code == code { lot.count } else { 0 })
}

// `after` has the same codes as `before`, and each has gained just the pieces in `added`.
pub spec fn has_added(after: [Lot], before: [Lot], added: [Lot]) -> Bool {
  after.size == before.size and every i in 0..before.size {
    after[i].code == before[i].code
      and after[i].count == before[i].count + pieces_for(added, before[i].code)
  }
}

pub fn Mailing.new() -> Mailing { Mailing {} }

// Returns where the code is listed, or where it would go.
pub fn Mailing.position(self, code: Int) -> Size {
  claim result <= @lots.size
  claim every i in 0..@lots.size { (i < result) == (@lots[i].code < code) }

  @lots.partition_point(lot => lot.code < code)
}

// Returns none if the code isn't listed.
pub fn Mailing.count_for(self, code: Code) -> Count? {
  claim if result is some(count) {
    @lots.has(Lot { code, count })
  } else {
    every each in @lots { each.code != code }
  }

  lot = try @lots.get(@position(code))
  if lot.code == code { lot.count } else { none }
}

// Lists the lot's code if it's new, and otherwise replaces its count.
pub fn Mailing.set(edit self, lot: Lot) {
  claim every each: Lot {
    @lots.has(each) == if each.code == lot.code { each == lot } else { (old @lots).has(each) }
  }

  at = @position(lot.code)
  if at < @lots.size and @lots[at].code == lot.code {
    @lots[at] = lot
  } else {
    @lots.insert(at, lot)
  }
}

// The code would have more than `max_count` pieces.
pub data TooMany { code: Code }

spec fn has_code(lots: [Lot], code: Int) -> Bool {
  any lot in lots { lot.code == code }
}

// `total` has just the codes in `lots`, each with all the pieces that they have for it.
pub spec fn is_total_of(total: [Lot], lots: [Lot]) -> Bool {
  (every lot in lots { has_code(total, lot.code) }) and every lot in total {
    has_code(lots, lot.code) and lot.count == pieces_for(lots, lot.code)
  }
}

// Adds up the lots for each code, which may come in any order.
pub fn Mailing.of(lots: [Lot]) -> Mailing {
  claim if succeeds { is_total_of(result.lots, lots) }
  claim if fails TooMany(e) { pieces_for(lots, e.code) > max_count }

  var total = Mailing.new()

  // In order, each new code goes on the end and none has to be moved.
  in_order = lots.sorted_by(lot => lot.code)
  for at, lot in in_order {
    invariant is_total_of(total.lots, in_order[..at])

    total.add(lot)
  }

  total
}

fn Mailing.add(edit self, lot: Lot) {
  so_far = @count_for(lot.code) else 0
  count = Count.of(so_far + lot.count) else fail TooMany { code: lot.code }
  @set(Lot { code: lot.code, count })
}

pub fn Mailing.pieces(self) -> Int { @lots.sum(lot => Int(lot.count)) }

pub fn Mailing.remove(edit self, code: Code) {
  claim every each: Lot {
    @lots.has(each) == (each.code != code and (old @lots).has(each))
  }

  @lots.retain(lot => lot.code != code)
}

// Each target is for a code that's listed, and is above its count.
pub spec fn are_above(targets: [Lot], lots: [Lot]) -> Bool {
  every target in targets {
    any lot in lots { lot.code == target.code and lot.count < target.count }
  }
}

// No code has two different targets.
pub spec fn are_distinct(targets: [Lot]) -> Bool {
  every a in targets {
    every b in targets { a.code != b.code or a == b }
  }
}

// Returns the lot with its count brought up to its code's target, if it has one.
pub fn raised(lot: Lot, targets: [Lot]) -> Lot {
  claim result.code == lot.code and result.count >= lot.count
  claim result == lot or targets.has(result)
  claim (result != lot)
    == any target in targets { target.code == lot.code and target.count > lot.count }

  targets.first_where(target => target.code == lot.code and target.count > lot.count) else lot
}

pub fn Mailing.raise_to(edit self, targets: [Lot]) {
  claim @lots == (old @lots).map(lot => raised(lot, targets))

  @lots = @lots.map(lot => raised(lot, targets))
}

// As `raise_to`, for when there may be a target for every code.
pub fn Mailing.raise_each(edit self, targets: Map<Code, Count>) {
  @lots = @lots.map(lot => if targets.get(lot.code) is some(count) and count > lot.count {
    Lot { code: lot.code, count }
  } else {
    lot
  })
}
