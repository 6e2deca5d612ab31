// Why a listed code has just its own lot's pieces.
part of mailing

pub proof fn listed_once(lots: [Lot], at: Int) {
  require is_in_order(lots), 0 <= at < lots.size

  claim pieces_for(lots, lots[at].code) == lots[at].count
}
