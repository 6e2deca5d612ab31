// What a list would do to the sheet. A choice takes the very plan that was shown for it.
import ./mailing { Code, Mailing, is_total_of, max_count, pieces_for }
import ./plan { Plan, Sheet }
import ./tally { Tally }

pub type Choice = add | replace

pub type Outcome = plan(Frozen<Plan>) | too_many(Code)

pub data Preview { tally: Tally, added: Outcome, replaced: Frozen<Plan> }

pub fn Preview.of(sheet: Sheet, take tally: Tally) -> Preview {
  claim result.tally == old tally
  claim result.replaced.sheet == Sheet { ..sheet, mailing: old tally.mailing }

  spec both = sheet.mailing.lots + old tally.mailing.lots
  claim match result.added {
    :plan(after) => is_total_of(after.sheet.mailing.lots, both)
      and after.sheet == Sheet { ..sheet, mailing: after.sheet.mailing }
    :too_many(code) => pieces_for(both, code) > max_count
  }

  Preview {
    added: after_adding(sheet, tally.mailing),
    replaced: plan_with(sheet, tally.mailing),
    tally,
  }
}

fn after_adding(sheet: Sheet, list: Mailing) -> Outcome {
  both = Mailing.of(sheet.mailing.lots + list.lots) catch e { return :too_many(e.code) }
  :plan(plan_with(sheet, both))
}

fn plan_with(sheet: Sheet, take counts: Mailing) -> Frozen<Plan> {
  Frozen.of(Plan.of(Sheet { ..sheet, mailing: counts }))
}

pub fn Preview.outcome(self, choice: Choice) -> Outcome {
  match choice {
    :add => @added
    :replace => :plan(@replaced)
  }
}
