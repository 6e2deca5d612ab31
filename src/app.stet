// The state of the interface, and what the clerk can do to it. This module knows nothing about the
// screen or about files.
import ./chosen_misses { has_taken }
import ./form { Field, Form, Mistake }
import ./mailing { Lot, Mailing, has_added }
import ./plan { Plan, Sheet }
import ./preview { Choice, Preview }
import ./tally { Tally }
import ./tariff { Usd }
import ./top_up { TopUp }
import ./words

// The outcome of the last key.
pub type Notice = nothing | done(Text) | problem(Text)

pub type Tab = codes | near_misses | trays

// labeling.stet writes the labels once the clerk has confirmed.
pub type LabelRequest = idle | asking | confirmed

// importing.stet reads the list once the clerk has named it.
pub type ListRequest = idle | named | previewing(Frozen<Preview>)

pub data App {
  // There's none until the clerk has given the rates. It's frozen because the state is copied for
  // every key.
  plan: Frozen<Plan>? = none,
  // Goes up whenever the sheet changes.
  revision: Int = 0,
  // The sheet before each edit, the latest last.
  earlier: List<Frozen<Sheet>> = [],
  tab: Tab = :codes,
  selected_code: Size = 0,
  selected_miss: Size = 0,
  selected_tray: Size = 0,
  form: Form? = none,
  labels: LabelRequest = :idle,
  list: ListRequest = :idle,
  notice: Notice = :nothing,
}

pub fn App.new(saved: Sheet?) -> App {
  sheet = saved else return App { form: form.for_new_sheet() }
  App { plan: Frozen.of(Plan.of(sheet)) }
}

fn App.sheet(self) -> read Sheet {
  if @plan is some(current) { current.sheet } else { panic("a sheet is set up before it's edited") }
}

fn App.replace_sheet(edit self, take sheet: Sheet) {
  if @plan is some(current) {
    if current.sheet == sheet { return }
    @earlier.push(Frozen.of(current.sheet))
  }

  @show_sheet(sheet)
}

fn App.show_sheet(edit self, take sheet: Sheet) { @show_plan(Frozen.of(Plan.of(sheet))) }

fn App.show_plan(edit self, take next: Frozen<Plan>) {
  @plan = next
  @revision += 1
}

pub fn App.undo(edit self) {
  // It gives back just the sheet from before the last step.
  claim if (old @earlier).last() is some(previous) {
    @plan is some(after) and after.sheet == previous and @earlier + [previous] == old @earlier
  }

  sheet = @earlier.pop() else return
  @show_sheet(sheet.into_owned())
  @notice = :done("Undid the last change.")
}

fn App.change(edit self, make_change: fn(edit Sheet)) {
  var sheet = copy @sheet()
  make_change(edit sheet)
  @replace_sheet(sheet)
}

// Acts on Enter in one of the form's fields, and returns the field that the cursor should move to.
pub fn App.enter(edit self, field: Field) -> Field? {
  typed = try @form
  if typed.next_blank(field) is some(next) { return next }
  @accept(typed) catch mistake {
    @notice = :problem(mistake.message)
    return mistake.field
  }

  if typed.purpose is :choose_list { return none }  // It stays open in case the list is refused.
  if typed.purpose is not :add_codes {
    @form = none
    return none
  }

  // This one stays open, so that a list of codes can be typed one after another.
  @form = form.for_new_code()
  :code
}

fn App.accept(edit self, typed: Form) {
  match typed.purpose {
    :add_codes => @add(Lot { code: typed.code(), count: typed.count() })
    :set_count(lot) => {
      count = typed.count()
      @change(sheet => sheet.mailing.set(Lot { code: lot.code, count }))
    }
    :set_thickness(_) => {
      sizes = typed.sizes(@sheet().sizes.tray_depth)
      @change(sheet => sheet.sizes = sizes)
    }
    :choose_list => @list = :named
    :set_up => {
      mailing = if @plan is some(current) { current.sheet.mailing } else { Mailing.new() }
      @replace_sheet(Sheet {
        tariff: typed.tariff(),
        sizes: typed.sizes(typed.tray_depth()),
        mailing,
      })
    }
  }
}

fn App.add(edit self, lot: Lot) {
  if @sheet().mailing.count_for(lot.code) is some(count) {
    fail Mistake {
      field: :code,
      message: "{lot.code.zero_pad(5)} is already listed, with a count of {count.with_commas()}.",
    }
  }

  @change(sheet => sheet.mailing.set(lot))
  @selected_code = @sheet().mailing.position(lot.code)
  @notice = :done("Added {lot.code.zero_pad(5)}.")
}

pub fn App.remove(edit self, lot: Lot) {
  @change(sheet => sheet.mailing.remove(lot.code))
  @notice = :done("Removed {lot.code.zero_pad(5)}.")
}

pub fn App.add_pieces(edit self, miss: TopUp) {
  // It adds the pieces that were listed and changes nothing else, and the total falls by the
  // saving.
  claim if old @plan is some(before)
      and top_up.is_exact(miss, before.sheet.mailing.lots, before.sheet.tariff) {
    @plan is some(after)
      and has_added(
        after.sheet.mailing.lots,
        before.sheet.mailing.lots,
        miss.additions(before.sheet.mailing),
      )
      and after.sheet.tariff == before.sheet.tariff
      and after.sheet.sizes == before.sheet.sizes
      and before.postage.units - after.postage.units == miss.saving.units
  }

  @change(sheet => sheet.mailing.raise_to(miss.targets))
  @notice = added_and_saved(miss.extra_pieces, miss.saving)
}

pub fn App.take_chosen_misses(edit self) {
  // If any near miss is listed, it takes those that were chosen, for just the pieces and the saving
  // that were shown, as one step to undo.
  claim if old @plan is some(before) and before.near_misses.size > 0 {
    @plan is some(after)
      and has_taken(after.sheet.mailing.lots, before.sheet.mailing.lots, before.chosen_misses.taken)
      and after.sheet.mailing.lots.sum(lot => lot.count)
          - before.sheet.mailing.lots.sum(lot => lot.count)
        == before.chosen_misses.extra_pieces
      and before.postage.units - after.postage.units == before.chosen_misses.saving.units
      and @revision > old @revision
      and @earlier == old @earlier + [Frozen.of(before.sheet)]
  } else {
    identical(self, old self)
  }

  // It never raises the postage, takes a piece away, or touches what no listed near miss names.
  claim if old @plan is some(before) {
    @plan is some(after)
      and after.postage <= before.postage
      and after.sheet == Sheet { ..before.sheet, mailing: after.sheet.mailing }
      and only_adds_to_named(
        after.sheet.mailing.lots, before.sheet.mailing.lots, before.near_misses,
      )
  }

  current = copy @plan else return
  chosen = current.chosen_misses
  if current.near_misses.is_empty() { return }
  @change(sheet => sheet.mailing = chosen.after)
  @notice = added_and_saved(chosen.extra_pieces, chosen.saving)
}

spec fn only_adds_to_named(after: [Lot], before: [Lot], misses: [TopUp]) -> Bool {
  after.size == before.size and every i in 0..before.size {
    after[i] == before[i]
      or (after[i].code == before[i].code
        and after[i].count > before[i].count
        and any miss in misses { top_up.adds_to(miss, before[i].code) })
  }
}

fn added_and_saved(extra_pieces: Int, saving: Usd) -> Notice {
  :done("Added {words.pieces(extra_pieces)}, and saved {words.dollars(saving)}.")
}

pub fn App.show_preview(edit self, take tally: Tally) {
  // Nothing changes until the clerk chooses.
  claim identical(self, App { ..old self, list: @list, form: none })

  @list = :previewing(Frozen.of(Preview.of(@sheet(), tally)))
  @form = none
}

pub fn App.refuse_list(edit self, why: Str) {
  @list = :idle
  if edit @form is some(typed) { typed.refusal = why }
}

// It's a step to undo even if no count changes, so that `u` never takes back the edit before it.
pub fn App.import_list(edit self, preview: Preview, choice: Choice) {
  // It gives the plan that was previewed, as one step to undo, or else does nothing.
  claim match preview.outcome(choice) {
    :plan(shown) => identical(@plan, some(shown))
      and @revision > old @revision
      and old @plan is some(before)
      and @earlier == old @earlier + [Frozen.of(before.sheet)]
    :too_many(_) => identical(self, old self)
  }

  :plan(after) = preview.outcome(choice) else return
  @earlier.push(Frozen.of(@sheet()))
  @show_plan(after)
  @list = :idle
  pieces = words.pieces(preview.tally.mailing.pieces())
  @notice =
    :done("Imported {pieces}, and left out {words.counted(preview.tally.left_out.size, "row")}.")
}

pub fn App.ask_for_labels(edit self) {
  if @plan?.tray_count() == 0 {
    @notice = :problem("There are no trays to label.")
  } else {
    @labels = :asking
  }
}
