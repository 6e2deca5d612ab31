// The state of the interface, and what the clerk can do to it. This module knows nothing about the
// screen or about files.
import ./mailing { Lot, Mailing }
import ./typed

// What's typed so far in the dialog that adds codes.
pub data Adding { code: Text = "", count: Text = "" }

// What's typed so far in the dialog that changes a code's count.
pub data Counting { lot: Lot, count: Text = "" }

pub type Dialog = closed | adding(Adding) | counting(Counting)

// The outcome of the last key.
pub type Notice = nothing | done(Text) | problem(Text)

pub data App {
  mailing: Mailing = Mailing.new(),
  selected_code: Size = 0,
  dialog: Dialog = :closed,
  notice: Notice = :nothing,
}

pub fn App.selected_lot(self) -> Lot? { @mailing.lots.get(@selected_code) }

// Acts on what was typed in the open dialog. After a mistake, the dialog stays as it is.
pub fn App.submit(edit self) {
  match @dialog {
    :closed => {}
    :adding(form) => @add_code(form)
    :counting(form) => @change_count(form)
  } catch mistake {
    @notice = :problem(mistake.message)
  }
}

// Leaves the dialog open, so that a list of codes can be typed one after another.
fn App.add_code(edit self, form: Adding) {
  lot = Lot { code: typed.code(form.code), count: typed.count(form.count) }
  if @mailing.count_for(lot.code) is some(count) {
    fail typed.Mistake {
      message: "{lot.code.zero_pad(5)} is already listed, with a count of {count.with_commas()}.",
    }
  }

  @mailing.set(lot)
  @selected_code = @mailing.position(lot.code)
  @dialog = :adding(Adding {})
  @notice = :done("Added {lot.code.zero_pad(5)}.")
}

fn App.change_count(edit self, form: Counting) {
  @mailing.set(Lot { ..form.lot, count: typed.count(form.count) })
  @dialog = :closed
}

pub fn App.remove_selected(edit self) {
  lot = @selected_lot() else return
  @mailing.remove(lot.code)
  @notice = :done("Removed {lot.code.zero_pad(5)}.")
}
