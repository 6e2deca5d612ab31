// What other programs can do to a run's files. Each also tells the Run what to expect afterward.
import server/scenarios { wait }
import ./checked_run { Run, labels_for }
import ./samples { sheet_of }
import ./sheet_file

fn other_sheet() -> Text { sheet_file.encode(sheet_of([(45701, 9)])) }

pub type SheetMeddling = remove | cut_short | replace

pub fn meddle_with_sheet(edit run: Run, meddling: SheetMeddling) {
  was_unsaved = run.foreign_text is not none
  run.foreign_text = match meddling {
    :remove => none
    :cut_short => "{other_sheet()[..40]}"
    :replace => other_sheet()
  }

  if run.foreign_text is some(text) {
    scenarios.write_file("sheet.json", text)
  } else {
    scenarios.remove_file("sheet.json")
    if was_unsaved { wait(2s) }  // A save that has failed is tried again this often.
  }
}

pub type SpareMeddling = take_a_name | free_a_name | change_mine | remove_mine

pub fn meddle_with_spares(edit run: Run, meddling: SpareMeddling) {
  name = match meddling {
    :take_a_name => run.free_name()
    :free_a_name => run.foreign_spares.keys().first() else return
    :change_mine | :remove_mine => run.spare.take() else return
  }

  if meddling is :free_a_name | :remove_mine {
    scenarios.remove_file(name)
    _ = run.foreign_spares.swap_remove(name)
  } else {
    text = other_sheet()
    scenarios.write_file(name, text)
    run.foreign_spares[name] = text
  }
}

pub type LabelsMeddling = remove | cut_short | add_a_line | change_a_digit | bring_up_to_date

pub fn meddle_with_labels(edit run: Run, meddling: LabelsMeddling) {
  text = run.labels_text else ""
  run.labels_text = match meddling {
    :remove => none
    :cut_short => "{text.first_bytes(text.size / 2)}"
    :add_a_line => "{text}\n"
    :change_a_digit => text.replace("44101", "44102")
    :bring_up_to_date => labels_for(run.plan())
  }

  if run.labels_text is some(changed) {
    scenarios.write_file("labels.txt", changed)
  } else {
    scenarios.remove_file("labels.txt")
  }
}
