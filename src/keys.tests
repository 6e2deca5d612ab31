// Whole sessions of keys, typed into the real main. A Run checks the screen and the disk after each
// key, as checked_run.tests describes, so these tests have few expects of their own.
import server/scenarios { read_file, wait }
import ./checked_run { Ending, Run, with_run }
import ./key_steps { Step, typing }
import ./keys_model { Key, Paper }
import ./other_programs {
  LabelsMeddling, SheetMeddling, SpareMeddling, meddle_with_labels, meddle_with_sheet,
  meddle_with_spares,
}

// Runs a whole session, and passes `at_end` what's on the sheet after the last key.
fn play(steps: [Step], at_end: fn(Paper)) {
  with_run((edit run) => {
    for key in steps.flat_map(step => step.keys()) + [:escape] { run.press(key) }
    run.quit()
    at_end(run.desk.paper)
  })
}

type Steps = List<Step> where it.size <= 24

test "after each key, the saved file holds what was typed, and the screen shows it" (steps: Steps)
    with scenarios {
  play(steps, _ => {})
}

test "so it does through one of each edit, and a refusal of each" with scenarios {
  accepted: List<Step> = [
    :top_up,
    :add(1, 0),
    :next_row,
    :count(2),
    :thickness(2),
    :setting(0, 0),
    :setting(3, 1),
    :next_row,
    :key(1),
    :key(1),
    :undo,
  ]
  refused: List<Step> = [
    :add(1, 1),
    :add(3, 0),
    :count(3),
    :close,
    :thickness(3),
    :close,
    :setting(0, 1),
  ]
  play(accepted + refused, paper => {
    expect paper.counts == Map.of_pairs([(501, 149), (43215, 9_999_999), (43221, 75), (44101, 149)])
    expect paper.settings.values() == [400, 150, 407, 80, 433, 210_000, 5000]
  })
}

test "so it does through each kind of import, and no list is changed" with scenarios {
  steps: List<Step> = [
    :import_list(1, 0),
    :import_list(2, 0),
    :close,
    :undo,
    :import_list(2, 0),
    :import_list(3, 0),
    :close,
    :import_list(0, 2),
    :import_list(0, 0),
  ]
  play(steps, paper => expect paper.counts == Map.of_pairs([(501, 2), (43215, 4), (44102, 2)]))
}

test "so it does through *, an undo, and * again after an edit" with scenarios {
  play([:take_all, :undo, :add(1, 0), :take_all], paper => {
    expect paper.counts
      == Map.of_pairs([(501, 150), (43215, 150), (43220, 75), (43221, 75), (44101, 150)])
  })
}

test "Left stops at the first tab, and + in a dialog is only text" with scenarios {
  (left, enter) = (Step.key(17), Step.key(21))
  play([left, :add(0, 1), enter, :top_up, :count(0)], paper => {
    expect paper.counts
      == Map.of_pairs([(43215, 148), (43216, 0), (43220, 75), (43221, 74), (44101, 149)])
  })
}

type Turns = List<(SheetMeddling?, Step)> where it.size <= 8

test "whatever other programs do to the file, the sheet is in it or the clerk is told" (
  turns: Turns,
  last: SheetMeddling?,
) with scenarios {
  with_run((edit run) => {
    for (before, step) in turns {
      if before is some(meddling) { meddle_with_sheet(edit run, meddling) }
      for key in step.keys() { run.press(key) }
    }

    run.press(:escape)
    if last is some(meddling) { meddle_with_sheet(edit run, meddling) }
    run.quit()
  })
}

type BusyTurns = List<(SheetMeddling?, SpareMeddling?, Step)> where it.size <= 8

test "however a run ends, its edits are in the file or the spare, and no one else's are lost" (
  turns: BusyTurns,
  last: SpareMeddling?,
  ending: Ending,
) with scenarios {
  with_run((edit run) => {
    meddle_with_sheet(edit run, :replace)
    for (to_sheet, to_spares, step) in turns {
      if to_spares is some(meddling) { meddle_with_spares(edit run, meddling) }
      if to_sheet is some(meddling) { meddle_with_sheet(edit run, meddling) }
      for key in step.keys() { run.press(key) }
    }

    run.press(:escape)
    if last is some(meddling) { meddle_with_spares(edit run, meddling) }
    run.end(ending)
  })
}

test "so they are if the file is replaced after the last edit, whatever befalls the spare"
    with scenarios {
  (meddling, ending) = (each(SpareMeddling.all), each(Ending.all))
  with_run((edit run) => {
    meddle_with_spares(edit run, :take_a_name)
    run.press(:char('+'))
    meddle_with_sheet(edit run, :replace)
    run.press(:down)
    expect run.spare == "sheet.json.unsaved-2"
    meddle_with_spares(edit run, meddling)
    run.end(ending)
  })
}

type LabelsTurn = write | edit_sheet(Step) | meddle(LabelsMeddling) | replace_sheet
type LabelsTurns = List<LabelsTurn> where it.size <= 12

fn take_turn(edit run: Run, turn: LabelsTurn) {
  // Millions of pieces would make too many labels to hold in a test.
  if turn is :write | :meddle(:bring_up_to_date) and run.plan().tray_count() > 1000 { return }
  match turn {
    :write => for key in [Key.escape] + typing("ly") { run.press(key) }
    :edit_sheet(step) => for key in step.keys() { run.press(key) }
    :meddle(meddling) => meddle_with_labels(edit run, meddling)
    :replace_sheet => meddle_with_sheet(edit run, :replace)
  }

  if turn is :meddle(_) | :replace_sheet {
    wait(2s)
    run.check()
  }
}

test "whatever is done to the sheet or the labels, there's a warning just when they differ" (
  turns: LabelsTurns,
  last: LabelsMeddling?,
) with scenarios {
  with_run((edit run) => {
    for turn in [LabelsTurn.write] + turns { take_turn(edit run, turn) }
    run.press(:escape)
    if last is some(meddling) and run.plan().tray_count() <= 1000 {
      meddle_with_labels(edit run, meddling)
    }

    run.quit()
  })
}

test "so there is after each kind of change to the labels, and an edit that's undone"
    with scenarios {
  turns: List<LabelsTurn> = [
    :write,
    :meddle(each(LabelsMeddling.all)),
    :edit_sheet(:top_up),
    :edit_sheet(:undo),
  ]
  with_run((edit run) => {
    for turn in turns { take_turn(edit run, turn) }
    run.quit()
  })
}

test "so there is after writing 100,000 labels, which takes longer than other keys" with scenarios {
  with_run((edit run) => {
    for key in typing("9999999\rly") { run.press(key) }
    expect run.window.screen().contains("Wrote 100,003 labels")
    run.quit()
  })
}

type FewSteps = List<Step> where it.size <= 4

// Ten columns have room for just the two words and an ellipsis.
type Width = Int where 10 <= it <= 100
type Height = Int where 1 <= it <= 24

test "NOT SAVED is in sight in a window of any size, whatever else is open" (
  steps: FewSteps,
  width: Width,
  height: Height,
  has_old_labels: Bool,
) with scenarios {
  with_run((edit run) => {
    if has_old_labels { take_turn(edit run, :meddle(:add_a_line)) }
    meddle_with_sheet(edit run, :replace)
    run.window.resize(width, height)
    for key in [Key.end] + steps.flat_map(step => step.keys()) {
      run.window.press(key.sequence())
      expect run.window.screen().contains("NOT SAVED")
        and read_file("sheet.json") == run.foreign_text
    }
  })
}
