// Whole sessions of keys, typed into the real main. A Run checks the screen and the disk after each
// key, as checked_run.tests describes, so these tests have few expects of their own.
import server/scenarios { read_file, wait }
import ./checked_run { Ending, Run, with_run }
import ./key_steps {
  Step, add_code, change_setting, import_list, set_count, set_thickness, star_on_near_misses,
  typing,
}
import ./keys_model { Key, Paper, huge_list, small_list }
import ./other_programs {
  LabelsMeddling, SheetMeddling, SpareMeddling, meddle_with_labels, meddle_with_sheet,
  meddle_with_spares,
}

// Runs a whole session, and passes `at_end` what's on the sheet after the last key.
fn play(edits: [List<Key>], at_end: fn(Paper)) {
  with_run((edit run) => {
    for keys in edits { run.press_each(keys) }
    run.press(:escape)
    run.quit()
    at_end(run.desk.paper)
  })
}

type Steps = List<Step> where it.size <= 24

test "after each key, the saved file holds what was typed, and the screen shows it" (steps: Steps)
    with scenarios {
  play(steps.map(step => step.keys()), _ => {})
}

test "one of each edit is saved and shown, and a refusal of each changes nothing" with scenarios {
  accepted: List<List<Key>> = [
    typing("+"),
    add_code("00501", "149"),
    [:down],
    set_count("9999999"),
    set_thickness("0.5"),
    change_setting(tabs: 0, value: ".4"),  // the 5-digit rate
    change_setting(tabs: 3, value: "80"),  // the 3-digit minimum
    [:down],
    typing("ddu"),
  ]
  refused: List<List<Key>> = [
    add_code("00501", "0"),
    add_code("4321", "149"),
    set_count("10000000"),
    [:escape],
    set_thickness("21.0001"),
    [:escape],
    change_setting(tabs: 0, value: "80"),
  ]
  play(accepted + refused, paper => {
    expect paper.counts == Map.of_pairs([(501, 149), (43215, 9_999_999), (43221, 75), (44101, 149)])
    expect paper.settings.values() == [400, 150, 407, 80, 433, 210_000, 5000]
  })
}

test "each kind of import is saved and shown, and no list is changed" with scenarios {
  edits: List<List<Key>> = [
    import_list(small_list, count_heading: "n", then: "a"),
    import_list(huge_list, count_heading: "n", then: "a"),  // 43215 would have too many.
    [:escape],
    typing("u"),
    import_list(huge_list, count_heading: "n", then: "a"),
    import_list(small_list, count_heading: "7", then: "a"),  // There's no such heading.
    [:escape],
    import_list(small_list, count_heading: "", then: "ar"),  // Only replacing works.
    import_list(small_list, count_heading: "", then: "a"),
  ]
  play(edits, paper => expect paper.counts == Map.of_pairs([(501, 2), (43215, 4), (44102, 2)]))
}

test "*, an undo, and * again after an edit are each saved and shown" with scenarios {
  play([star_on_near_misses, typing("u"), add_code("00501", "149"), star_on_near_misses], paper => {
    expect paper.counts
      == Map.of_pairs([(501, 150), (43215, 150), (43220, 75), (43221, 75), (44101, 150)])
  })
}

test "Left stops at the first tab, and + in a dialog is only text" with scenarios {
  play([[:left], add_code("43216", "0"), [:enter], typing("+149\r")], paper => {
    expect paper.counts
      == Map.of_pairs([(43215, 148), (43216, 0), (43220, 75), (43221, 74), (44101, 149)])
  })
}

type Turns = List<(SheetMeddling?, Step)> where it.size <= 8

test "whatever other programs do to the file, the sheet is in it or the clerk is told" (
  turns: Turns,
  last: SheetMeddling?,
) with scenarios {
  with_run((edit run) => {
    for (before, step) in turns {
      if before is some(meddling) { meddle_with_sheet(edit run, meddling) }
      run.press_each(step.keys())
    }

    run.press(:escape)
    if last is some(meddling) { meddle_with_sheet(edit run, meddling) }
    run.quit()
  })
}

type BusyTurns = List<(SheetMeddling?, SpareMeddling?, Step)> where it.size <= 8

test "however a run ends, its edits are in the file or the spare, and no one else's are lost" (
  turns: BusyTurns,
  last: SpareMeddling?,
  ending: Ending,
) with scenarios {
  with_run((edit run) => {
    meddle_with_sheet(edit run, :replace)
    for (to_sheet, to_spares, step) in turns {
      if to_spares is some(meddling) { meddle_with_spares(edit run, meddling) }
      if to_sheet is some(meddling) { meddle_with_sheet(edit run, meddling) }
      run.press_each(step.keys())
    }

    run.press(:escape)
    if last is some(meddling) { meddle_with_spares(edit run, meddling) }
    run.end(ending)
  })
}

test "if the file is replaced after the last edit, the edits are kept whatever befalls the spare"
    with scenarios {
  (meddling, ending) = (each(SpareMeddling.all), each(Ending.all))
  with_run((edit run) => {
    meddle_with_spares(edit run, :take_a_name)
    run.press(:char('+'))
    meddle_with_sheet(edit run, :replace)
    run.press(:down)
    expect run.spare == "sheet.json.unsaved-2"
    meddle_with_spares(edit run, meddling)
    run.end(ending)
  })
}

type LabelsTurn = write | edit_sheet(Step) | meddle(LabelsMeddling) | replace_sheet
type LabelsTurns = List<LabelsTurn> where it.size <= 12

fn take_turn(edit run: Run, turn: LabelsTurn) {
  // Millions of pieces would make too many labels to hold in a test.
  if turn is :write | :meddle(:bring_up_to_date) and run.plan().tray_count() > 1000 { return }
  match turn {
    :write => run.press_each([Key.escape] + typing("ly"))
    :edit_sheet(step) => run.press_each(step.keys())
    :meddle(meddling) => meddle_with_labels(edit run, meddling)
    :replace_sheet => meddle_with_sheet(edit run, :replace)
  }

  if turn is :meddle(_) | :replace_sheet {
    wait(2s)
    run.check()
  }
}

test "whatever is done to the sheet or the labels, there's a warning just when they differ" (
  turns: LabelsTurns,
  last: LabelsMeddling?,
) with scenarios {
  with_run((edit run) => {
    for turn in [LabelsTurn.write] + turns { take_turn(edit run, turn) }
    run.press(:escape)
    if last is some(meddling) and run.plan().tray_count() <= 1000 {
      meddle_with_labels(edit run, meddling)
    }

    run.quit()
  })
}

test "OLD LABELS is right after each kind of change to the labels, and an edit that's undone"
    with scenarios {
  turns: List<LabelsTurn> = [
    :write,
    :meddle(each(LabelsMeddling.all)),
    :edit_sheet(:top_up),
    :edit_sheet(:undo),
  ]
  with_run((edit run) => {
    for turn in turns { take_turn(edit run, turn) }
    run.quit()
  })
}

test "there's no OLD LABELS after writing 100,000 labels, which takes longer than other keys"
    with scenarios {
  with_run((edit run) => {
    run.press_each(typing("9999999\rly"))
    expect run.window.screen().contains("Wrote 100,003 labels")
    run.quit()
  })
}

type FewSteps = List<Step> where it.size <= 4

// Ten columns have room for just the two words and an ellipsis.
type Width = Int where 10 <= it <= 100
type Height = Int where 1 <= it <= 24

test "NOT SAVED is in sight in a window of any size, whatever else is open" (
  steps: FewSteps,
  width: Width,
  height: Height,
  has_old_labels: Bool,
) with scenarios {
  with_run((edit run) => {
    if has_old_labels { take_turn(edit run, :meddle(:add_a_line)) }
    meddle_with_sheet(edit run, :replace)
    run.window.resize(width, height)
    for key in [Key.end] + steps.flat_map(step => step.keys()) {
      run.window.press(key.sequence())
      expect run.window.screen().contains("NOT SAVED")
        and read_file("sheet.json") == run.foreign_text
    }
  })
}
