// Types into the real main one key at a time. After each key, the saved file has to hold what the
// model says was typed, and the screen has to show that file. If another program has written the
// file, it has to be left alone, and the screen has to say so and name a spare that holds the
// edits.
// The screen has to say OLD LABELS just when the labels file isn't the one for that sheet. No other
// file may be written, anywhere on the disk.
import json { Json }
import server/scenarios { read_file, wait }
import /test/keyboard { ctrl_c }
import ./advice
import ./app { App }
import ./headless { lines_drawn }
import ./keys_model { Desk, Key, Paper, Question }
import ./labels
import ./machine { Window }
import ./model
import ./plan { Plan }
import ./samples { Quarter, sheet_of }
import ./screen_text { lines_of, spare_named_in, squeezed }
import ./sheet_file

// The file's format, stated again so that a change to it is noticed.
type Number = Decimal(4)
data FileLot { code: Text, pieces: Int }
data File { tariff: Map<Text, Number>, sizes: Map<Text, Number>, counts: List<FileLot> }

File is Json

fn paper_in(text: Str) -> Paper {
  file = json.decode<File>(text)
  var settings = Map<Question, Int>()
  for question in Question.all {
    number = file.tariff.get(question.name) else file.sizes.get(question.name) else continue
    settings[question] = number.units / 10.pow(4 - question.places)
  }

  Paper {
    settings,
    counts: Map.of(
      file.counts,
      lot => (lot.code.to_int() else panic("a code is digits"), lot.pieces),
    ),
  }
}

const columns = 120
const rows = 44
const summary_rows = 6

fn reopened(saved: Str) -> List<Text> {
  lines_drawn(App.new(sheet_file.decode(saved)), columns, rows)
}

fn code_rows(lines: [Text]) -> List<Text> {
  lines.filter(
    line => line.size > 6
      and line[5] == ' '
      and line.bytes[..5].all(digit => digit.is_digit())
      and line.contains(" $")
      and line[6].is_digit()
  )
}

type Run {
  window: Window,
  desk: Desk,
  // What another program has left in the file.
  foreign_text: Text? = none,
  // The spare that the program should be keeping, and what's in those that aren't its own.
  spare: Text? = none,
  foreign_spares: Map<Text, Text> = Map(),
  // The last file that was seen to hold what was typed, and what the labels file should hold.
  sheet_text: Text,
  labels_text: Text? = none,
  // What the rest of the disk should hold.
  other_files: Map<Text, List<u8>>,
}

// There are more of these than any test takes.
const spare_names: List<Text> =
  ["sheet.json.unsaved"] + List.filled_by(11, at => "sheet.json.unsaved-{at + 2}")

fn Run.free_name(self) -> Text {
  spare_names.first_where(name => name != @spare and not @foreign_spares.has(name))
    else panic("every name is taken")
}

fn other_files() -> Map<Text, List<u8>> {
  var files = scenarios.main_host().edit_disk(disk => copy disk.files)
  files.retain((name, _) => name is not "sheet.json" | "labels.txt" and not spare_names.has(name))
  files
}

// The edits are in the sheet's file or the spare, and what others have written is as they left it.
fn Run.check_files(edit self) {
  saved = read_file("sheet.json") else panic("the sheet is gone")
  if @foreign_text is some(foreign) {
    expect saved == foreign
    if @desk.has_edited and @spare is none { @spare = @free_name() }
  } else {
    expect paper_in(saved) == @desk.paper
    (@sheet_text, @spare) = (saved, none)
  }

  for name in spare_names {
    if name == @spare {
      @sheet_text = read_file(name) else panic("there's no spare")
      expect paper_in(@sheet_text) == @desk.paper
    } else {
      expect read_file(name) == @foreign_spares.get(name)
    }
  }

  expect other_files() == @other_files
}

fn Run.plan(self) -> Plan { Plan.of(sheet_file.decode(@sheet_text)) }

fn labels_for(plan: Plan) -> Text {
  List.filled_by(plan.tray_count(), at => labels.label(plan, at + 1) + "\n").join("")
}

// The count comes first because a sheet can have millions of trays.
fn Run.has_old_labels(self) -> Bool {
  text = @labels_text else return false
  plan = @plan()
  text.count("| TRAY") != plan.tray_count() or text != labels_for(plan)
}

const labels_warning = "OLD LABELS: labels.txt doesn't match this sheet"

fn Run.check(edit self) {
  wait(machine.time_to_answer)
  @window.catch_up()
  screen = @window.screen()
  @check_files()
  expect screen.contains("NOT SAVED") == (@foreign_text is not none)
  expect spare_named_in(screen) == @spare
  expect read_file("labels.txt") == @labels_text
  expect screen.contains(labels_warning) == @has_old_labels()
  if @foreign_text is not none { return }

  saved = read_file("sheet.json") else panic("the sheet is gone")
  paper = @desk.paper
  expect (screen.contains("Esc closes") or screen.contains("Tray labels")) == @desk.has_dialog()
  expect screen.contains("Import preview") == (@desk.preview is not none)
  if @desk.preview is not none { return }
  (shown, from_file) = (lines_of(screen), reopened(saved))
  expect shown[..summary_rows] == from_file[..summary_rows]
  if @desk.has_dialog() or @desk.tab != 0 { return }

  listed = code_rows(shown)
  expect listed == code_rows(from_file) and listed.size == paper.counts.size
  for at, code in paper.counts.keys().sorted() {
    expect listed[at].starts_with("{code.zero_pad(5)} {paper.counts[code].with_commas()} ")
  }
}

// The pieces that the screen says + would add.
fn offered_by_plus(screen: Str) -> Map<Int, Int> {
  explanation = squeezed(screen.split_text("─").last() else "")
  if explanation.contains("Press + to add them.") {
    screen_text.additions_in(explanation)
  } else {
    Map()
  }
}

// The same for *. A row on the screen may be cut short, so the rows are worked out from the file.
fn Run.offered_by_star(self, screen: Str) -> Map<Int, Int> {
  if not screen.contains("Press * to add them.") { return Map() }
  plan = @plan()
  listed = plan.near_misses.map(miss => screen_text.additions_in(advice.additions(plan, miss)))
  model.most_for_each_code(model.taken_by_hand(plan.sheet, listed))
}

fn Run.press(edit self, key: Key) {
  screen = @window.screen()
  offered = if key is :char('*') { @offered_by_star(screen) } else { offered_by_plus(screen) }

  (before, was_previewing) = (lines_of(screen), @desk.preview is not none)
  @desk.press(key, offered)
  @window.process.type_text(key.sequence())
  if @desk.has_just_confirmed_labels {
    plan = @plan()
    @labels_text = labels_for(plan)
    wait(1ms * (plan.tray_count() / 50))  // The simulated disk takes over a second for 100,000.
  }

  @check()
  if was_previewing and @desk.preview is none {
    title = match key {
      :char('a') => "After adding "
      :char('r') => "After replacing "
      else => "As it is "
    }

    expect figures(before, title) == figures(lines_of(@window.screen()), "Total ")
  }
}

// The pieces, trays and postage on the line that has this title.
fn figures(lines: [Text], title: Str) -> Text {
  line = lines.first_where(line => line.starts_with(title)) else panic("there's no such line")
  line.trim_prefix(title)
}

// What another program can do to the sheet's file.
type Meddling = remove | cut_short | replace

fn Run.meddle(edit self, meddling: Meddling) {
  other_sheet = sheet_file.encode(sheet_of([(45701, 9)]))
  was_unsaved = @foreign_text is not none
  @foreign_text = match meddling {
    :remove => none
    :cut_short => "{other_sheet[..40]}"
    :replace => other_sheet
  }

  if @foreign_text is some(text) {
    scenarios.write_file("sheet.json", text)
  } else {
    scenarios.remove_file("sheet.json")
    if was_unsaved { wait(2s) }  // A save that has failed is tried again this often.
  }
}

// What another program can do among the spares.
type SpareMeddling = take_a_name | free_a_name | change_mine | remove_mine

fn Run.meddle_with_spares(edit self, meddling: SpareMeddling) {
  name = match meddling {
    :take_a_name => @free_name()
    :free_a_name => @foreign_spares.keys().first() else return
    :change_mine | :remove_mine => @spare.take() else return
  }

  if meddling is :free_a_name | :remove_mine {
    scenarios.remove_file(name)
    _ = @foreign_spares.swap_remove(name)
  } else {
    text = sheet_file.encode(sheet_of([(45701, 9)]))
    scenarios.write_file(name, text)
    @foreign_spares[name] = text
  }
}

// What another program can do to the labels file.
type LabelsMeddling = remove | cut_short | add_a_line | change_a_digit | bring_up_to_date

fn Run.meddle_with_labels(edit self, meddling: LabelsMeddling) {
  text = @labels_text else ""
  @labels_text = match meddling {
    :remove => none
    :cut_short => "{text.first_bytes(text.size / 2)}"
    :add_a_line => "{text}\n"
    :change_a_digit => text.replace("44101", "44102")
    :bring_up_to_date => labels_for(@plan())
  }

  if @labels_text is some(changed) {
    scenarios.write_file("labels.txt", changed)
  } else {
    scenarios.remove_file("labels.txt")
  }
}

type Ending = quit | interrupt | hangup | kill

fn Run.end(edit self, ending: Ending) {
  match ending {
    :quit => return @quit()
    :interrupt => @window.process.type_text(ctrl_c)
    :hangup => @window.process.signal(:hup)
    :kill => {
      wait(2s)  // It can't act on a change until it has looked.
      @check()
      @window.process.signal(:kill)
    }
  }

  expect @window.process.wait_for_exit(1s) is not none
  @check_files()
}

// A sheet that isn't in its file has to be printed too.
fn Run.quit(edit self) {
  exit_code = @window.quit()
  @check_files()
  reminder = if @has_old_labels() { "{labels_warning}\n" } else { "" }
  if @foreign_text is not none {
    printed = @window.new_output()
    from = printed.find('{') else panic("the sheet wasn't printed")
    to = printed.find_last('}') else panic("the sheet was cut short")
    expect exit_code == 1 and paper_in(printed[from..=to]) == @desk.paper
    expect spare_named_in(@window.process.stderr()) == @spare
    expect @window.process.stderr().contains(labels_warning) == (reminder != "")
  } else {
    expect exit_code == 0 and @window.process.stderr() == reminder
  }
}

fn with_run(scene: fn(edit Run)) {
  text = sheet_file.encode(sheet_of([(43215, 148), (43220, 75), (43221, 74), (44101, 149)]))
  machine.with_file("sheet.json", text, () => {
    for name in ["sheet.json.bak", "jobs/sheet.json", "/tmp/labels.txt"] {
      scenarios.write_file(name, "someone else's")
    }

    for name, good_rows in keys_model.lists {
      written = good_rows.map(((code, count)) => "{code.zero_pad(5)},{count}\n").join("")
      scenarios.write_file(name, "ZIP,N\n{written}Total,0\n")
    }

    at_start = other_files()
    var run = Run {
      window: Window.open("sheet.json", columns, rows),
      desk: Desk.new(paper_in(text)),
      sheet_text: text,
      other_files: at_start,
    }

    run.check()
    scene(edit run)
  })
}

// Runs a whole session, and passes `at_end` what's on the sheet after the last key.
fn play(steps: [Step], at_end: fn(Paper)) {
  with_run((edit run) => {
    for key in steps.flat_map(step => step.keys()) + [:escape] { run.press(key) }
    run.quit()
    at_end(run.desk.paper)
  })
}

type Loose = Int where 0 <= it <= 23

// Whole edits as well as single keys, since random letters seldom get through a dialog. Each edit's
// last choice is one that's usually refused, which leaves its dialog open for the keys that follow.
type Step =
  | add(Quarter, Quarter)
  | count(Quarter)
  | thickness(Quarter)
  | setting(samples.Digit, Quarter)
  | import_list(list: Quarter, choice: Quarter)
  | top_up
  | take_all
  | undo
  | next_row
  | close
  | key(Loose)

fn typing(text: Str) -> List<Key> {
  text.char_list().map(typed => match typed {
    '\r' => Key.enter
    '\t' => Key.tab
    else => Key.char(typed)
  })
}

fn Step.keys(self) -> List<Key> {
  counts = ["149", "0", "9999999", "10000000"]
  match self {
    :add(code, count) =>
      typing("a{["43216", "00501", "99999", "4321"][code]}\r{counts[count]}\r") + [:escape]
    :count(count) => typing("{counts[count]}\r")
    :thickness(choice) => typing("t{[".0001", "21", "0.5", "21.0001"][choice]}\r")
    :setting(field, choice) => typing("r" + "\t".repeat(field))
      + [:clear]
      + typing("{[".4", "80", "1", "0.37251"][choice]}\r")
    :import_list(list, choice) =>
      typing("i{["x\r\r", "x\r\rn", "z\r\rn", "x\r\r7"][list]}\r{["a", "r", "ar", ""][choice]}")
    :top_up => [:char('+')]
    :take_all => [:right, :char('*'), :left]
    :undo => [:char('u')]
    :next_row => [:down]
    :close => [:escape]
    :key(choice) => [
      (
        typing("adlrtyn170.\r\t") + [
          :backspace,
          :clear,
          :up,
          :down,
          :left,
          :right,
          :end,
          :char('d'),
          :enter,
          :char('i'),
          :char('*'),
        ]
      )[choice],
    ]
  }
}

type Steps = List<Step> where it.size <= 24

test "after each key, the saved file holds what was typed, and the screen shows it" (steps: Steps)
    with scenarios {
  play(steps, _ => {})
}

test "so it does through one of each edit, and a refusal of each" with scenarios {
  accepted: List<Step> = [
    :top_up,
    :add(1, 0),
    :next_row,
    :count(2),
    :thickness(2),
    :setting(0, 0),
    :setting(3, 1),
    :next_row,
    :key(1),
    :key(1),
    :undo,
  ]
  refused: List<Step> = [
    :add(1, 1),
    :add(3, 0),
    :count(3),
    :close,
    :thickness(3),
    :close,
    :setting(0, 1),
  ]
  play(accepted + refused, paper => {
    expect paper.counts == Map.of_pairs([(501, 149), (43215, 9_999_999), (43221, 75), (44101, 149)])
    expect paper.settings.values() == [400, 150, 407, 80, 433, 210_000, 5000]
  })
}

test "so it does through each kind of import, and no list is changed" with scenarios {
  steps: List<Step> = [
    :import_list(1, 0),
    :import_list(2, 0),
    :close,
    :undo,
    :import_list(2, 0),
    :import_list(3, 0),
    :close,
    :import_list(0, 2),
    :import_list(0, 0),
  ]
  play(steps, paper => expect paper.counts == Map.of_pairs([(501, 2), (43215, 4), (44102, 2)]))
}

test "so it does through *, an undo, and * again after an edit" with scenarios {
  play([:take_all, :undo, :add(1, 0), :take_all], paper => {
    expect paper.counts
      == Map.of_pairs([(501, 150), (43215, 150), (43220, 75), (43221, 75), (44101, 150)])
  })
}

test "Left stops at the first tab, and + in a dialog is only text" with scenarios {
  (left, enter) = (Step.key(17), Step.key(21))
  play([left, :add(0, 1), enter, :top_up, :count(0)], paper => {
    expect paper.counts
      == Map.of_pairs([(43215, 148), (43216, 0), (43220, 75), (43221, 74), (44101, 149)])
  })
}

type Turns = List<(Meddling?, Step)> where it.size <= 8

test "whatever other programs do to the file, the sheet is in it or the clerk is told" (
  turns: Turns,
  last: Meddling?,
) with scenarios {
  with_run((edit run) => {
    for (before, step) in turns {
      if before is some(meddling) { run.meddle(meddling) }
      for key in step.keys() { run.press(key) }
    }

    run.press(:escape)
    if last is some(meddling) { run.meddle(meddling) }
    run.quit()
  })
}

type BusyTurns = List<(Meddling?, SpareMeddling?, Step)> where it.size <= 8

test "however a run ends, its edits are in the file or the spare, and no one else's are lost" (
  turns: BusyTurns,
  last: SpareMeddling?,
  ending: Ending,
) with scenarios {
  with_run((edit run) => {
    run.meddle(:replace)
    for (to_sheet, to_spares, step) in turns {
      if to_spares is some(meddling) { run.meddle_with_spares(meddling) }
      if to_sheet is some(meddling) { run.meddle(meddling) }
      for key in step.keys() { run.press(key) }
    }

    run.press(:escape)
    if last is some(meddling) { run.meddle_with_spares(meddling) }
    run.end(ending)
  })
}

test "so they are if the file is replaced after the last edit, whatever befalls the spare"
    with scenarios {
  (meddling, ending) = (each(SpareMeddling.all), each(Ending.all))
  with_run((edit run) => {
    run.meddle_with_spares(:take_a_name)
    run.press(:char('+'))
    run.meddle(:replace)
    run.press(:down)
    expect run.spare == "sheet.json.unsaved-2"
    run.meddle_with_spares(meddling)
    run.end(ending)
  })
}

type LabelsTurn = write | edit_sheet(Step) | meddle(LabelsMeddling) | replace_sheet
type LabelsTurns = List<LabelsTurn> where it.size <= 12

fn Run.take_turn(edit self, turn: LabelsTurn) {
  // Millions of pieces would make too many labels to hold in a test.
  if turn is :write | :meddle(:bring_up_to_date) and @plan().tray_count() > 1000 { return }
  match turn {
    :write => for key in [Key.escape] + typing("ly") { @press(key) }
    :edit_sheet(step) => for key in step.keys() { @press(key) }
    :meddle(meddling) => @meddle_with_labels(meddling)
    :replace_sheet => @meddle(:replace)
  }

  if turn is :meddle(_) | :replace_sheet {
    wait(2s)
    @check()
  }
}

test "whatever is done to the sheet or the labels, there's a warning just when they differ" (
  turns: LabelsTurns,
  last: LabelsMeddling?,
) with scenarios {
  with_run((edit run) => {
    for turn in [LabelsTurn.write] + turns { run.take_turn(turn) }
    run.press(:escape)
    if last is some(meddling) and run.plan().tray_count() <= 1000 {
      run.meddle_with_labels(meddling)
    }

    run.quit()
  })
}

test "so there is after each kind of change to the labels, and an edit that's undone"
    with scenarios {
  turns: List<LabelsTurn> = [
    :write,
    :meddle(each(LabelsMeddling.all)),
    :edit_sheet(:top_up),
    :edit_sheet(:undo),
  ]
  with_run((edit run) => {
    for turn in turns { run.take_turn(turn) }
    run.quit()
  })
}

test "so there is after writing 100,000 labels, which takes longer than other keys" with scenarios {
  with_run((edit run) => {
    for key in typing("9999999\rly") { run.press(key) }
    expect run.window.screen().contains("Wrote 100,003 labels")
    run.quit()
  })
}

type FewSteps = List<Step> where it.size <= 4

// Ten columns have room for just the two words and an ellipsis.
type Width = Int where 10 <= it <= 100
type Height = Int where 1 <= it <= 24

test "NOT SAVED is in sight in a window of any size, whatever else is open" (
  steps: FewSteps,
  width: Width,
  height: Height,
  has_old_labels: Bool,
) with scenarios {
  with_run((edit run) => {
    if has_old_labels { run.take_turn(:meddle(:add_a_line)) }
    run.meddle(:replace)
    run.window.resize(width, height)
    for key in [Key.end] + steps.flat_map(step => step.keys()) {
      run.window.press(key.sequence())
      expect run.window.screen().contains("NOT SAVED")
        and read_file("sheet.json") == run.foreign_text
    }
  })
}
