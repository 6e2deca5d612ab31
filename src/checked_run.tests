// Types into the real main one key at a time, and checks all of this after each:
// - The saved file holds what the model of the keys says was typed, and the screen shows that file.
// - If another program has written the file, it's left alone, and the screen says so and names a
//   spare that holds the edits.
// - The screen says OLD LABELS just when the labels file isn't the one for that sheet.
// - No other file has been written, anywhere on the disk.
import json { Json }
import server/scenarios { read_file, wait }
import /test/keyboard { ctrl_c }
import ./advice
import ./app { App }
import ./headless { lines_drawn }
import ./keys_model { Desk, Key, Paper, Question }
import ./labels
import ./machine { Window }
import ./model
import ./plan { Plan }
import ./samples { sheet_of }
import ./screen_text { additions_in, lines_of, spare_named_in, squeezed }
import ./sheet_file

// The file's format, stated again so that a change to it is noticed.
type Number = Decimal(4)
data FileLot { code: Text, pieces: Int }
data File { tariff: Map<Text, Number>, sizes: Map<Text, Number>, counts: List<FileLot> }

File is Json

fn paper_in(text: Str) -> Paper {
  file = json.decode<File>(text)
  var settings = Map<Question, Int>()
  for question in Question.all {
    number = file.tariff.get(question.name) else file.sizes.get(question.name) else continue
    settings[question] = number.units / 10.pow(4 - question.places)
  }

  Paper {
    settings,
    counts: Map.of(
      file.counts,
      lot => (lot.code.to_int() else panic("a code is digits"), lot.pieces),
    ),
  }
}

const columns = 120
const rows = 44
const summary_rows = 6

fn reopened(saved: Str) -> List<Text> {
  lines_drawn(App.new(sheet_file.decode(saved)), columns, rows)
}

fn code_rows(lines: [Text]) -> List<Text> {
  lines.filter(
    line => line.size > 6
      and line[5] == ' '
      and line.bytes[..5].all(digit => digit.is_digit())
      and line.contains(" $")
      and line[6].is_digit()
  )
}

pub data Run {
  window: Window,
  desk: Desk,
  // What another program has left in the file.
  foreign_text: Text? = none,
  // The spare that the program should be keeping, and what's in those that aren't its own.
  spare: Text? = none,
  foreign_spares: Map<Text, Text> = Map(),
  // The last file that was seen to hold what was typed, and what the labels file should hold.
  sheet_text: Text,
  labels_text: Text? = none,
  // What the rest of the disk should hold.
  other_files: Map<Text, List<u8>>,
}

// There are more of these than any test takes.
const spare_names: List<Text> =
  ["sheet.json.unsaved"] + List.filled_by(11, at => "sheet.json.unsaved-{at + 2}")

pub fn Run.free_name(self) -> Text {
  spare_names.first_where(name => name != @spare and not @foreign_spares.has(name))
    else panic("every name is taken")
}

fn other_files() -> Map<Text, List<u8>> {
  var files = scenarios.main_host().edit_disk(disk => copy disk.files)
  files.retain((name, _) => name is not "sheet.json" | "labels.txt" and not spare_names.has(name))
  files
}

// The edits are in the sheet's file or the spare, and what others have written is as they left it.
fn Run.check_files(edit self) {
  saved = read_file("sheet.json") else panic("the sheet is gone")
  if @foreign_text is some(foreign) {
    expect saved == foreign
    if @desk.has_edited and @spare is none { @spare = @free_name() }
  } else {
    expect paper_in(saved) == @desk.paper
    (@sheet_text, @spare) = (saved, none)
  }

  for name in spare_names {
    if name == @spare {
      @sheet_text = read_file(name) else panic("there's no spare")
      expect paper_in(@sheet_text) == @desk.paper
    } else {
      expect read_file(name) == @foreign_spares.get(name)
    }
  }

  expect other_files() == @other_files
}

pub fn Run.plan(self) -> Plan { Plan.of(sheet_file.decode(@sheet_text)) }

pub fn labels_for(plan: Plan) -> Text {
  List.filled_by(plan.tray_count(), at => labels.label(plan, at + 1) + "\n").join("")
}

// The count comes first because a sheet can have millions of trays.
fn Run.has_old_labels(self) -> Bool {
  text = @labels_text else return false
  plan = @plan()
  text.count("| TRAY") != plan.tray_count() or text != labels_for(plan)
}

const labels_warning = "OLD LABELS: labels.txt doesn't match this sheet"

pub fn Run.check(edit self) {
  wait(machine.time_to_answer)
  @window.catch_up()
  screen = @window.screen()
  @check_files()
  expect screen.contains("NOT SAVED") == (@foreign_text is not none)
  expect spare_named_in(screen) == @spare
  expect read_file("labels.txt") == @labels_text
  expect screen.contains(labels_warning) == @has_old_labels()
  if @foreign_text is not none { return }

  saved = read_file("sheet.json") else panic("the sheet is gone")
  paper = @desk.paper
  expect (screen.contains("Esc closes") or screen.contains("Tray labels")) == @desk.has_dialog()
  expect screen.contains("Import preview") == (@desk.preview is not none)
  if @desk.preview is not none { return }
  (shown, from_file) = (lines_of(screen), reopened(saved))
  expect shown[..summary_rows] == from_file[..summary_rows]
  if @desk.has_dialog() or @desk.tab != 0 { return }

  listed = code_rows(shown)
  expect listed == code_rows(from_file) and listed.size == paper.counts.size
  for at, code in paper.counts.keys().sorted() {
    expect listed[at].starts_with("{code.zero_pad(5)} {paper.counts[code].with_commas()} ")
  }
}

// The pieces that the screen says + would add.
fn offered_by_plus(screen: Str) -> Map<Int, Int> {
  explanation = squeezed(screen.split_text("─").last() else "")
  if explanation.contains("Press + to add them.") { additions_in(explanation) } else { Map() }
}

// The same for *. A row on the screen may be cut short, so the rows are worked out from the file.
fn Run.offered_by_star(self, screen: Str) -> Map<Int, Int> {
  if not screen.contains("Press * to add them.") { return Map() }
  plan = @plan()
  listed = plan.near_misses.map(miss => additions_in(advice.additions(plan, miss)))
  model.most_for_each_code(model.taken_by_hand(plan.sheet, listed))
}

pub fn Run.press(edit self, key: Key) {
  screen = @window.screen()
  offered = if key is :char('*') { @offered_by_star(screen) } else { offered_by_plus(screen) }

  (before, was_previewing) = (lines_of(screen), @desk.preview is not none)
  @desk.press(key, offered)
  @window.process.type_text(key.sequence())
  if @desk.has_just_confirmed_labels {
    plan = @plan()
    @labels_text = labels_for(plan)
    wait(1ms * (plan.tray_count() / 50))  // The simulated disk takes over a second for 100,000.
  }

  @check()
  if was_previewing and @desk.preview is none {
    title = match key {
      :char('a') => "After adding "
      :char('r') => "After replacing "
      else => "As it is "
    }

    expect figures(before, title) == figures(lines_of(@window.screen()), "Total ")
  }
}

pub fn Run.press_each(edit self, keys: [Key]) {
  for key in keys { @press(key) }
}

// The pieces, trays and postage on the line that has this title.
fn figures(lines: [Text], title: Str) -> Text {
  line = lines.first_where(line => line.starts_with(title)) else panic("there's no such line")
  line.trim_prefix(title)
}

pub type Ending = quit | interrupt | hangup | kill

pub fn Run.end(edit self, ending: Ending) {
  match ending {
    :quit => return @quit()
    :interrupt => @window.process.type_text(ctrl_c)
    :hangup => @window.process.signal(:hup)
    :kill => {
      wait(2s)  // It can't act on a change until it has looked.
      @check()
      @window.process.signal(:kill)
    }
  }

  expect @window.process.wait_for_exit(1s) is not none
  @check_files()
}

// A sheet that isn't in its file has to be printed too.
pub fn Run.quit(edit self) {
  exit_code = @window.quit()
  @check_files()
  reminder = if @has_old_labels() { "{labels_warning}\n" } else { "" }
  if @foreign_text is not none {
    printed = @window.new_output()
    from = printed.find('{') else panic("the sheet wasn't printed")
    to = printed.find_last('}') else panic("the sheet was cut short")
    expect exit_code == 1 and paper_in(printed[from..=to]) == @desk.paper
    expect spare_named_in(@window.process.stderr()) == @spare
    expect @window.process.stderr().contains(labels_warning) == (reminder != "")
  } else {
    expect exit_code == 0 and @window.process.stderr() == reminder
  }
}

// Opens a sheet with four codes, beside the lists in keys_model.tests and some files of other
// people's.
pub fn with_run(scene: fn(edit Run)) {
  text = sheet_file.encode(sheet_of([(43215, 148), (43220, 75), (43221, 74), (44101, 149)]))
  machine.with_file("sheet.json", text, () => {
    for name in ["sheet.json.bak", "jobs/sheet.json", "/tmp/labels.txt"] {
      scenarios.write_file(name, "someone else's")
    }

    for name, good_rows in keys_model.lists {
      written = good_rows.map(((code, count)) => "{code.zero_pad(5)},{count}\n").join("")
      scenarios.write_file(name, "ZIP,N\n{written}Total,0\n")
    }

    at_start = other_files()
    var run = Run {
      window: Window.open("sheet.json", columns, rows),
      desk: Desk.new(paper_in(text)),
      sheet_text: text,
      other_files: at_start,
    }

    run.check()
    scene(edit run)
  })
}
