// Writes the labels once the clerk has confirmed, and decides when to look whether they're old.
import io
import extra/term_ui as ui
import ./app { App, Notice }
import ./labels
import ./labels_file { LabelsFile }
import ./plan { Plan }
import ./autosave { Saver }
import ./words

pub type Labeler {
  path: Path,
  file: LabelsFile = LabelsFile.new(),
  // The lists that have been previewed, which the labels mustn't replace.
  lists: List<io.Stat> = [],
}

pub fn Labeler.new(take path: Path) -> Labeler { Labeler { path } }

pub fn Labeler.file_name(self) -> Text { @path.display() }

pub fn Labeler.has_old_labels(self) -> Bool { @file.is_old }

pub fn Labeler.protect_list(edit self, list: io.Stat) { @lists.push_unique(list) }

// Runs as part of the view, and checks at the start, after an edit and on a timer.
pub fn Labeler.watch(edit self, app: App) {
  if ui.every("labels", autosave.check_interval) or @file.revision != app.revision { @check(app) }
}

// Brings `has_old_labels` up to date.
pub fn Labeler.check(edit self, app: App) { @file.compare(@path, app.plan, app.revision) }

// Writes the labels, and tells the clerk how that went.
pub fn Labeler.make_labels(edit self, edit app: App, edit saver: Saver) {
  // Two names can be told to be one file only if that file exists.
  saver.check(app)
  if app.plan is some(current) {
    app.notice = @write(current, saver) catch e {
      :problem("Can't write the labels: {e.unquoted()}")
    }
  }

  @check(app)
  app.labels = :idle
}

fn Labeler.write(self, plan: Plan, saver: Saver) -> Notice {
  if @file_in_the_way(saver) is some(file) {
    return :problem("The labels weren't written, since that file is {file}.")
  }

  io.save_with(@path, add => labels.write_all(plan, add))
  :done("Wrote {words.counted(plan.tray_count(), "label")} to {@file_name()}.")
}

// If the labels' name leads to a file that they mustn't replace, says which that is.
fn Labeler.file_in_the_way(self, saver: Saver) -> Text? {
  if io.is_same_file(@path, saver.path) { return "the sheet" }
  if saver.is_spare_at(@path) { return "the sheet's spare" }
  if io.stat(@path) is some(found) and @lists.has(found) { return "a customer's list" }
  none
}
