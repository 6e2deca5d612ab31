// Keeps the sheet in a JSON file.
import file_details
import io
import json { Json }
import sha256
import ./mailing { Count, Lot, Mailing }
import ./plan { Sheet }
import ./tariff { Tariff }
import ./trays { Sizes }
import ./numbers

// A code is saved as text, to keep its leading zeros.
type CodeText = Text where numbers.code(it) is not none, "must be five digits"

data SavedLot { code: CodeText, pieces: Count }
data SavedSheet { tariff: Tariff, sizes: Sizes, counts: List<SavedLot> }

SavedSheet is Json { is_saved = true }

pub data Problem { message: Text }

pub fn encode(sheet: Sheet) -> Text {
  // allow(slow-guard): it only reads five digits.
  counts = sheet.mailing.lots.map(lot => SavedLot { code: lot.code.zero_pad(5), pieces: lot.count })
  json.pretty(json.encode(SavedSheet { tariff: sheet.tariff, sizes: sheet.sizes, counts })) + "\n"
}

pub fn decode(bytes: [u8]) -> Sheet {
  saved = json.decode_saved<SavedSheet>(bytes) catch e { fail Problem { message: "{e}" } }
  lots = saved.counts.map(lot => Lot {
    code: numbers.code(lot.code) else panic("its type checks it"),
    count: lot.pieces,
  })

  var mailing = Mailing.new()

  // In order, each one goes on the end and none has to be moved.
  for lot in lots.sorted_by(lot => lot.code) {
    if mailing.count_for(lot.code) is not none {
      fail Problem { message: "{lot.code.zero_pad(5)} is listed twice" }
    }

    mailing.set(lot)
  }

  Sheet { tariff: saved.tariff, sizes: saved.sizes, mailing }
}

// Remembers what this run has read from the file or written to it, so that it never saves over
// someone else's changes.
pub type SheetFile {
  // There's more than one after a failed save, which may still have reached the disk.
  own_digests: List<[u8; 32]>,
  // Another run held up the last save. Waiting for it again would hold up every edit.
  is_held_up: Bool = false,
}

// How long to wait for another run to finish with a file.
pub const longest_wait = 2s

// The sheet is none if there's no file yet.
pub fn open(path: Path) -> (SheetFile, Sheet?) {
  bytes = io.read(path) catch e {
    if e.reason is :missing { return (SheetFile { own_digests: [] }, none) }
    fail Problem { message: "{e.unquoted()}" }
  }

  (SheetFile { own_digests: [sha256.sha256(bytes)] }, decode(bytes))
}

// Returns false if the file has gone, has been changed by another program or can't be read.
pub fn SheetFile.is_intact(self, path: Path) -> Bool {
  bytes = file_details.open_regular_file(path).read_all() catch _ { return false }
  @own_digests.has(sha256.sha256(bytes))
}

pub fn SheetFile.save(edit self, path: Path, sheet: Sheet) {
  bytes = encode(sheet).into_bytes()
  digest = sha256.sha256(bytes)
  wait = if @is_held_up { 0s } else { longest_wait }
  @is_held_up = false
  io.update(path, wait: wait, found => {
    if found is some(there) and there != bytes and not @own_digests.has(sha256.sha256(there)) {
      fail Problem { message: "another program has changed the file" }
    }

    @own_digests.push_unique(digest)
    copy bytes
  }) catch io.Error(e) {
    @is_held_up = e.reason is :busy
    if @is_held_up {
      fail Problem { message: "another run is holding up the save" }
    }

    fail Problem { message: "{e.unquoted()}" }
  }

  @own_digests = [digest]
}
