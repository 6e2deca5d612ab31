// Reads the text of a screen or a message.

// Returns the words with one space between them.
pub fn squeezed(text: Str) -> Text { text.words().list().join(" ") }

pub fn lines_of(screen: Str) -> List<Text> { screen.lines().map(line => squeezed(line)) }

// Returns true if a line of the screen starts with these words, however they're spaced.
pub fn has_line(screen: Str, words: Str) -> Bool {
  lines_of(screen).any(line => "{line} ".starts_with("{words} "))
}

// Returns the pieces for each code that a text such as "+2 to 43215, +1 to 43221" says to add.
pub fn additions_in(text: Str) -> Map<Int, Int> {
  all_words = text.words().list()
  var added = Map<Int, Int>()
  for at, word in all_words {
    count = word.strip_prefix("+")?.replace(",", "").to_int() else continue
    code = all_words[at + 2].trim_suffix(",").to_int() else panic("a code follows")
    added.get_or_insert(code, 0) += count
  }

  added
}

pub fn spare_named_in(text: Str) -> Text? {
  Text(try text.words().first_where(word => word.contains(".unsaved")))
}
