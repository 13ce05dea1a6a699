// The rules for text that people type or paste: what shows, what reads the same, and where a line
// ends.
import unicode

// It's invisible, but unicode.words would take it for a space.
const byte_order_mark = "\u{feff}"

// Returns the words with one space between them, or none if the text shows nothing. A tab becomes a
// space, so first names and surnames can be pasted from two columns.
pub fn tidy(typed: Str) -> Text? {
  if shows_nothing(typed) { return none }
  unicode.words(typed.replace(byte_order_mark, "")).join(" ")
}

pub fn shows_nothing(text: Str) -> Bool {
  unicode.trim_where(text, c => c.is_space() or is_invisible_mark(c)).is_empty()
}

fn is_invisible_mark(c: Char) -> Bool {
  unicode.is_default_ignorable(c) or (unicode.category(c) is :control and not c.is_space())
}

fn is_apostrophe(c: Char) -> Bool {
  c is '\'' | '`' | '\u{b4}' | '\u{2bb}' | '\u{2bc}' | '\u{2018}' | '\u{2019}' | '\u{2032}'
}

fn is_hyphen(c: Char) -> Bool { c is '-' | '\u{2010}'..='\u{2015}' | '\u{2212}' }

// Names that read the same have the same key. The saved name keeps its invisible marks, since some
// scripts are spelled with them.
pub fn reading_key(name: Str) -> Text {
  visible = unicode.split_where(name, is_invisible_mark).join("")
  var key = unicode.name_key(unicode.words(visible).join(" "))
  key = unicode.split_where(key, is_apostrophe).join("'")
  key = unicode.split_where(key, is_hyphen).join("-")

  // name_key doesn't pair Turkish ı with I, or İ with i.
  key.replace("ı", "i").replace("i\u{307}", "i")
}

// A word processor's soft line break ends a line too, which `Str.lines` doesn't know.
pub fn is_line_break(c: Char) -> Bool {
  c is '\n' | '\u{b}' | '\u{c}' | '\r' | '\u{85}' | '\u{2028}' | '\u{2029}'
}

pub fn lines_of(text: Str) -> List<Text> {
  unicode.split_where(text.replace("\r\n", "\n"), is_line_break).map(line => Text(line))
}
