// The names of storms and areas, which become the names of folders and files.
import unicode
import ./sheet { Cell }

// File systems allow 255, and this leaves room for an extension.
const max_bytes = 240

// A name can't leave its folder or start a spreadsheet's formula. It can't begin with _ either,
// which leaves such names free for the program's own files.
pub type Name = Text where is_name(it)

fn is_name(text: Str) -> Bool {
  text.size <= max_bytes
    and not text.ends_with(".")
    and text.char_list().first() is some(first)
    and is_letter_or_digit(first)
    and text.char_list()
      .all(c => is_letter_or_digit(c) or is_accent(c) or c is ' ' | '-' | '_' | '.')
}

fn is_letter_or_digit(c: Char) -> Bool { unicode.is_letter(c) or unicode.is_digit(c) }

fn is_accent(c: Char) -> Bool { unicode.category(c).label.starts_with("M") }

// The names that a file has used so far, each with its cell's address.
pub type Names { used: Map<Text, Text> }

pub fn Names.new() -> Names { Names { used: Map() } }

// Names that differ only in case are refused, since many disks would give them the same file.
pub fn Names.add(edit self, cell: Cell) -> Name {
  name = Name.of(cell.text) else fail cell.expected(
    "a name that suits a file (a letter or digit, then those or spaces or - _ . up to {max_bytes} bytes, with no . at the end)"
  )
  if @reserve(name, cell) is some(first) { fail cell.refusal("cell {first} has the same name") }

  name
}

// Keeps the name for this cell, or else returns the address of the one that has it, in any case.
pub fn Names.reserve(edit self, name: Str, cell: Cell) -> Text? {
  key = unicode.name_key(name)
  if @used.get(key) is some(first) { return first }

  @used[key] = cell.address()
  none
}

expect ["A", "12", "Östra Å-2", "O\u{308}stra", "2.5_yr", "東区"].all(text => is_name(text))

expect not ["", "..", "a/b", "a\\b", "_all", "=1+1", "-1", "a.", "a\nb", "a:b"].any(
  text => is_name(text)
)

expect is_name("a".repeat(240)) and not is_name("a".repeat(241))
