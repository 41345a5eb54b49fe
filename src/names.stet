// When two names are the same pole's, which poles a search means, and how a name is shortened.
import unicode
import extra/tui { Frame, Style }

// Names that differ only in their kind of blanks, in invisible marks or in how an accent is encoded
// have one look. Nobody could tell such poles apart, so they're one that was written down twice.
pub fn look_of(name: Str) -> Text {
  if is_plain(name) { return name }
  unicode.nfc(unicode.words(visible(name)).join(" "))
}

// Such a name is its own look, and is drawn as it's written. Most are, which keeps a search quick.
fn is_plain(name: Str) -> Bool {
  name.bytes.all(byte => byte is ' '..='~') and name.trim() == name and not name.contains("  ")
}

fn visible(name: Str) -> Text {
  var text = ""
  for char in name.chars {
    if not unicode.is_default_ignorable(char) { text.push_char(char) }
  }

  text
}

// Returns the positions from the first of these steps that finds any: the whole name that has the
// look of what was typed, those that the screen shows that way, and those that end so, in any case.
pub fn find(names: [Str], typed: Str) -> List<Size> {
  (looks, wanted) = (names.map(look_of), look_of(typed))
  if looks.find(wanted) is some(at) { return [at] }

  shown = positions_where(names.size, at => look_on_screen(names[at]) == wanted)
  if not shown.is_empty() { return shown }

  has_leading_blank = visible(typed).chars.first() is some(char) and char.is_space()
  ending = unicode.fold_simple(if has_leading_blank { " {wanted}" } else { wanted })
  positions_where(names.size, at => unicode.fold_simple(looks[at]).ends_with(ending))
}

// The screen has ? for a line break or another control character, and leaves out a few others.
fn look_on_screen(name: Str) -> Text {
  if is_plain(name) { return name }
  var frame = Frame.new((tui.display_width(name), 1))
  frame.put(0, 0, name, Style {})
  look_of(frame.text())
}

fn positions_where(count: Size, is_wanted: fn(Size) -> Bool) -> List<Size> {
  var positions = List<Size>()
  for at in 0..count {
    if is_wanted(at) { positions.push(at) }
  }

  positions
}

// A span's name that doesn't fit keeps its end, which names the pole that it feeds.
pub fn end_of(name: Str, columns: Size) -> Text {
  if tui.display_width(name) <= columns { return name }

  // `unicode.truncate_start` doesn't count the columns that a tab or a control character takes.
  var start = name.size
  while start > 0 {
    earlier = unicode.grapheme_start(name, start - 1)
    if tui.display_width("…{name[earlier..]}") > columns { break }
    start = earlier
  }

  "…{name[start..]}"
}
