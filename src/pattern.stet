// Name patterns such as orders_{YYYY-MM-DD}*.csv, which find the date in a file's name.
import glob
import time { Date }

// The parts outside the braces are wildcard patterns, with * and ?. `prefix` is the plain text that
// `before` starts with, which quickly rules out other feeds' files in a shared folder.
pub type Pattern { before: Text, layout: Text, after: Text, prefix: Text }

const special = ascii_set("*?\\")

// Programs give a file one of these endings until it's complete.
const temporary_endings: [Str] = [".tmp", ".part", ".partial", ".filepart", ".crdownload", "~"]

pub Pattern is Shown {
  fn text(self) -> Text { "{@before}\{{@layout}}{@after}" }
}

pub Pattern is FromText {
  misfit = "must be a file name with one date in it, such as orders_\{YYYY-MM-DD}*.csv"

  fn read(text: Str) -> Pattern? {
    if text.count("\{") != 1 or text.count("}") != 1 or text.contains("/") { return none }
    (before, some(rest)) = text.cut('{') else return none
    (layout, some(after)) = rest.cut('}') else return none
    prefix = before[..before.find_in(special) else before.size]
    if is_layout(layout) { Pattern { before, layout, after, prefix } } else { none }
  }
}

// A layout has YYYY or YY, MM and DD, once each and in any order, and perhaps separators.
fn is_layout(layout: Str) -> Bool {
  has_field(layout, "MM")
    and has_field(layout, "DD")
    and (has_field(layout, "YYYY") or has_field(layout, "YY"))
    and layout.bytes.all(byte => byte is 'Y' | 'M' | 'D' | '-' | '_' | '.' | ' ')
}

fn has_field(layout: Str, field: Str) -> Bool {
  layout.contains(field) and layout.bytes.count(byte => field.has(byte)) == field.size
}

// Returns the date in a name that matches. If wildcards allow several, it's the leftmost.
pub fn Pattern.date_in(self, name: Str) -> Date? {
  if not name.starts_with(@prefix) { return none }
  for start in @prefix.size..=name.size - @layout.size {
    end = start + @layout.size
    date = read_date(@layout, name.bytes[start..end]) else continue
    if glob.matches_wildcard(@before, name.bytes[..start])
        and glob.matches_wildcard(@after, name.bytes[end..]) {
      return if @is_temporary(name) { none } else { date }
    }
  }

  none
}

// A wildcard doesn't stand for the marks of a temporary name, though a pattern may spell them out.
fn Pattern.is_temporary(self, name: Str) -> Bool {
  (name.starts_with(".") and not @before.starts_with("."))
    or temporary_endings.any(ending => name.ends_with(ending) and not @after.ends_with(ending))
}

fn read_date(layout: Str, text: [u8]) -> Date? {
  require text.size == layout.size

  var year = 0, month = 0, day = 0
  for at, letter in layout.bytes {
    match letter {
      'Y' => year = year * 10 + (try text[at].to_digit(10))
      'M' => month = month * 10 + (try text[at].to_digit(10))
      'D' => day = day * 10 + (try text[at].to_digit(10))
      else => if text[at] != letter { return none }
    }
  }

  Date.of(if layout.contains("YYYY") { year } else { 2000 + year }, month, day)
}
