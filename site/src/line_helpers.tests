import ./free_line
import ./isbn
import ./label { Label }

// Reads a free line, in which a # stands for where a number was.
pub fn label_on(line: Str) -> Label { free_line.label_of(line.split_text("#")) }

// Whether thirteen digits that begin a cell with 978 or 979 reach over a " - " into another.
pub fn joins_thirteen(line: Str) -> Bool {
  cells = line.split_text(" - ")
  any from in 0..cells.size {
    1 <= digits_at_start(cells[from]).size < 13
      and isbn.has_book_prefix(digits_at_start(cells[from..].join(" ")))
      and digits_at_start(cells[from..].join(" ")).size == 13
  }
}

// Takes whole groups of digits, until there are thirteen digits or more.
fn digits_at_start(text: Str) -> Text {
  var digits = ""
  for c in text.chars {
    if c.is_digit() or c == 'X' {
      digits.push_char(c)
    } else if digits.size >= 13 or c is not ' ' | '-' {
      break
    }
  }

  digits
}
