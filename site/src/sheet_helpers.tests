// Draws spreadsheets, with any cell in any column.
import ./columns { Column, Columns, Heading, Role }

const pool: List<Text> = [
  "", "", "Emma", "Jane Austen", "Night / Elie Wiesel", "300", "9780141439587", "0141439580",
  "141439580", "61120081", "9.78014E+12", "9.78014E+12", "4155550105", "12345678", "0141439581",
  "940.5318092 WIE", "9,780,141,439,518", "141,439,580 (pbk.)", "141439580 141439580", "0",
  "a\tb; \"c\"", "=\"0316556343\"",
]

type Four = (u8, u8, u8, u8)
type Rows = List<Four> where it.size <= 5

pub data Sheet { roles: (Role, Role, Role, Role), rows: Rows, divider: u8 }

pub fn Sheet.role(self, column: Size) -> Role {
  roles = [@roles.0, @roles.1, @roles.2, @roles.3]
  if roles[column] is :title and roles[..column].has(:title) { :note } else { roles[column] }
}

// Each cell is as it's written in the line, with any quotes.
pub fn Sheet.cells(self) -> List<List<Text>> {
  @rows.map(row => [row.0, row.1, row.2, row.3].map(pick => {
    value = pool[Int(pick) % pool.size]
    needs_quotes = value.contains(@mark()) or value.has('"')
    if needs_quotes { `"` + value.replace(`"`, `""`) + `"` } else { value }
  }))
}

fn Sheet.mark(self) -> Str { ["\t", ",", ";"][Int(@divider) % 3] }

pub fn Sheet.text_of(self, cells: [List<Text>]) -> Text {
  ([["Title", "ISBN", "A", "B"].join(@mark())] + cells.map(row => row.join(@mark()))).join("\n")
}

pub fn Sheet.text(self) -> Text { @text_of(@cells()) }

pub fn Sheet.heading(self) -> Heading {
  var heading = columns.heading_of(@text()) else panic("its first line is one")
  for column in 0..4 {
    heading.columns = columns.choose(heading.columns, column, @role(column))
  }

  heading
}
