fn texts_of(line: Str, divider: Divider) -> List<Text> {
  split(line, divider).map(span => text(line[span.start..span.end]))
}

test "tabs divide a line if it has any, else commas, else semicolons" {
  expect divider_of("a;b,c\td") == '\t' and divider_of("a;b,c") == ',' and divider_of("a;b") == ';'
}

test "blank cells count, and the spaces around a cell don't" {
  expect texts_of("", ',') == [""]
  expect texts_of("\tGirl, Woman; Other\t\t", '\t') == ["", "Girl, Woman; Other", "", ""]
  expect texts_of("300, , Brontë\u{a0}", ',') == ["300", "", "Brontë"]
}

test "a quoted cell may hold the divider and doubled quotes" {
  expect texts_of(`"Eats,Shoots","=""0316556343""", "Little, Brown" ,""`, ',')
    == ["Eats,Shoots", `="0316556343"`, "Little, Brown", ""]
}

test "a quoted cell ends with its line" {
  expect texts_of(`Emma,"Good, but ""long"",0141439580`, ',')
    == ["Emma", `Good, but "long",0141439580`]
  expect texts_of(`Emma,"`, ',') == ["Emma", ""]
}

test "quotes that aren't around the whole cell are its own" {
  expect texts_of(`12" Single;"Repent; Harlequin!" Said;="0316556343"`, ';')
    == [`12" Single`, `"Repent; Harlequin!" Said`, `="0316556343"`]
}

type Picks = List<u8> where it.size <= 6

test "whatever a spreadsheet writes is read back" (first: Picks, others: List<Picks>) {
  pieces = ["a", "é", "7", " ", `"`, ",", ";", "\t"]
  divider: Divider = each('\t', ',', ';')
  values =
    ([first] + others).map(picks => picks.map(pick => pieces[Int(pick) % pieces.size]).join(""))
  written = values.map(value => {
    if value.has(divider) or value.has('"') { `"` + value.replace(`"`, `""`) + `"` } else { value }
  })

  expect texts_of(written.join("{Char(divider)}"), divider)
    == values.map(value => Text(value.trim()))
}
