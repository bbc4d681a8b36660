import test_tabs
import ./columns
import ./entries { Source }
import ./line_helpers { label_on }
import ./page_helpers { copy_of, open_with }

test "the title is the first cell that isn't a number, however the cells are divided" {
  label = label_on(
    each(
      "Emma\tJane Austen\t#",
      "#\tEmma\t\tJane Austen",
      "7\tEmma\t#\tJane Austen",
      "Emma,Jane Austen,#",
      `"Emma","Jane Austen",="#"`,
      "Emma;Jane Austen;#",
      "12. Emma — Jane Austen (ISBN: #)",
      "• Emma / Jane Austen, ISBN-13 #",
      "| Emma | Jane Austen | # |",
    )
  )
  expect (label.title, label.details) == ("Emma", "Jane Austen")
}

test "a title keeps its own commas and numbers" {
  title =
    each("Girl, Woman, Other", "20,000 Leagues Under the Sea", "1984", "3 Men in a Boat", "雪国")
  expect label_on("{title},#").title == title
}

test "a quoted cell keeps its commas, however it's parted from the rest" {
  line = each(
    `"Eats,Shoots" #`,
    `# "Eats,Shoots"`,
    `7,"Eats,Shoots" ,#`,
    `"Eats,Shoots" - Truss - #`,
    `| "Eats,Shoots" | # |`,
    `"#,","Eats,Shoots"`,
  )
  expect label_on(line).title == "Eats,Shoots"
}

test "quotes that aren't around a cell of words keep no comma" {
  line = each(
    `"Emma,Austen,#"`,
    `"#,Emma,Austen"`,
    `"Emma,Austen,#`,
    `="#",Emma,Austen,="#"`,
    `"#,",Emma,Austen,",#"`,
    `"Emma," Austen,#`,
  )
  expect label_on(line).in_full() == "Emma · Austen"
}

test "a shelf mark that begins with 000 is a cell, and not the thousands of a title" {
  label = label_on("Catch-22,000.5 HEL,#")
  expect (label.title, label.details) == ("Catch-22", "000.5 HEL")

  title = each("The $1,000.00 Bill", "The $1,000,000.00 Bill", "No.20,000")
  expect label_on("{title},#").title == title
}

test "a cell that begins with 000 isn't the thousands of the shelf mark before it" {
  mark = each("940.5318092", "REF 823.912 1995", "940.5 WIE 2006", "305.8")
  cell = each("000123", "000")
  expect label_on("Night,{mark},{cell},#").details == "{mark} · {cell}"
}

expect label_on(each("#", "1. #", "ISBN #, #")).title == ""

const words: List<Text> = ["Eats", "Shoots", " Leaves", "5", "20,000", "5\" Tall", "雪国", ""]

type Words = List<u8> where it.size <= 3

fn quoted_cell(first: Str, picks: Words) -> Text {
  said = [Text(first)] + picks.map(pick => words[Int(pick) % words.size])
  `"` + said.join(",").replace(`"`, `""`) + `"`
}

test "quoted cells give the title and notes that they would under a heading" (
  title: Words,
  note: Words,
) {
  source: Source = each(:reading_list, :holdings)
  number = each("9781592400874", `"9781592400874"`, `="9781592400874"`, `"9,781,592,400,874"`, "")
  for divider in [",", ";", "\t"] {
    for at in 0..4 {
      var cells: List<Text> = [quoted_cell("Emma", title), "Truss", quoted_cell("Shelf", note)]
      var names: List<Text> = ["Title", "Author", "Notes"]
      cells.insert(at, number)
      names.insert(at, "ISBN")
      line = cells.join(divider)
      headed = "{names.join(divider)}\n{line}"
      expect entries.read(line, source).map(entry => (entry.label.title, entry.label.details))
        == entries.read(headed, source, columns.heading_of(headed))
          .map(entry => (entry.label.title, entry.label.details))
    }
  }
}

test "with no heading, a quoted cell keeps its commas unless it has a book number" with test_tabs {
  tab = open_with(
    """
      "Eats,Shoots",Lynne Truss,9781592400874
      "Emma,Jane Austen,9780141439587"
      """,
    "",
  )
  expect copy_of(tab, "request") == """
    978-1592400874 — Eats,Shoots — Lynne Truss
    978-0141439587 — Emma — Jane Austen
    """
}
