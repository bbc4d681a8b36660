// What a line says about its book, apart from its number, and whether two titles agree.
import ./wording { spaced_marks }

const small_words: List<Text> = ["a", "an", "and", "by", "of", "the"]

// `details` is whatever else the line says, such as an author or a shelf mark.
pub data Label { title: Text, details: Text, title_words: List<Text>, words: List<Text> }

pub const blank = Label { title: "", details: "", title_words: [], words: [] }

// Unless it has tabs, such a line has already been divided at any slash or dash between spaces.
pub fn of_free_line(title: Str, notes: [Text]) -> Label { labeled(title, notes, title) }

// Under a heading, the title and the notes are known, and are kept whole.
pub fn of_row(title: Str, notes: [Text]) -> Label {
  claim result.title == title and result.details == notes.join(" · ")

  // A library's title goes on to the author, as in "Night / Elie Wiesel".
  var own_title = title
  for mark in spaced_marks { own_title = own_title.cut_text(mark).0 }
  labeled(title, notes, own_title)
}

fn labeled(title: Str, notes: [Text], own_title: Str) -> Label {
  details = notes.join(" · ")

  // One list often has a subtitle or a series that the other leaves out.
  main_title = own_title.cut(':').0.cut('(').0
  Label {
    title,
    details,
    title_words: key_words(main_title),
    words: key_words("{title} {details}"),
  }
}

pub fn Label.in_full(self) -> Text {
  if @title.is_empty() or @details.is_empty() { @title + @details } else { "{@title} · {@details}" }
}

// Each title has to be found on the other's line, so that "Dune" isn't taken for "Dune Messiah",
// while it doesn't matter whether the author has a column to herself.
pub fn Label.agrees_with(self, other: Label) -> Bool {
  not @title_words.is_empty()
    and not other.title_words.is_empty()
    and @title_words.all(word => other.words.has(word))
    and other.title_words.all(word => @words.has(word))
}

// A line that has no title neither agrees nor differs.
pub fn Label.differs_from(self, other: Label) -> Bool {
  not @title.is_empty() and not other.title.is_empty() and not @agrees_with(other)
}

fn key_words(text: Str) -> List<Text> {
  wording.plain_words(text).filter(word => not small_words.has(word))
}
