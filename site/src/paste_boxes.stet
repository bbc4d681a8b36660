// The two fields that the lists are pasted into.
import extra/code_view
import ./desk
import ./entries { Entry }
import ./example

// A list of more bytes than this takes too long to read at every key, so it waits for a pause.
const long_text = 30_000
const typing_pause = 500ms

pub view PasteBoxes() {
  <div class="boxes">
    <PasteBox
      id="reading"
      title="Reading list"
      hint="Paste your club's list here, one book to a line. Titles help, but numbers alone will do."
      text={desk.reading_text}
      summary={desk.reading.size.with_noun("entry", "entries")}
      is_example={desk.reading_text == example.reading}
      damaged={desk.damaged}
      on.change={desk.set_reading(value)}
    />
    <PasteBox
      id="holdings"
      title="Library holdings"
      hint="Paste the library's list here. Its numbers can have ten digits or thirteen."
      text={desk.holdings_text}
      summary={desk.holdings.book_count().with_noun("book", "books")}
      is_example={desk.holdings_text == example.holdings}
      damaged={desk.holdings.damaged}
      on.change={desk.set_holdings(value)}
    />
  </div>
}

view PasteBox(
  id: HtmlName,
  title: Str,
  hint: Str,
  text: Str,
  summary: Str,
  is_example: Bool,
  damaged: [Entry],
  on.change: Text,
) {
  // The field can only edit a var of this file's, so that's kept in step with the desk's text.
  var draft: Text = text

  task follow_desk {
    restart on text

    @draft = text
  }

  action report_edit() {
    restart if running

    if @draft.size > long_text { await sleep(typing_pause) }
    if @draft != text { await on.change(@draft) }
  }

  <section class="box" aria-label={title}>
    <header class="row">
      <h2>{title}</h2>
      <span class="summary muted">{summary}</span>
      if is_example { <span class="badge">"Example"</span> }
    </header>
    <code_view.CodeField
      id={id}
      aria-label="{title} text"
      placeholder={hint}
      marks={damaged.map(mark)}
      value={edit @draft}
      on.input={report_edit()}
    />
  </section>
}

fn mark(entry: Entry) -> code_view.Mark {
  code_view.Mark { line: entry.line, start: entry.start, end: entry.start + entry.written.size }
}
