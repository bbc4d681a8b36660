// The two fields that the lists are pasted into.
import icons { Icon }
import uploads
import extra/code_view
import widgets/toasts
import ./column_choices { ColumnChoices }
import ./desk
import ./entries { Entry }
import ./example
import ./holdings_notice { HoldingsNotice }
import ./text_file

// A list of more bytes than this takes too long to read at every key, so it waits for a pause.
const long_text = 30_000
const typing_pause = 500ms

pub view PasteBoxes() {
  <div class="boxes">
    <PasteBox
      id="reading"
      title="Reading list"
      hint="Paste your club's list here,\none book to a line.\n\nTitles help, but numbers will do."
      text={desk.reading_text}
      summary={desk.reading.size.with_noun("entry", "entries")}
      is_example={desk.reading_text == example.reading}
      damaged={desk.damaged}
      on.change={desk.set_reading(value)}
      on.replace={desk.replace_reading(value)}
    >
      if desk.reading_heading is some(heading) {
        <ColumnChoices
          list={:reading_list}
          title="Reading list"
          text={desk.reading_text}
          heading={heading}
        />
      }
    </PasteBox>
    <PasteBox
      id="holdings"
      title="Library holdings"
      hint="Paste the library's list here.\n\nIts numbers can have\nten digits or thirteen."
      text={desk.holdings_text}
      summary={desk.holdings.book_count().with_noun("book", "books")}
      is_example={desk.holdings_text == example.holdings}
      damaged={desk.holdings.damaged}
      on.change={desk.set_holdings(value)}
      on.replace={desk.replace_holdings(value)}
    >
      if desk.holdings_heading is some(heading) {
        <ColumnChoices
          list={:holdings}
          title="Library holdings"
          text={desk.holdings_text}
          heading={heading}
        />
      }
      <HoldingsNotice/>
    </PasteBox>
  </div>
}

view PasteBox(
  id: HtmlName,
  title: Str,
  hint: Str,
  text: Str,
  summary: Str,
  is_example: Bool,
  damaged: [Entry],
  on.change: Text,
  on.replace: Text,
  children: view(),
) {
  // The field can only edit a var of this file's, so that's kept in step with the desk's text.
  var draft: Text = text

  task follow_desk {
    restart on text

    @draft = text
  }

  action report_edit() {
    restart if running

    if @draft.size > long_text { await sleep(typing_pause) }
    if @draft != text { await on.change(@draft) }
  }

  // A button works on the desk's text, so an edit can't be kept waiting once she leaves the field.
  fn report_at_once() {
    if not report_edit.running { return }
    report_edit.stop()
    if @draft != text { on.change(@draft) }
  }

  fn take_paste(paste: TextEvent) {
    if paste.text.is_empty() { return }

    // A spreadsheet copies a picture of its cells too, which the drop zone mustn't take for a file.
    paste.stop_propagation()
    if is_example {
      paste.prevent_default()
      on.replace(text_file.with_plain_line_ends(paste.text))
    }
  }

  action open_first(files: List<File>) {
    restart if running

    file = files.first() else return
    bytes = await Files.read_bytes(file)
    if bytes is some(contents) and text_file.decode(contents) is some(decoded) {
      await on.replace(decoded)
    } else {
      toasts.show(
        "{Files.name(file)} couldn't be read as text. Save it as CSV, or paste its cells.",
        kind: :error,
      )
    }
  }

  <uploads.DropZone class="box" on.files={open_first(value)}>
    <header class="row">
      <h2>{title}</h2>
      <span class="summary muted">{summary}</span>
      if is_example { <span class="badge">"Example"</span> }
      <uploads.FileButton
        class="ghost small end"
        aria-label="Open a file: {title}"
        accept=".csv,.tsv,.txt"
        multiple={false}
        on.files={open_first(value)}
      >
        <Icon name={icons.folder_open}/>
        <span class="wide-only">"Open a file"</span>
      </uploads.FileButton>
    </header>
    <code_view.CodeField
      id={id}
      aria-label="{title} text"
      placeholder={hint}
      indent="\t"
      marks={damaged.map(mark)}
      value={edit @draft}
      on.input={report_edit()}
      on.blur={report_at_once()}
      on.paste={take_paste(event)}
    />
    <small class="keys muted wide-only">"Tab starts a column. Escape, then Tab, moves on."</small>
    children()
  </uploads.DropZone>
}

fn mark(entry: Entry) -> code_view.Mark {
  code_view.Mark { line: entry.line, start: entry.start, end: entry.start + entry.written.size }
}
