// The borrowing list and the purchase suggestions.
import icons { Icon }
import extra/data_table { column }
import ./before_you_ask { BeforeYouAsk }
import ./copy_button { CopyButton }
import ./desk
import ./exports
import ./isbn
import ./listing { BookRow }

const usual_page_size = 25

pub view BorrowList() {
  <BookList
    title="Borrowing list"
    about="The library holds these."
    empty="None of your books is among the holdings yet."
    rows={desk.to_borrow}
  />
}

pub view RequestList() {
  <BookList
    title="Purchase suggestions"
    about="These numbers are valid, but aren't among the holdings that you pasted."
    empty="There's nothing to ask the library for."
    rows={desk.to_request}
  >
    <BeforeYouAsk/>
  </BookList>
}

view BookList(title: Str, about: Str, empty: Str, rows: List<BookRow>, children: view()) {
  <section class="stack">
    <header class="panel-header">
      <hgroup><h2>{title}</h2><p>{about}</p></hgroup>
      if not rows.is_empty() { <ExportButtons title={title} rows={rows}/> }
    </header>
    if not desk.sorted.doubtful.is_empty() {
      <p class="unfinished status warning">
        "This leaves out {desk.sorted.doubtful.size.with_noun("entry that needs", "entries that need")} another look."
      </p>
    }
    children()
    if rows.is_empty() {
      <p class="empty">{empty}</p>
    } else {
      <BookTable title={title} rows={rows}/>
    }
  </section>
}

view ExportButtons(title: Str, rows: List<BookRow>) {
  fn download() {
    name = "{title.lower_ascii().replace(" ", "-")}.csv"
    Files.download(Files.from_bytes(name, "text/csv", exports.as_csv(rows)))
  }

  <div class="row">
    <button on.click={download()}><Icon name={icons.download}/>"Download CSV"</button>
    <CopyButton
      text={() => exports.as_text(rows)}
      count={rows.size.with_noun("book", "books")}
      advice="Try downloading it."
    />
  </div>
}

view BookTable(title: Str, rows: List<BookRow>) {
  live columns = [
    column("title", "Title", cell_class: "wrap"),
    column("book", "ISBN-13"),
    column("old_form", "ISBN-10", has_data: false),
    column(
      "at_library",
      "At the library",
      hidden: rows.all(row => row.at_library.is_empty()),
      cell_class: "wrap",
    ),
    column("lines", "On your list", sortable: false, cell_class: "wrap"),
  ]
  live table = data_table.table(rows, row => row.book, @columns)

  <data_table.Table table={@table} label={title} class="books">
    view cell(row, field) { <Cell row={row} field={field}/> }
  </data_table.Table>
  if rows.size > usual_page_size or @table.page_count > 1 { <data_table.Footer table={@table}/> }
}

view Cell(row: BookRow, field: Str) {
  match field {
    "title" => <span>
      <span class="title">
        if row.title.is_empty() { "Untitled" } else { {row.title} }
      </span>
      <small class="details muted">{row.details}</small>
    </span>
    "book" => <span class="isbn thirteen">{isbn.printed(row.book)}</span>
    "old_form" => <span class="isbn ten muted">{isbn.ten_digit_form(row.book) else "none"}</span>
    "at_library" => <span class="at-library">{row.at_library}</span>
    else => <span class="origin">
      {row.lines}
      if row.is_repaired { " " <span class="badge success">"Your choice"</span> }
    </span>
  }
}
