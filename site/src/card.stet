// One damaged entry, drawn as a catalog card, with the guesses at what it was.
import ./clicks { is_deliberate }
import ./correction { Correction }
import ./desk
import ./entries { Entry }
import ./explain
import ./guesses { Guess }
import ./isbn
import ./lists { Decision }
import ./tiles { Comparison, Remains }

pub view Card(entry: Entry) {
  <article class="entry" aria-label={entry.name()} tabindex="-1">
    <header>
      <div>
        <h3>
          if entry.label.title.is_empty() { "Untitled" } else { {entry.label.title} }
        </h3>
        <small class="source muted">
          {
            ["Line {entry.line}", entry.label.details, entry.written]
              .filter(part => not part.is_empty())
              .join(" · ")
          }
        </small>
      </div>
      <span class="badge warning">{explain.damage_name(entry.number)}</span>
    </header>
    if desk.decisions.get(entry.id) is some(decision) {
      <Settled entry={entry} decision={decision}/>
    } else {
      <Choices entry={entry}/>
    }
  </article>
}

view Choices(entry: Entry) {
  live offered = guesses.for_entry(entry, desk.holdings)

  <p>{explain.damage(entry.number, is_on_row: entry.is_on_row)}</p>
  if @offered.first() is some(best) {
    <Offer entry={entry} guess={best}/>
  } else {
    if entry.number is not :missing { <Remains number={entry.number}/> }
    <p class="muted">"Nothing in the holdings matches it, so there's no guess to offer."</p>
  }
  if @offered.size > 1 { <OtherOffers entry={entry} others={@offered[1..]}/> }
  <footer class="row">
    <Correction entry={entry}/>
    <button
      class="ghost end"
      aria-label="Set aside {entry.name()}"
      on.click={if is_deliberate(event) { desk.decide([entry], :set_aside) }}
    >
      "Set aside"
    </button>
  </footer>
}

view OtherOffers(entry: Entry, others: [Guess]) {
  live fitting = if entry.number is :rounded(rounded) {
    desk.holdings.count_fitting(rounded)
  } else {
    0
  }

  <details>
    <summary>{others.size.with_noun("other possibility", "other possibilities")}</summary>
    <div class="stack">
      for guess in others { <Offer entry={entry} guess={guess}/> }
      if @fitting > others.size + 1 {
        <p class="muted">
          "In all, {@fitting.with_commas()} holdings fit these digits, which is too many to show."
        </p>
      }
    </div>
  </details>
}

view Offer(entry: Entry, guess: Guess) {
  <div class="offer">
    if guess.repair is not :match_title { <Comparison number={entry.number} guess={guess}/> }
    <div class="verdict">
      <p>
        <Holding entry={entry} guess={guess}/>
        <small class="reason muted">{explain.repair(guess.repair)}</small>
      </p>
      <button
        class="approve"
        aria-label="Approve {isbn.printed(guess.book)} for {entry.name()}"
        on.click={if is_deliberate(event) { desk.decide([entry], :approved(guess.book)) }}
      >
        "Approve"
      </button>
    </div>
  </div>
}

view Holding(entry: Entry, guess: Guess) {
  <span class="holding">
    if desk.holdings.row_for(guess.book) is some(held) {
      "The library has "
      <strong>
        if held.label.title.is_empty() { "this number" } else { {held.label.in_full()} }
      </strong>
      if guess.repair is :match_title {
        " as " <span class="isbn">{isbn.printed(guess.book)}</span>
      }
      if entry.label.differs_from(held.label) {
        " " <span class="badge danger">"Different title"</span>
      }
    } else {
      "The library doesn't have this number."
    }
  </span>
}

view Settled(entry: Entry, decision: Decision) {
  <div class="settled">
    <span class="stamp" class.aside={decision is :set_aside}>{stamp(decision)}</span>
    <p class="fate" role="status">
      if lists.book_of(entry, desk.decisions) is some(book) {
        <span class="isbn">{isbn.printed(book)}</span>
        if desk.holdings.holds(book) {
          " is on your borrowing list."
        } else {
          " is among your purchase suggestions."
        }
      } else {
        "This entry is on neither list."
      }
    </p>
    <button
      class="small"
      aria-label="Undo {entry.name()}"
      on.click={if is_deliberate(event) { desk.undecide([entry]) }}
    >
      "Undo"
    </button>
  </div>
}

table stamp(decision: Decision) -> Str {
  :approved(_) => "Approved"
  :typed(_)    => "Corrected"
  :set_aside   => "Set aside"
}
