// Warnings that save a reader from asking the library for a book that it has.
import ./clicks { is_deliberate }
import ./desk
import ./explain
import ./isbn { Isbn }
import ./near_misses { NearMiss }

pub view BeforeYouAsk() {
  live misses = near_misses.find(desk.reading, desk.decisions, desk.holdings)

  if not @misses.is_empty() {
    <aside>
      <h3>"Before you ask"</h3>
      <ul>
        for miss in @misses { <Warning miss={miss}/> }
      </ul>
    </aside>
  }
}

view Warning(miss: NearMiss) {
  live name = miss.named[0].name()

  <li tabindex="-1">
    match miss.lead {
      :held(guess) => {
        <p class="lead">
          "For "
          <strong>{@name}</strong>
          ", the library has {described(guess.book)}. {explain.repair(guess.repair)}"
        </p>
        <button
          aria-label="Borrow that instead of {@name}"
          on.click={if is_deliberate(event) { desk.decide(miss.named, :approved(guess.book)) }}
        >
          "Borrow that instead"
        </button>
      }
      :replaced_by(book) => {
        <p class="lead">"For " <strong>{@name}</strong> ", you chose {described(book)}."</p>
        <button
          aria-label="Undo {@name}"
          on.click={if is_deliberate(event) { desk.undecide(miss.named) }}
        >
          "Undo"
        </button>
      }
      :unreadable_holding(line) => <p class="lead">
        <strong>{@name}</strong>
        " seems to be on line {line} of the holdings, without a valid number."
      </p>
    }
  </li>
}

fn described(book: Isbn) -> Text {
  title = desk.holdings.row_for(book)?.label.in_full() else ""
  if title.is_empty() { isbn.printed(book) } else { "{isbn.printed(book)} ({title})" }
}
