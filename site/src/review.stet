// The entries that need another look.
import ./card { Card }
import ./copy_button { CopyButton }
import ./desk
import ./exports
import ./zeros

const cards_at_a_time = 20

// A card stays where it is once it's settled, so that the next one doesn't slide under the pointer.
pub view Review() {
  var limit = cards_at_a_time
  live shown = desk.damaged[..min(@limit, desk.damaged.size)]

  <section class="stack">
    <header class="panel-header">
      <hgroup><h2>"Entries that need another look"</h2><Progress/></hgroup>
      if not desk.sorted.doubtful.is_empty() {
        <div class="row"><ApproveZeros/><CopyList/></div>
      }
    </header>
    if desk.reading.is_empty() {
      <p class="empty">"Paste a reading list above, and any damaged numbers will turn up here."</p>
    } else if desk.damaged.is_empty() {
      <p class="empty">"Every number on your list is valid, so there's nothing to repair."</p>
    }
    <div class="cards">
      for entry in @shown { <Card entry={entry}/> }
    </div>
    if desk.damaged.size > @limit {
      <button on.click={@limit += cards_at_a_time}>
        "Show more ({desk.damaged.size - @limit} left)"
      </button>
    }
  </section>
}

view ApproveZeros() {
  live cases = zeros.plain_cases(desk.reading, desk.holdings)
    .filter(((entry, _)) => not desk.decisions.has(entry.id))

  fn approve_all() {
    for (entry, book) in copy @cases { desk.decide([entry], :approved(book)) }
  }

  if @cases.size > 1 {
    <button on.click={approve_all()}>"Approve the {@cases.size} that lost leading zeros"</button>
  }
}

view CopyList() {
  // Both lists and every decision are kept in storage, so copying can change none of them.
  claim never uses Storage

  <CopyButton
    text={() => exports.doubtful_as_text(desk.sorted.doubtful)}
    count={desk.sorted.doubtful.size.with_noun("entry", "entries")}
  />
}

view Progress() {
  live settled = desk.damaged.size - desk.sorted.doubtful.size

  <p class="progress">
    if @settled == 0 {
      "No repair goes on a list until you approve it."
    } else if desk.sorted.doubtful.is_empty() {
      "All settled. Your lists are ready on the other two shelves."
    } else {
      "{@settled} of {desk.damaged.size} settled."
    }
  </p>
}
