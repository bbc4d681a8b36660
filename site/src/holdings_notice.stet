// Says when the holdings would make the lists misleading.
import ./desk
import ./example

pub view HoldingsNotice() {
  if not desk.holdings.damaged.is_empty() {
    <DamagedHoldings/>
  } else if not desk.reading.is_empty() {
    if desk.holdings.book_count() == 0 {
      <p class="caution warning">
        "There are no numbers here yet, so every book looks like one to request."
      </p>
    } else if desk.holdings_text == example.holdings and desk.reading_text != example.reading {
      <p class="caution warning">
        "These are still the example's holdings, and not your library's."
      </p>
    }
  }
}

view DamagedHoldings() {
  live damaged = desk.holdings.damaged
  live short = @damaged.count(entry => entry.number is :lost_zeros(_, _))

  first = @damaged.first() else return

  <div class="row">
    <p class="caution warning">
      if @damaged.size == 1 {
        "The number on line {first.line} is damaged, and doesn't count as held."
      } else {
        "{@damaged.size.with_commas()} numbers are damaged, and don't count as held. The first is on line {first.line}."
      }
    </p>
    if @short > 0 {
      <button class="small" on.click={desk.restore_zeros_in_holdings()}>
        "Put leading zeros back on {@short.with_noun("number", "numbers")}"
      </button>
    }
  </div>
}
