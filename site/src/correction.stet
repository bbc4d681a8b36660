// The field in which a reader types a number from the book itself.
import ./desk
import ./entries { Entry }
import ./explain
import ./number { Number }
import ./typed_number

pub view Correction(entry: Entry) {
  var typed = ""
  var problem: Text? = none

  fn submit() {
    number = typed_number.read(@typed)
    if number.intact_book() is some(book) {
      desk.decide([entry], :typed(book))
    } else {
      @problem = refusal(number)
    }
  }

  <form on.submit={submit()}>
    <input
      aria-label="Number for {entry.name()}"
      aria-invalid={@problem is not none}
      placeholder="Or type its ISBN"
      autocomplete="off"
      value={edit @typed}
      on.input={@problem = none}
    />
    <button aria-label="Use this number for {entry.name()}" disabled={@typed.is_blank()}>
      "Use it"
    </button>
    if @problem is some(problem) {
      <small class="refusal danger" role="alert">{problem}</small>
    }
  </form>
}

fn refusal(number: Number) -> Text {
  match number {
    :missing => "Type one ISBN, of 10 or 13 digits."
    :rounded(_) =>
      "That looks rounded. If the book's number really ends in zeros, type it with its hyphens."
    else => explain.damage(number)
  }
}
