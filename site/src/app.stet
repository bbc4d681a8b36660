import site
import widgets/toasts
import ./clicks { is_deliberate }
import ./desk
import ./paste_boxes { PasteBoxes }
import ./shelves { Shelves }
import ./stages { Stages }

const config = site.Config { base: "./" }

view Page() {
  <header class="masthead">
    <hgroup>
      <h1>"Book Number Rescue"</h1>
      <p>
        "Did a spreadsheet turn your book club's ISBNs into "
        <code>"9.78014E+12"</code>
        "? Paste the list beside your library's, and see what to borrow and what to ask for."
      </p>
    </hgroup>
    <div class="row">
      <button class="quiet" on.click={if is_deliberate(event) { desk.load_example() }}>
        "Load the example"
      </button>
      <button class="gilt" on.click={if is_deliberate(event) { start_afresh() }}>
        "Start with empty lists"
      </button>
    </div>
  </header>
  <main>
    <PasteBoxes/>
    <Stages/>
    <Shelves/>
  </main>
  <footer class="muted">"Your lists are kept in this browser, and are never sent anywhere."</footer>
  <toasts.ToastList/>
}

fn start_afresh() {
  desk.clear()
  Window.focus("reading")
}
