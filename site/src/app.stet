import site
import widgets/toasts
import ./paste_boxes { PasteBoxes }
import ./shelves { Shelves }
import ./stages { Stages }

const config = site.Config { base: "./" }

view Page() {
  <header class="masthead">
    <hgroup>
      <h1>"Book Number Rescue"</h1>
      <p>
        "Did a spreadsheet turn your book club's ISBNs into "
        <code>"9.78014E+12"</code>
        "? Paste the list beside your library's, and see what to borrow and what to ask for."
      </p>
    </hgroup>
  </header>
  <main>
    <PasteBoxes/>
    <Stages/>
    <Shelves/>
  </main>
  <toasts.ToastList/>
}
