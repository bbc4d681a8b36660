# Reviews

## 2027-01-08, of d67cf64

I drove the built page in Chromium, and saw everything below there. I tried some fifty odd lists, and
40 generated ones with known answers, in each divider and twelve spellings of a number. I also tried
the three copies, both CSVs, Undo, column choices, reloads, two tabs, a refused clipboard, a phone's
width, 2,000 approvals at once (2.5 s) and 100,000 holdings (5.5 s, and the page says that it can't
save them). Nothing panicked, and no proved claim was broken. Below, "then" parts a list's lines.

### Bugs, worst first

1. **A number before an intact ISBN joins it, and a book that nobody listed is requested.**
   - Input: the reading list is `Dune 3 0-9752298-0-X`, and the holdings are `097522980X`.
   - Right: 978-0975229804 is to borrow, as it is with a comma after the 3. It's valid as written,
     and held.
   - Seen: nothing to borrow, no card and no warning. To request has `978-3097522983 — Dune — X`.
     `vol. 3 0-9752298-0-X` in an ISBN cell does the same, and `Catch-22 1961 453 0-684-83339-5`
     requests 978-2219614537. Where the joined digits fail their check, as in
     `Volume 2 0-9752298-0-X`, the held book gets a "Fails its check" card with no guess.

2. **A Library of Congress call number is taken for a rounded ISBN, and cut up.**
   - Input: the reading list is `Emma,9780141439587`. The holdings are `Title,Call Number,ISBN`, then
     `Emma,PR4034.E5 2003,9780141439587`.
   - Right: `978-0141439587 — Emma — PR4034.E5 2003`. It's what she finds the book by, and it's
     neither nine digits in a row nor a spreadsheet's scientific notation.
   - Seen: the copy and the CSV have `PR[number left out] 2003`. With no heading, the library's note
     is `PR · 2003`. The holding `Delta Wedding,PS3545.E6 D4,9780156252805` gets "The number on line 1
     is damaged, and doesn't count as held", though the book is held. Emma's line, put on the reading
     list with no heading, gets a "Rounded" card for `4034.E5`.

3. **An approval that has lapsed comes back on a line that she never approved.**
   - Input: the holdings are `Selected Poems,Keats,9780140424478`, then
     `Selected Poems,Yeats,9780141181257`. The reading list has `Selected Poems,9.78014E+12` on lines 1
     and 3, with `Emma,9780141439587` between. Approve Keats on line 1, and delete that line. Now add
     another `Selected Poems,9.78014E+12` at the end.
   - Right: both cards are open. A guess needs her approval, and README.md says that such a decision
     lapses, and that an edit never passes one to a line that may be another book.
   - Seen: the old line 3 is stamped "Approved", and Keats is on the borrowing list.

4. **A title that begins with a parenthesis doesn't match itself.**
   - Input: the holdings are `(Don't) Call Me Crazy,9781616207816`. The reading list has that title on
     three lines: with `9781616208745`, with no number, and with `9.78162E+12`.
   - Right: the first is warned of the library's edition, the second is offered the holding, and the
     third's guess has no badge. README.md promises the holdings with the same title.
   - Seen: the first is requested with no warning, the second says "Nothing in the holdings matches
     it", and the third's guess is badged "Different title". A heading doesn't help. A list that's
     numbered `(1) Emma`, `(2) Circe` loses its title matches too.

5. **Undo takes back only part of "Borrow that instead".**
   - Input: the reading list is `Frankenstein,9780486282114`, then `Frankenstein,486282112`. The
     holdings are `Frankenstein,9780141439471`. Approve line 2's zero. Under To request, press "Borrow
     that instead", and then the Undo that takes its place.
   - Right: as before the press, with nothing to borrow and one book to request.
   - Seen: Frankenstein is on both lists, since line 2 stays approved as 978-0141439471.

### For the owner to decide

These follow README.md, but could hurt a reader.

- **Two exports pasted into the holdings, with their columns in different orders.** Should the second
  heading be noticed? `Title,Shelf,ISBN`, then `ISBN,Title,Shelf`, then `9780316556347,Circe,FIC MIL`
  doesn't hold Circe, and the page suggests buying it with no warning.
- **A holding whose number can't be read at all,** such as `,9.78032 E+12`, isn't reported as damaged.
- **The copy of Another look leaves out the damaged number,** though the ticket asks for what the top
  of the card says. Yet it has one that the scanner can't read, as in
  `Line 1 — Emma — 9.78014 E+12 — No number`. So it is with `014.1439580` and `978, 014, 14395, 8`.
- **A second book on a line can vanish with no card.** `Emma and Persuasion,9780141439587,9.78014E+12`
  lists only Emma, though Persuasion is held and fits. In the holdings, under `Title,ISBN,ISBN13`, the
  `141441143` of `Jane Eyre,141441143,9780142437209` is taken for a record's id, though it's in an ISBN
  column. It isn't reported, and its zero can't be put back.
- **An approval can follow an author into a new list.** Under `Author,ISBN`, approve Emma for
  `Jane Austen,9.78014E+12`, and open another file that has the same row. It's approved already, though
  it has no title and may be any Penguin Austen.
- **Volumes of a series count as one title.** `The Lord of the Rings: The Two Towers,9.78055E+12` is
  offered `The Lord of the Rings: The Return of the King` with no "Different title" badge.
- **A typed number is lost** when she presses "Borrow that instead" and then the card's Undo.
- **A date with a time is cut from an export:** `Meet 2027-01-08 7pm` becomes
  `Meet [number left out]pm`.

README.md says that the owner has accepted these, and they still happen. `0385476000`, `9.7801414373`
and the phone number in `Emma,9780141439587,4155550105` each request a book with no warning. Putting
zeros back on the holding `Emma,61120081` makes To Kill a Mockingbird held. A row with one cell too
many exports its ignored cells, such as an e-mail address, though the page warns that it doesn't fit.
