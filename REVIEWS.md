# Reviews

## 2027-01-08, of d67cf64

I drove the built page in Chromium, and saw everything below there. I tried some fifty odd lists, and
40 generated ones with known answers, in each divider and twelve spellings of a number. I also tried
the three copies, both CSVs, Undo, column choices, reloads, two tabs, a refused clipboard, a phone's
width, 2,000 approvals at once (2.5 s) and 100,000 holdings (5.5 s, and the page says that it can't
save them). Nothing panicked, and no proved claim was broken. Below, "then" parts a list's lines.

### Bugs, worst first

1. **A number before an intact ISBN joins it, and a book that nobody listed is requested.**
   - Input: the reading list is `Dune 3 0-9752298-0-X`, and the holdings are `097522980X`.
   - Right: 978-0975229804 is to borrow, as it is with a comma after the 3. It's valid as written,
     and held.
   - Seen: nothing to borrow, no card and no warning. To request has `978-3097522983 — Dune — X`.
     `vol. 3 0-9752298-0-X` in an ISBN cell does the same, and `Catch-22 1961 453 0-684-83339-5`
     requests 978-2219614537. Where the joined digits fail their check, as in
     `Volume 2 0-9752298-0-X`, the held book gets a "Fails its check" card with no guess.

2. **A Library of Congress call number is taken for a rounded ISBN, and cut up.**
   - Input: the reading list is `Emma,9780141439587`. The holdings are `Title,Call Number,ISBN`, then
     `Emma,PR4034.E5 2003,9780141439587`.
   - Right: `978-0141439587 — Emma — PR4034.E5 2003`. It's what she finds the book by, and it's
     neither nine digits in a row nor a spreadsheet's scientific notation.
   - Seen: the copy and the CSV have `PR[number left out] 2003`. With no heading, the library's note
     is `PR · 2003`. The holding `Delta Wedding,PS3545.E6 D4,9780156252805` gets "The number on line 1
     is damaged, and doesn't count as held", though the book is held. Emma's line, put on the reading
     list with no heading, gets a "Rounded" card for `4034.E5`.

3. **An approval that has lapsed comes back on a line that she never approved.**
   - Input: the holdings are `Selected Poems,Keats,9780140424478`, then
     `Selected Poems,Yeats,9780141181257`. The reading list has `Selected Poems,9.78014E+12` on lines 1
     and 3, with `Emma,9780141439587` between. Approve Keats on line 1, and delete that line. Now add
     another `Selected Poems,9.78014E+12` at the end.
   - Right: both cards are open. A guess needs her approval, and README.md says that such a decision
     lapses, and that an edit never passes one to a line that may be another book.
   - Seen: the old line 3 is stamped "Approved", and Keats is on the borrowing list.

4. **A title that begins with a parenthesis doesn't match itself.**
   - Input: the holdings are `(Don't) Call Me Crazy,9781616207816`. The reading list has that title on
     three lines: with `9781616208745`, with no number, and with `9.78162E+12`.
   - Right: the first is warned of the library's edition, the second is offered the holding, and the
     third's guess has no badge. README.md promises the holdings with the same title.
   - Seen: the first is requested with no warning, the second says "Nothing in the holdings matches
     it", and the third's guess is badged "Different title". A heading doesn't help. A list that's
     numbered `(1) Emma`, `(2) Circe` loses its title matches too.

5. **Undo takes back only part of "Borrow that instead".**
   - Input: the reading list is `Frankenstein,9780486282114`, then `Frankenstein,486282112`. The
     holdings are `Frankenstein,9780141439471`. Approve line 2's zero. Under To request, press "Borrow
     that instead", and then the Undo that takes its place.
   - Right: as before the press, with nothing to borrow and one book to request.
   - Seen: Frankenstein is on both lists, since line 2 stays approved as 978-0141439471.

### For the owner to decide

These follow README.md, but could hurt a reader.

- **Two exports pasted into the holdings, with their columns in different orders.** Should the second
  heading be noticed? `Title,Shelf,ISBN`, then `ISBN,Title,Shelf`, then `9780316556347,Circe,FIC MIL`
  doesn't hold Circe, and the page suggests buying it with no warning.
- **A holding whose number can't be read at all,** such as `,9.78032 E+12`, isn't reported as damaged.
- **The copy of Another look leaves out the damaged number,** though the ticket asks for what the top
  of the card says. Yet it has one that the scanner can't read, as in
  `Line 1 — Emma — 9.78014 E+12 — No number`. So it is with `014.1439580` and `978, 014, 14395, 8`.
- **A second book on a line can vanish with no card.** `Emma and Persuasion,9780141439587,9.78014E+12`
  lists only Emma, though Persuasion is held and fits. In the holdings, under `Title,ISBN,ISBN13`, the
  `141441143` of `Jane Eyre,141441143,9780142437209` is taken for a record's id, though it's in an ISBN
  column. It isn't reported, and its zero can't be put back.
- **An approval can follow an author into a new list.** Under `Author,ISBN`, approve Emma for
  `Jane Austen,9.78014E+12`, and open another file that has the same row. It's approved already, though
  it has no title and may be any Penguin Austen.
- **Volumes of a series count as one title.** `The Lord of the Rings: The Two Towers,9.78055E+12` is
  offered `The Lord of the Rings: The Return of the King` with no "Different title" badge.
- **A typed number is lost** when she presses "Borrow that instead" and then the card's Undo.
- **A date with a time is cut from an export:** `Meet 2027-01-08 7pm` becomes
  `Meet [number left out]pm`.

README.md says that the owner has accepted these, and they still happen. `0385476000`, `9.7801414373`
and the phone number in `Emma,9780141439587,4155550105` each request a book with no warning. Putting
zeros back on the holding `Emma,61120081` makes To Kill a Mockingbird held. A row with one cell too
many exports its ignored cells, such as an e-mail address, though the page warns that it doesn't fit.

## 2027-01-08, of f17048c

A second review of the same code, in the built page in Chromium, where the first didn't look. I tried
adding to a list after the page had rewritten it, real keys and pastes, typing into 8,000 holdings,
Ctrl+Z, stray marks inside a number, cells with line breaks, a Goodreads export, the page's own CSV
opened again, empty, cut and UTF-16 files, the tables' pages while the lists change, full storage with
a second tab, and many holdings with one title. In 120 generated pairs of lists of odd characters,
nothing panicked, each copy had as many lines as its shelf, every listed number passed its check, and
no book was on both lists. The five bugs above aren't repeated here.

### Bugs, worst first

1. **Ten digits of a thirteen-digit number are taken for another book, with no approval.**
   - Input: the reading list is `979- 8886451016`, with a space after its hyphen. The holdings are
     `9798886451016`.
   - Right: 979-8886451016 is to borrow, as it is for `979 8886451016`, or else the line gets a card.
     All thirteen digits are there, and are valid.
   - Seen: 978-8886451017, which nobody listed, is requested with no card or warning. So it is with
     `979 - 8886451016` and `979—8886451016`, and the first form is accepted when it's typed on a
     card. In the holdings, it isn't reported, and the held book is requested. The first ten digits
     can be taken too: `978-1-940301 12-9` requests `978-9781940309 — 12-9`, though 9781940301129 is
     held. The ten have to pass the old check, as one in eleven does. Unlike the first review's bug 1,
     this drops digits, and joins none.

2. **Putting zeros back deletes the holdings' last line break, so that the next paste loses two books.**
   - Input: the reading list is `9780374500016`, then `9780316556347`. The holdings are
     `9780141439587`, then `374500010`, and end in a line break, as cells copied from a spreadsheet do.
     Press "Put leading zeros back on 1 number", and paste `9780316556347` at the end of the box.
   - Right: both books are to borrow, as they are if she pastes first and presses afterwards. The
     button should change nothing but the number.
   - Seen: the last line is `03745000109780316556347`. Both held books are requested, and there's no
     warning of a damaged number. With titles, the lines run together as
     `Night,0374500010Circe,9780316556347`, and Circe's row says `Night · Circe` at the library.

3. **The page freezes for minutes when many lines begin with the same cell.**
   - Input: neither list has a heading, and both begin with a genre. The holdings are 20,000 lines such
     as `Fiction,Novel number 7,` and a valid ISBN-13, each with its own title and number. The reading
     list is the first 20 of them, with their numbers rounded to the form `9.78014E+12`.
   - Right: a few seconds, as README.md says of 20,000 holdings. Without `Fiction,` the paste takes
     0.5 s, an approval 0.2 s and a reload 2 s.
   - Seen: the paste takes 72 s, and one approval 32 s. The lists are saved, so a reload is no way out,
     and took 193 s. The paste takes 1.2 s with 2,000 holdings, and 5 s with 5,000.

4. **A list that's pasted over the selected example stays selected, and the next paste erases it.**
   - Input: on a first visit, click in the holdings, press Ctrl+A, and paste four lines of ISBNs. Then
     paste a fifth, as when a catalog is copied a page at a time.
   - Right: five books. That's what she gets if she leaves out Ctrl+A, or does just the same over a
     list of her own.
   - Seen: only the fifth is left, and the page's Undo is gone. The four were highlighted before they
     went, and Ctrl+Z brings them back if she notices.

### For the owner to decide

These follow README.md, or it doesn't say, but they could hurt a reader.

- **A quoted cell with a line break,** as a spreadsheet writes one, is read as two lines. Under
  `Title,ISBN,Review`, the row `Emma,9780141439587,"Loved it.` then
  `Better than Circe, 0316556343, by far"` requests Circe from an ignored cell, with no warning. Where
  the second line doesn't fit the heading, the page says so, but a holding's summary can still make a
  book held, and an ignored e-mail address gets a card.
- **The button for zeros approves a guess that's badged "Different title".** With Emma and To Kill a
  Mockingbird both held, and a second short number to bring up the button, `Emma,61120081` is approved
  as the Mockingbird, though its card offers Emma too. Should that count as a plain case?
- **"Borrow that instead" outlasts the holdings.** Take 9780141439471 in place of
  `Frankenstein,9780486282114`, and open new holdings that have only her own edition. The other is now
  to request, and nothing is to borrow. The page says what she chose, but not that hers is held.
- **Holdings that were too large to save give way to the old ones on a reload.** The page says once that
  it couldn't save. After the reload, nothing says that these aren't the holdings that she opened.
- **Books in one sentence all get the first one's title.** `Emma (9780141439587), Circe (9780316556347)`
  requests Circe's number as "Emma", and offers the library's Emma in its place.
- **A book's line can be taken for the heading.** `Dewey,Vicki Myron,ISBN?` gets no card, and the lines
  below it lose their titles.
- **A shelf such as `E5` after an intact ISBN is read as its exponent,** if the line has nothing else.
  The holding `9780141439587,E5` is called damaged, and `0141439580,E2` gets a "Rounded" card.
- **Placeholders and music numbers count as books.** `9999999999`, `1111111111` and the ISMN
  `9790260000438` are requested with no card.
