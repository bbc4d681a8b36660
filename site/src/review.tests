import test_tabs { css, open_tab }
import ./page_helpers { copy_of, counts, open_with, toast_undo }

with test_tabs

const club = """
  Title,Author,ISBN
  Beloved,Toni Morrison,
  Emma,Jane Austen,9780141439587
  Station Eleven,Emily St. John Mandel,
  """

const library = "Station Eleven,9780804172448"
const beloved = "Line 2 — Beloved — Toni Morrison — No number"

test "the entries that need another look are copied, which decides and changes nothing" {
  tab = open_with(club, library)
  expect copy_of(tab, "doubtful")
    == "{beloved}\nLine 4 — Station Eleven — Emily St. John Mandel — No number"
  expect tab.is_visible("Copied 2 entries.") and counts(tab) == "2 0 1"
  expect tab.value("Reading list text") == club and tab.value("Library holdings text") == library
  tab.reload()
  expect counts(tab) == "2 0 1"
}

test "an entry that's approved or set aside isn't copied, until that's undone" {
  tab = open_with(club, library)
  tab.click("Approve 978-0804172448 for Station Eleven")
  expect copy_of(tab, "doubtful") == beloved and tab.is_visible("Copied 1 entry.")
  tab.click("Set aside Beloved")
  expect not tab.is_visible("Copy list")
  tab.set_clipboard("")
  tab.click("Undo Beloved")
  expect copy_of(tab, "doubtful") == beloved
}

test "a blank line is counted in the copy's numbers, and a corrected entry isn't copied" {
  piranesi = "Line 3 — Piranesi — Susanna Clarke · Ann's pick — No number"
  tab = open_with("Circe\n\nPiranesi,Susanna Clarke,Ann's pick", "")
  expect copy_of(tab, "doubtful") == "Line 1 — Circe — No number\n{piranesi}"
  tab.type("Number for Circe", "9780316556347")
  tab.click("Use this number for Circe")
  expect copy_of(tab, "doubtful") == piranesi
}

test "a blank title or note is left out of the copy" {
  tab = open_with("Title,Author,ISBN\n,Toni Morrison,\nNight,,", "")
  expect copy_of(tab, "doubtful")
    == "Line 2 — Toni Morrison — No number\nLine 3 — Night — No number"
}

test "the entries behind Show more are copied too" {
  tab = open_with("Emma\n".repeat(25), "")
  expect tab.count(css(".entry")) == 20
  expect copy_of(tab, "doubtful")
    == List.filled_by(25, at => "Line {at + 1} — Emma — No number").join("\n")
  expect tab.is_visible("Copied 25 entries.")
}

test "with nothing to look at there's no button, and the other shelves copy as before" {
  tab = open_with("Emma,9780141439587", "")
  expect not tab.is_visible("Copy list")
  expect copy_of(tab, "request") == "978-0141439587 — Emma"
  tab.type("Reading list text", "")
  expect not tab.is_visible("Copy list")
  tab.type("Reading list text", "Emma")
  expect tab.is_visible("Copy list")
}

test "the example's copy has no damaged number and no guess" {
  tab = open_tab("/")
  expect copy_of(tab, "doubtful") == """
    Line 2 — Jane Eyre — Charlotte Brontë — Rounded
    Line 3 — To Kill a Mockingbird — Harper Lee — Too short
    Line 5 — Circe — Madeline Miller — Fails its check
    Line 7 — The Remains of the Day — Kazuo Ishiguro — Fails its check
    Line 8 — Things Fall Apart — Chinua Achebe — Too short
    Line 9 — Piranesi — Susanna Clarke — Rounded
    Line 19 — Station Eleven — Emily St. John Mandel — No number
    """
}

test "a replaced list can still be undone after a copy" {
  tab = open_with(club, library)
  tab.click("Load the example")
  _ = copy_of(tab, "doubtful")
  tab.click(toast_undo())
  expect tab.value("Reading list text") == club
}

test "the button stays clear of the one for zeros, and on the screen" {
  width = each(340, 1200)
  tab = open_tab("/")
  tab.resize(width, 700)
  zeros = tab.bounding_box("Approve the 2 that lost leading zeros")
  button = tab.bounding_box("Copy list")
  expect button.x > zeros.x + zeros.width or button.y > zeros.y + zeros.height
  expect button.x + button.width <= F64(width) and button.height == zeros.height

  // On a line of its own, each button fills it.
  expect (button.width == zeros.width) == (width == 340)
}

test "a long list of cards is shown twenty at a time" {
  tab = open_with("Persuasion\n".repeat(23), "")
  expect tab.count(css(".entry")) == 20
  tab.click("Show more (3 left)")
  expect tab.count(css(".entry")) == 23
}

test "lost zeros can be approved together, which approves nothing else" {
  tab = open_tab("/")
  tab.click("Approve the 2 that lost leading zeros")
  expect tab.texts(css(".fate .isbn")) == ["978-0061120084", "978-0385474542"]
  expect counts(tab) == "5 7 5"
}

test "approving lost zeros together leaves the reader's other decisions as they were" {
  tab = open_with("Emma\t141439580\nCirce\t316556343\nJane Eyre\t141441143\n1984\t451524934", "")
  tab.click("Set aside Emma")
  tab.type("Number for Circe", "9780486282114")
  tab.click("Use this number for Circe")
  tab.click("Approve the 2 that lost leading zeros")
  expect tab.texts(css(".stamp")) == ["Set aside", "Corrected", "Approved", "Approved"]
  expect tab.texts(css(".fate .isbn")) == ["978-0486282114", "978-0141441146", "978-0451524935"]
}
