// The three lists, as shelves of books that are also the tabs.
import widgets/tabs
import ./book_list { BorrowList, RequestList }
import ./desk
import ./review { Review }

// A shelf has room for about this many spines.
const max_spines = 24

table Shelf | title: Str {
  doubtful  | "Another look"
  borrow    | "To borrow"
  request   | "To request"
}

pub view Shelves() {
  var open = Shelf.doubtful

  <div class="shelves">
    <tabs.Tabs
      id="shelves"
      aria-label="Results"
      items={Shelf.all}
      selected={@open}
      on.select={@open = value}
    >
      view label(shelf) { <ShelfLabel shelf={shelf}/> }
    </tabs.Tabs>
    <tabs.Panel id="shelves">
      match @open {
        :doubtful => <Review/>
        :borrow => <BorrowList/>
        :request => <RequestList/>
      }
    </tabs.Panel>
  </div>
}

view ShelfLabel(shelf: Shelf) {
  live titles = match shelf {
    :doubtful => desk.sorted.doubtful.map(entry => entry.label.title)
    :borrow => desk.to_borrow.map(row => row.title)
    :request => desk.to_request.map(row => row.title)
  }

  <span class="shelf {shelf.name}">
    <span class="spines" aria-hidden="true">
      for index, title in @titles[..min(max_spines, @titles.size)] key index {
        <Spine title={title}/>
      }
    </span>
    <span class="plate"><span>{shelf.title}</span>" "<b class="count">"{@titles.size}"</b></span>
  </span>
}

// A book's size and color come from its title, so it looks the same when it moves to another shelf.
view Spine(title: Str) {
  live seed = title.bytes.sum(byte => Int(byte))

  <span
    class="spine cloth-{@seed % 6}"
    style.height="{min(100, 62 + title.size + @seed % 17)}%"
    style.width="{21 + @seed % 7}px"
  >
    <span>{title}</span>
  </span>
}
