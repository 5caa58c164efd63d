import test_tabs { BrowserTab, css, open_tab, wait }
import ../rules/board { Board, Budget }
import ../rules/fixtures { approve, clinic, details, nzd_bill, nzd_quote, payment, today }
import ./helpers { budgets_left, has_toast, open_board, titles }

with test_tabs

fn wide_tab() -> BrowserTab {
  tab = open_tab("/")
  tab.resize(1440, 1200)
  tab
}

fn drag_card(tab: BrowserTab, title: Str, to: Str) {
  tab.drag(title, to)
  wait(1s)
}

test "dragging an approved card to Ordered places its order" {
  tab = wide_tab()
  drag_card(tab, "Theatre autoclave", css(".stage-ordered ul"))
  expect titles(tab, "ordered") == ["Ambulance boat outboard", "Theatre autoclave"]
  expect tab.texts(css(".stage-ordered .cost"))[1] == "T$20,847.50 committed"
  expect tab.count(css("dialog")) == 0
}

test "a card that isn't approved can't be dragged to Ordered, and its sheet says why" {
  tab = wide_tab()
  drag_card(tab, "Clinic roofing iron", css(".stage-ordered ul"))
  expect has_toast(tab, "It has to be approved before it's ordered.")
  expect tab.is_visible("It still needs 1 quote, 1 signature.")
  tab.click("Close")
  expect titles(tab, "ordered") == ["Ambulance boat outboard"]
}

test "undoing a drag names the card that was dragged, even within its column" {
  tab = wide_tab()
  drag_card(tab, "Clinic roofing iron", css(".stage-quoted > header"))
  tab.click("Undo")
  expect has_toast(tab, "Undid a change to PR-010 Clinic roofing iron and the order of the cards.")
}

test "cards keep the order that they're put in, and Escape cancels a drag" {
  tab = wide_tab()
  drag_card(tab, "Clinic roofing iron", css(".stage-quoted > header"))
  tab.reload()
  expect titles(tab, "quoted")
    == ["Clinic roofing iron", "Maternity ward beds", "Toner for the hospital"]
  tab.hover("Theatre autoclave")
  tab.pointer_down()
  tab.hover(css(".stage-ordered ul"))
  tab.press("escape")
  tab.pointer_up()
  wait(1s)
  expect titles(tab, "ordered") == ["Ambulance boat outboard"]
}

// Each request costs 220 delivered. They sail in fours, and all but the last 20 are finished.
fn busy_year(requests: Int) -> Board {
  var board = clinic()
  board.save_budget(1, Budget { name: "Equipment", allocation: 100_000 })
  for id in 1..=requests {
    _ = board.add_request(details("Item {id}"), nzd_quote("Supplier {id % 40}", 100, freight: 10))
    approve(edit board, id)
    if id > requests - 20 { continue }
    board.take_step(id, :move(:received), today)
    board.take_step(id, :pay(payment(100, 200)), today)
    if id % 4 == 0 {
      board.save_bill(id, nzd_bill(40, [(id - 3, 1), (id - 2, 1), (id - 1, 1), (id, 1)]), today)
      board.pay_bill(id, payment(40, 80), today)
    }
  }

  board
}

test "after a busy year the finished cards are put away, and still counted" {
  set_time_limit(120s)
  tab = open_board(busy_year(400))
  expect titles(tab, "received") == [375, 376, 377, 378, 379, 380].map(id => "Item {id}")
  expect tab.texts(css(".stage-received > header p")) == ["T$83,600.00"]
  expect budgets_left(tab)[0] == "T$12,000.00 left"
  tab.click("374 more, paid in full, in the register")
  expect tab.is_visible("PR-001 Item 1")
}
