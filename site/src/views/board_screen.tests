import test_tabs { BrowserTab, css, open_tab, wait }
import ./helpers { has_toast, titles }

with test_tabs

fn wide_tab() -> BrowserTab {
  tab = open_tab("/")
  tab.resize(1440, 1200)
  tab
}

fn drag_card(tab: BrowserTab, title: Str, to: Str) {
  tab.drag(title, to)
  wait(1s)
}

test "dragging an approved card to Ordered places its order" {
  tab = wide_tab()
  drag_card(tab, "Theatre autoclave", css(".stage-ordered ul"))
  expect titles(tab, "ordered") == ["Ambulance boat outboard", "Theatre autoclave"]
  expect tab.texts(css(".stage-ordered .cost"))[1] == "T$20,847.50 committed"
  expect tab.count(css("dialog")) == 0
}

test "a card that isn't approved can't be dragged to Ordered, and its sheet says why" {
  tab = wide_tab()
  drag_card(tab, "Clinic roofing iron", css(".stage-ordered ul"))
  expect has_toast(tab, "It has to be approved before it's ordered.")
  expect tab.is_visible("It still needs 1 quote, 1 signature.")
  tab.click("Close")
  expect titles(tab, "ordered") == ["Ambulance boat outboard"]
}

test "cards keep the order that they're put in, and Escape cancels a drag" {
  tab = wide_tab()
  drag_card(tab, "Clinic roofing iron", css(".stage-quoted > header"))
  tab.reload()
  expect titles(tab, "quoted")
    == ["Clinic roofing iron", "Maternity ward beds", "Toner for the hospital"]
  tab.hover("Theatre autoclave")
  tab.pointer_down()
  tab.hover(css(".stage-ordered ul"))
  tab.press("escape")
  tab.pointer_up()
  wait(1s)
  expect titles(tab, "ordered") == ["Ambulance boat outboard"]
}
