// No request's number is given out twice, and none is above the limit.
import json
import test_tabs { BrowserTab, open_tab, css, wait }
import ./rules/board { Board }
import ./rules/fixtures
import ./rules/sample { sample_board }
import ./views/helpers {
  enter_request, has_toast, open_saved, raise, restore_text, start_board, titles,
}

with test_tabs

fn sample_numbered_to(last: Int) -> Text {
  json.encode(sample_board(fixtures.today)).replace(`"last_request":10`, "\"last_request\":{last}")
}

test "Undo doesn't give a request's number to the next one" {
  tab = open_tab("/")
  expect raise(tab, "Anchor") == "PR-011"
  tab.click("Undo")
  expect raise(tab, "Rope") == "PR-012"
}

type Removal = undone | partly_redone | deleted | deleted_and_all_undone | backup_restored

test "numbers go on from the highest, however the last requests left the board" {
  set_time_limit(5m)
  tab = open_tab("/")
  for label in ["Back up or start over", "Download a backup", "Close"] { tab.click(label) }
  expect [raise(tab, "Anchor"), raise(tab, "Rope")] == ["PR-011", "PR-012"]
  delete: List<Text> = ["Rope", "More for this request", "Delete request"]
  presses: List<Text> = match each(Removal.all) {
    :undone => ["Undo", "Undo"]
    :partly_redone => ["Undo", "Undo", "Redo"]
    :deleted => delete
    :deleted_and_all_undone => delete + ["Undo", "Undo", "Undo"]
    :backup_restored => {
      restore_text(tab, tab.downloads()[0].text())
      ["Replace it"]
    }
  }

  for label in presses { tab.click(label) }
  tab.reload()
  expect not tab.is_visible("Rope") and raise(tab, "Buoy") == "PR-013"
}

// A tab that has worked on the sample, and downloaded a backup.
fn open_backed_up() -> BrowserTab {
  tab = open_tab("/")
  for label in ["Theatre autoclave", "Place the order", "Close"] { tab.click(label) }
  for label in ["Back up or start over", "Download a backup", "Close"] { tab.click(label) }
  tab
}

test "a number that another tab gives out while a restore is asking isn't given out again" {
  first = open_backed_up()
  restore_text(first, first.downloads()[0].text())
  expect raise(open_tab("/"), "Rope") == "PR-011"
  wait(1s)
  first.click("Replace it")
  expect not first.is_visible("Rope") and raise(first, "Anchor") == "PR-012"
}

type Meanwhile =
  | undo
  | delete
  | restore_too
  | start_afresh
  | start_other_ministry
  | restore_other_ministry

test "no number is given out twice, whatever another tab does during a restore" {
  set_time_limit(10m)
  (first, second) = (open_backed_up(), open_tab("/"))
  backup = first.downloads()[0].text()
  expect raise(second, "Buoy") == "PR-011"
  wait(1s)
  restore_text(first, backup)
  expect raise(second, "Rope") == "PR-012"
  meanwhile = each(Meanwhile.all)
  match meanwhile {
    :undo => second.click("Undo")
    :delete => for label in ["Rope", "More for this request", "Delete request"] {
      second.click(label)
    }
    :restore_too => restore_text(second, backup)
    :start_afresh => start_board(second, "Sample Ministry of Health")
    :start_other_ministry => start_board(second, "Fisheries")
    :restore_other_ministry =>
      restore_text(second, sample_numbered_to(40).replace("of Health", "of Works"))
  }

  if meanwhile is not :undo | :delete { second.click("Replace it") }
  wait(1s)
  first.click("Replace it")
  expect raise(first, "Anchor") == "PR-013"
}

test "a restore saves nothing over a number that its tab hasn't heard of, and can be tried again" {
  tab = open_backed_up()
  restore_text(tab, tab.downloads()[0].text())
  tab.store(:unsent, "board", sample_numbered_to(11), is_heard: false)
  tab.click("Replace it")
  expect tab.stored(:unsent, "board") == sample_numbered_to(11)
  tab.click("Close")
  restore_text(tab, tab.downloads()[0].text())
  tab.click("Replace it")
  expect raise(tab, "Anchor") == "PR-012"
}

test "a board that was given up before a restore began has no say in its numbers" {
  tab = open_saved(sample_numbered_to(500))
  start_board(tab, "Sample Ministry of Health")
  tab.click("Replace it")
  restore_text(tab, sample_numbered_to(10))
  tab.click("Replace it")
  expect raise(tab, "Anchor") == "PR-011"
}

test "a new ministry's numbers start at 1, even after Undo and Redo" {
  tab = open_tab("/")
  start_board(tab, "Fisheries")
  for label in ["Undo", "Redo", "Budgets", "New budget"] { tab.click(label) }
  tab.type("Name", "Boats and vehicles")
  tab.type("Allocation, in VUV", "9000")
  tab.click("Save budget")
  expect raise(tab, "Anchor") == "PR-001"
}

test "a backup that's numbered past the limit is refused" {
  tab = open_tab("/")
  restore_text(tab, sample_numbered_to(each(1_000_000_000, Int.max_value())))
  expect has_toast(tab, "Request numbers stop at 999,999,999.")
  tab.click("Close")
  expect raise(tab, "Anchor") == "PR-011"
}

test "the last number is given out, and a request after it is refused" {
  tab = open_tab("/")
  restore_text(tab, sample_numbered_to(999_999_998))
  expect raise(tab, "Anchor") == "PR-999999999"
  full = tab.stored(:unsent, "board") else panic("it's saved")
  enter_request(tab, "Rope")
  tab.click("Add request")
  expect has_toast(tab, "Request numbers stop at 999,999,999, so this board can't take another.")
  expect tab.stored(:unsent, "board") == full

  other = open_tab("/", browser: "other")
  restore_text(other, full)
  expect titles(other, "quoted").has("Anchor")
}

test "a saved board that's already past the limit opens, and a sound backup mends it" {
  tab = open_saved(sample_numbered_to(Int.max_value()))
  expect tab.count(css(".alert")) == 0
  enter_request(tab, "Rope")
  tab.click("Add request")
  expect has_toast(tab, "Request numbers stop at 999,999,999, so this board can't take another.")
  tab.click("Cancel")
  restore_text(tab, json.encode(Board("Sample Ministry of Health", "TOP")))
  for label in ["Replace it", "Budgets", "New budget"] { tab.click(label) }
  tab.type("Name", "Boats and vehicles")
  tab.type("Allocation, in TOP", "9000")
  tab.click("Save budget")
  expect raise(tab, "Rope") == "PR-011"
}
