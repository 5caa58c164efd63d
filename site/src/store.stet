// The board that's saved in this browser, and the figures that follow from it.
import json
import locale
import storage
import time
import widgets/toasts
import ./numbers
import ./rules/board { Board, Change }
import ./rules/budgets { lines_for }
import ./rules/cards { Card, cards_of }
import ./rules/refusals { Refusal }
import ./rules/sample { sample_board }
import ./rules/splits { find_splits, newest_first }
import ./rules/steps { Step }
import ./undo_history
import ./views/change_warnings

const key = "board"

var opened_on = today()

// Another tab's change clears the history, or Undo would erase that tab's work.
live slot = storage.slot(
  key,
  sample_board(@opened_on),
  area: :unsent,
  on.outside_change: undo_history.clear(),
)

pub live current = @slot.value
pub live is_unreadable = @slot.is_unreadable
pub live is_untouched = @slot.found is none and not @is_unreadable
pub live all_cards = cards_of(@current)

pub live flagged = newest_first(
  find_splits(@all_cards, @current.policy).filter(split => not split.is_explained(@all_cards)),
  @current.requests,
)

pub live budget_lines = lines_for(@current.budgets, @all_cards)

pub fn today() -> time.Date {
  locale.local_date(Clock.now()) else panic("the clock gives a date")
}

// A board that can't be read is given as it's saved, so that somebody can mend it.
pub fn backup_text() -> Text {
  if @is_unreadable and Storage.get(:unsent, key) is some(text) { return text }
  json.encode(@current)
}

// Every write goes through here. It returns false, and tells the purchaser why, if it's refused.
// She decides by what this tab shows, so that has to be the board that's saved.
fn save(make: pure fn(edit Board) fails Refusal) -> Bool {
  shown = copy @current
  @slot.change(board => {
    is_behind = board != shown
    make(edit board)
    if is_behind { fail Refusal.changed_elsewhere }
  }) catch refusal {
    toasts.show(refusal.message, kind: :error)
    return false
  }

  numbers.note_save(shown.numbering(), @current.numbering())
  true
}

pub fn change(wanted: Change) -> ignorable Bool { change_together([wanted]) }

// They're saved or refused as one, and are one step for Undo.
pub fn change_together(changes: [Change]) -> ignorable Bool {
  (before, day, is_stand_in) = (copy @current, today(), @is_unreadable)
  is_saved = save(board => {
    if is_stand_in { fail Refusal.unreadable }
    for wanted in changes { board.apply(wanted, day) }
  })

  if not is_saved { return false }
  change_warnings.announce(before, @current)
  if before != @current { undo_history.record(before) }
  true
}

pub fn take_step(id: Int, step: Step) -> ignorable Bool { change(:take_step(id, step)) }

pub fn replace_board(replacement: Board) -> Bool {
  (before, is_stand_in) = (copy @current, @is_unreadable)
  if not save(board => board = replacement) { return false }
  if not is_stand_in { undo_history.record(before) }
  undo_history.count_replacement()
  true
}

// This is for Undo and Redo, so it isn't a step for them to take back.
pub fn put_back(earlier: Board) -> Bool { save(board => board = earlier) }
