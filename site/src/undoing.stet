// Undo and Redo. They put back a whole board, and so go around its rules on changes.
import widgets/toasts
import ./store
import ./undo_history { Target }
import ./views/undo_message

pub fn undo_change() {
  if undo_history.step_back(store.current) is some(target) { go_back_to(target, "Undid") }
}

pub fn redo_change() {
  if undo_history.step_forward(store.current) is some(target) { go_back_to(target, "Redid") }
}

// If this is refused, it's for another tab's change, which clears the history too.
fn go_back_to(take target: Target, verb: Str) {
  // Undo and Redo never go by without a message, which says what changed or why nothing did.
  claim toasts.show called

  before = copy store.current
  target.board.number_after(before.numbering())
  if not store.put_back(target.board) { return }
  undo_message.announce(verb, before, target.board, target.is_replacement)
}
