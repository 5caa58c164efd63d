// Trying a change on a copy of the board, which is how every form makes its preview.
import time
import ./board { Board, Change }
import ./refusals { Refusal }

pub type Trial = accepted(Board) | refused(Refusal)

// Saving goes through `Board.apply` too, so this is what it would do on that day. It's refused as
// well if the tab is behind or the saved board can't be read, which a trial doesn't look at.
// Only a payment can be refused for the day, so any other form may read that once, as it opens.
pub fn try_change(board: Board, change: Change, today: time.Date) -> Trial {
  var changed = copy board
  changed.apply(change, today) catch refusal { return :refused(refusal) }
  :accepted(changed)
}
