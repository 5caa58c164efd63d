// A restored backup reuses no request number. It goes on from the highest number of any board of
// its ministry that this browser has had, in any tab, since the restore began.
//
// That's the board which it replaces, and any that another tab gave up meanwhile. This tab may
// never have seen one of those, so the browser keeps a list of how far each had got.
import storage
import ./rules/board { Board, Numbering }

// Oldest first.
live given_up = storage.slot("numbers", List<Numbering>(), area: :unsent)

// The store calls this after every save. A board is given up if the next doesn't go on from it.
pub fn note_save(was: Numbering, now: Numbering) {
  if now.ministry != was.ministry or now.last < was.last {
    @given_up.change(it => it.push(copy was))
  }
}

// A restore that's under way, and how many boards had been given up before it began.
pub type Restore { given_up_before: Size }

pub fn begin_restore() -> Restore {
  @given_up.read_again()
  Restore { given_up_before: @given_up.value.size }
}

// Nothing may wait between this and saving the result, or another number could be given out.
pub fn renumbered(take backup: Board, restore: Restore, replaced: Board) -> Board {
  @given_up.read_again()

  // The list is shorter only if the browser's storage has been cleared, and then it's all new.
  first = if restore.given_up_before <= @given_up.value.size { restore.given_up_before } else { 0 }
  for used in @given_up.value[first..] { backup.number_after(used) }
  backup.number_after(replaced.numbering())
  backup
}
