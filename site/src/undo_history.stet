// The boards that Undo and Redo can put back. The store adds each one as it saves over it.
import extra/undo
import ./rules/board { Board }

// How often the whole board had been replaced, which tells Undo when it's taking that back.
data Version { board: Board, replacements: Int }

// `is_replacement` says that it's on the other side of a restore, or of starting over.
pub data Target { board: Board, is_replacement: Bool }

var replacements = 0
var history = undo.History<Version>.new(max_steps: 100)

pub live can_undo = @history.can_undo()
pub live can_redo = @history.can_redo()

pub fn clear() { @history.clear() }

pub fn record(take before: Board) { @history.record(version_of(before)) }

pub fn count_replacement() { @replacements += 1 }

pub fn step_back(current: Board) -> Target? {
  var version = version_of(current)
  if @history.undo(edit version) { arrive_at(version) } else { none }
}

pub fn step_forward(current: Board) -> Target? {
  var version = version_of(current)
  if @history.redo(edit version) { arrive_at(version) } else { none }
}

fn version_of(take board: Board) -> Version { Version { board, replacements: @replacements } }

fn arrive_at(take version: Version) -> Target {
  is_replacement = version.replacements != @replacements
  @replacements = version.replacements
  Target { board: take version.board, is_replacement }
}
