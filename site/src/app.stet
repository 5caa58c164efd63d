// A ministry's purchasing board. The rules are in rules/, and the screens in views/.
import site
import widgets/dialog
import widgets/shortcuts
import widgets/tabs
import widgets/toasts
import widgets/tooltips
import ./screens
import ./store
import ./undoing
import ./views/board_file
import ./views/board_screen { BoardScreen }
import ./views/budgets_screen { BudgetsScreen }
import ./views/freight_screen { FreightScreen }
import ./views/masthead { Masthead }
import ./views/policy_screen { PolicyScreen }
import ./views/rates_screen { RatesScreen }
import ./views/request_forms { NewRequestForm }
import ./views/request_sheet { OpenRequest }

// Replacing the board goes around all its rules on changes, so no handler may do it unasked.
claim before store.replace_board(_) { board_file.may_replace returned true }

// Every other save goes through Board.apply, but for Undo and Redo.
claim never uses store.save except [store.change_together, store.replace_board, store.put_back]
claim never uses store.put_back except [undoing.go_back_to]
claim never uses undoing.go_back_to except [undoing.undo_change, undoing.redo_change]

// Only one function writes the board, so nothing can skip its checks on what it would overwrite.
claim never uses Storage.set except [store.save]

const config = site.Config { base: "./" }

type Command = undo | redo | new_request

const commands = [
  shortcuts.Command { id: Command.undo, label: "Undo", keys: "mod+z" },
  shortcuts.Command { id: Command.redo, label: "Redo", keys: "mod+shift+z" },
  shortcuts.Command { id: Command.new_request, label: "New request", keys: "n" },
]

view Page() {
  var is_adding = false
  var listener = shortcuts.Listener()

  fn begin_request() {
    if store.current.budgets.is_empty() {
      screens.go_to(:budgets)
      toasts.show("Add a budget first, to charge requests to.")
    } else {
      @is_adding = true
    }
  }

  fn run(command: Command) {
    match command {
      :undo if rates_screen.has_unsaved_rates => rates_screen.discard()
      :undo => undoing.undo_change()
      :redo => undoing.redo_change()
      :new_request => begin_request()
    }
  }

  fn press(key: KeyEvent) {
    if @listener.press(key, commands) is some(command) { run(command) }
  }

  <div class="app" on.keydown={press(event)}>
    <Masthead on.new_request={begin_request()}/>
    <main>
      if store.is_unreadable {
        <p class="alert danger" role="alert">
          "The board that's saved in this browser can't be read, so this is the sample, and it can't be changed. "
          "Under Back up or start over, you can download the saved board as it is, restore a backup or start a new one."
        </p>
      }
      <tabs.Panel id="screens">
        match screens.showing {
          :board => <BoardScreen/>
          :freight => <FreightScreen/>
          :rates => <RatesScreen/>
          :budgets => <BudgetsScreen/>
          :policy => <PolicyScreen/>
        }
      </tabs.Panel>
    </main>
    if @is_adding { <NewRequestForm on.close={@is_adding = false}/> }
    // A key never leaves a dialog, so the sheet has to pass it on.
    <OpenRequest on.press={press(value)}/>
    <dialog.ConfirmDialog/>
    <toasts.ToastList/>
    <tooltips.Tooltips/>
  </div>
}
