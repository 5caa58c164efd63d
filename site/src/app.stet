// A ministry's purchasing board. The rules are in rules/, and the screens in views/.
import site
import widgets/shortcuts
import widgets/tabs
import widgets/toasts
import widgets/tooltips
import ./screens
import ./store
import ./views/board_screen { BoardScreen }
import ./views/budgets_screen { BudgetsScreen }
import ./views/freight_screen { FreightScreen }
import ./views/masthead { Masthead }
import ./views/policy_screen { PolicyScreen }
import ./views/rates_screen { RatesScreen }
import ./views/request_forms { NewRequestForm }
import ./views/request_sheet { OpenRequest }

const config = site.Config { base: "./" }

type Command = undo | redo | new_request

const commands = [
  shortcuts.Command { id: Command.undo, label: "Undo", keys: "mod+z" },
  shortcuts.Command { id: Command.redo, label: "Redo", keys: "mod+shift+z" },
  shortcuts.Command { id: Command.new_request, label: "New request", keys: "n" },
]

view Page() {
  var is_adding = false
  var listener = shortcuts.Listener()

  fn run(command: Command) {
    match command {
      :undo => store.undo_change()
      :redo => store.redo_change()
      :new_request => @is_adding = true
    }
  }

  <div class="app" on.keydown={if @listener.press(event, commands) is some(command) { run(command) }}>
    <Masthead on.new_request={@is_adding = true}/>
    <main>
      <tabs.Panel id="screens">
        match screens.showing {
          :board => <BoardScreen/>
          :freight => <FreightScreen/>
          :rates => <RatesScreen/>
          :budgets => <BudgetsScreen/>
          :policy => <PolicyScreen/>
        }
      </tabs.Panel>
    </main>
    if @is_adding { <NewRequestForm on.close={@is_adding = false}/> }
    <OpenRequest/>
    <toasts.ToastList/>
    <tooltips.Tooltips/>
  </div>
}
