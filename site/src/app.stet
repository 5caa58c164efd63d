// A ministry's purchasing board. The rules are in rules/, and the screens in views/.
import icons { Icon }
import site
import widgets/tabs
import widgets/toasts
import ./screens { Screen }
import ./store
import ./views/board_screen { BoardScreen }
import ./views/budgets_screen { BudgetsScreen }
import ./views/freight_screen { FreightScreen }
import ./views/policy_screen { PolicyScreen }
import ./views/rates_screen { RatesScreen }
import ./views/request_forms { NewRequestForm }
import ./views/request_sheet { OpenRequest }

const config = site.Config { base: "./" }

view Page() {
  var is_adding = false

  <div class="app">
    <header class="masthead">
      <div class="identity">
        <Icon name={icons.ship}/>
        <hgroup><h1>"Import Purchase Approvals"</h1><p>{store.current.ministry}</p></hgroup>
      </div>
      <tabs.Tabs
        id="screens"
        aria-label="Screens"
        items={Screen.all}
        selected={screens.showing}
        on.select={screens.go_to(value)}
      >
        view label(screen) { {screen.label} }
      </tabs.Tabs>
      <div class="tools">
        <button class="accent" on.click={@is_adding = true}>
          <Icon name={icons.plus}/>"New request"
        </button>
      </div>
    </header>
    <main>
      <tabs.Panel id="screens">
        match screens.showing {
          :board => <BoardScreen/>
          :freight => <FreightScreen/>
          :rates => <RatesScreen/>
          :budgets => <BudgetsScreen/>
          :policy => <PolicyScreen/>
        }
      </tabs.Panel>
    </main>
    if @is_adding { <NewRequestForm on.close={@is_adding = false}/> }
    <OpenRequest/>
    <toasts.ToastList/>
  </div>
}
