// A ministry's purchasing board. The rules are in rules/, and the screens in views/.
import icons { Icon }
import site
import widgets/toasts
import ./store
import ./views/board_screen { BoardScreen }
import ./views/request_forms { NewRequestForm }
import ./views/request_sheet { OpenRequest }

const config = site.Config { base: "./" }

view Page() {
  var is_adding = false

  <div class="app">
    <header class="masthead">
      <div class="identity">
        <Icon name={icons.ship}/>
        <hgroup><h1>"Import Purchase Approvals"</h1><p>{store.current.ministry}</p></hgroup>
      </div>
      <div class="tools">
        <button class="accent" on.click={@is_adding = true}>
          <Icon name={icons.plus}/>"New request"
        </button>
      </div>
    </header>
    <main><BoardScreen/></main>
    if @is_adding { <NewRequestForm on.close={@is_adding = false}/> }
    <OpenRequest/>
    <toasts.ToastList/>
  </div>
}
