// A ministry's purchasing board. The rules are in rules/, and the screens in views/.
import icons { Icon }
import site
import widgets/toasts
import ./store
import ./views/board_screen { BoardScreen }
import ./views/request_sheet { OpenRequest }

const config = site.Config { base: "./" }

view Page() {
  <div class="app">
    <header class="masthead">
      <div class="identity">
        <Icon name={icons.ship}/>
        <hgroup><h1>"Import Purchase Approvals"</h1><p>{store.current.ministry}</p></hgroup>
      </div>
    </header>
    <main><BoardScreen/></main>
    <OpenRequest/>
    <toasts.ToastList/>
  </div>
}
