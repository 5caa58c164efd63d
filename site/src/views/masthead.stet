// The bar at the top: the screens, and the commands that work on any of them.
import icons { Icon }
import widgets/tabs
import ../screens { Screen }
import ../store
import ../undo_history
import ../undoing
import ./board_file { BoardFile }

pub view Masthead(on.new_request) {
  var shows_file = false

  <header class="masthead">
    <div class="identity">
      <Icon name={icons.ship}/>
      <hgroup>
        <h1>"Import Purchase Approvals"</h1>
        <p>
          {store.current.ministry}
          if store.is_untouched {
            " · " <button class="link" on.click={@shows_file = true}>"Start your own"</button>
          }
        </p>
      </hgroup>
    </div>
    <tabs.Tabs
      id="screens"
      aria-label="Screens"
      items={Screen.all}
      selected={screens.showing}
      on.select={screens.go_to(value)}
    >
      view label(screen) { {screen.label} }
    </tabs.Tabs>
    <div class="tools">
      <button
        class="ghost icon"
        aria-label="Undo"
        data-tip="Undo"
        disabled={not undo_history.can_undo}
        on.click={undoing.undo_change()}
      >
        <Icon name={icons.undo_2}/>
      </button>
      <button
        class="ghost icon"
        aria-label="Redo"
        data-tip="Redo"
        disabled={not undo_history.can_redo}
        on.click={undoing.redo_change()}
      >
        <Icon name={icons.redo_2}/>
      </button>
      <button
        class="ghost icon"
        aria-label="Back up or start over"
        data-tip="Back up or start over"
        on.click={@shows_file = true}
      >
        <Icon name={icons.archive}/>
      </button>
      <button class="accent" on.click={on.new_request()}>
        <Icon name={icons.plus}/>"New request"
      </button>
    </div>
  </header>
  if @shows_file { <BoardFile on.close={@shows_file = false}/> }
}
