// A request's number and title, which open its sheet.
import ../screens
import ../store

pub view RequestLink(id: Int) {
  request = store.current.requests.get(id) else return

  <button class="link" on.click={screens.open_sheet(id)}>{request.label()}</button>
}
