// The board as a whole: backing it up, restoring it, and starting a new one.
import browser
import editing { Draft }
import icons { Icon }
import json
import uploads
import widgets/dialog
import widgets/toasts
import ../numbers { Restore }
import ../rules/board { Board }
import ../rules/money { Currency }
import ../rules/names { Name }
import ../screens
import ../store
import ./forms { Field, FormDialog }

fn download_backup() {
  Files.download(File([store.backup_text()], "purchase-approvals-{store.today()}.json"))
}

// The sample isn't worth a question, unless the purchaser has made it her own.
pub fn may_replace() -> Bool {
  if store.is_untouched { return true }
  (board, warning) = if store.is_unreadable {
    ("the board that can't be read", "Undo can't bring it back.")
  } else {
    (
      "the board of {store.current.ministry}",
      "Undo can bring it back only until this tab is closed or reloaded.",
    )
  }

  await dialog.confirm(
    "Replace {board}?",
    detail: "{warning} Download a backup first if you may need it.",
    accept: "Replace it",
    is_destructive: true,
  )
}

const unsound = "That file isn't a sound backup of a board, so nothing has changed."

fn read_backup(file: File) -> Board? { json.try_decode<Board>(try await Files.read_text(file)) }

data Entered { ministry: Name, home: Currency }

type Replacement = empty(Board) | backup(Board, Restore)

pub view BoardFile(on.close) {
  var draft = Draft<Entered>.blank()

  action replace_with(replacement: Replacement) {
    skip if running

    if not await may_replace() { return }
    board = match replacement {
      :empty(new) => new
      :backup(restored, begun) => numbers.renumbered(restored, begun, store.current)
    }

    if not store.replace_board(board) { return }
    screens.go_to(:board)
    await on.close()
  }

  action restore(file: File) {
    skip if running

    begun = numbers.begin_restore()
    board = await read_backup(file) else return toasts.show(unsound, kind: :error)
    if board.is_numbered_too_high() {
      return toasts.show("{unsound} Request numbers stop at 999,999,999.", kind: :error)
    }

    replace_with(:backup(board, begun))
  }

  fn start(entered: Entered) {
    replace_with(:empty(Board(entered.ministry.trim(), entered.home)))
  }

  <FormDialog title="Back up or start over" on.close={on.close()}>
    <p class="hint">
      "The board is kept in this browser and nowhere else, so download a backup now and then."
    </p>
    <div class="row">
      <button on.click={download_backup()}><Icon name={icons.download}/>"Download a backup"</button>
      <uploads.FileButton
        accept=".json,application/json"
        multiple={false}
        on.files={for file in value { restore(file) }}
      >
        <Icon name={icons.upload}/>"Restore a backup"
      </uploads.FileButton>
    </div>
    <form edits={edit @draft} key="new" on.submit={start(form)}>
      <h3>"Start an empty board"</h3>
      <div class="fields">
        <Field label="Ministry"><input value={edit @draft.ministry}/></Field>
        <Field label="Home currency">
          <input autocapitalize="characters" placeholder="TOP, WST, FJD…" value={edit @draft.home}/>
        </Field>
      </div>
      <footer>
        <button type="button" on.click={on.close()}>"Close"</button>
        <button class="primary">"Start the board"</button>
      </footer>
    </form>
  </FormDialog>
}
