// The parts that every form shares.
import editing { Draft }
import locale
import text_search
import widgets/combobox
import widgets/dialog
import ../rules/money { Currency }
import ../rules/names { Name }
import ../store

// A click outside does nothing, so that a slip of the mouse can't lose a half-filled form.
pub view FormDialog(title: Str, is_wide: Bool = false, on.close, children: view()) {
  <dialog.AlertDialog
    class="form-dialog"
    class.wide={is_wide}
    aria-label={title}
    on.close={on.close()}
  >
    <h2>{title}</h2>
    children()
  </dialog.AlertDialog>
}

pub view FormButtons(submit: Str, on.cancel) {
  <footer>
    <button type="button" on.click={on.cancel()}>"Cancel"</button>
    <button class="primary">{submit}</button>
  </footer>
}

// A field's message is put after its label, so the box keeps the two together in a row of fields.
pub view Field(label: Str, children: view()) {
  <div class="field"><label>{label} children()</label></div>
}

pub view CurrencyField(edit currency: Draft<Currency>) {
  <Field label="Currency">
    <select value={edit @currency}>
      for code in store.current.rates.currencies() { <option value={code}>{code}</option> }
    </select>
  </Field>
}

// Offering the names that are already in use keeps their spelling the same, which finding split
// orders relies on.
pub view NameField(label: Str, edit name: Draft<Name>, known: List<Text>) {
  live matches = suggestions(known, @name.text())

  <Field label={label}>
    <combobox.Combobox
      text={@name.text()}
      options={@matches}
      form-part={edit @name}
      on.input={editing.enter(edit @name, value)}
      on.pick={editing.enter(edit @name, value)}
    >
      view row(option) { {option} }
    </combobox.Combobox>
  </Field>
}

fn suggestions(known: [Text], typed: Str) -> List<Text> {
  var found = List<Text>()
  for name in known {
    if name != typed and text_search.contains(name, typed) and not found.has(name) {
      found.push(name)
    }
  }

  locale.sort_by(edit found, name => name)
  found
}
