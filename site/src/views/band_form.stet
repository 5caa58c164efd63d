// Adding, changing or removing one band of the approval table.
import editing { Draft }
import ../rules/money { Amount }
import ../rules/names { Name }
import ../rules/policy { Band, QuoteCount }
import ../rules/trials { try_change }
import ../store
import ./effects_list { EffectsList }
import ./forms { Field, FormDialog }

data Entered { name: Name, from: Amount, quotes: QuoteCount, signers: Text }

fn entered_from(band: Band) -> Entered {
  Entered {
    name: band.name,
    from: band.from,
    quotes: band.quotes,
    signers: band.signers.join("\n"),
  }
}

fn Entered.band(self) -> Band {
  signers = @signers.lines().filter(line => not line.is_blank()).map(line => Text(line.trim()))
  Band { from: @from, name: @name.trim(), quotes: @quotes, signers }
}

// `revised` is none for a new band.
pub view BandForm(revised: Band?, on.close) {
  var today = store.today()

  // allow(unchecked-edit): The draft follows the saved band, so another tab's change shows here.
  var draft = Draft.of(revised.map(entered_from)).preset((edit new) => new.switch(true))

  fn put(band: Band?) {
    if store.change(:replace_band(revised, band)) { on.close() }
  }

  fn save(entered: Entered?) { put((entered else panic("the draft is switched on")).band()) }

  <FormDialog title={if revised is none { "New band" } else { "Edit band" }} on.close={on.close()}>
    <form edits={edit @draft} key="band" on.submit={save(form)}>
      <div class="fields">
        <Field label="Name of the route"><input autofocus value={edit @draft.name}/></Field>
        <Field label="From, in {store.current.rates.home}">
          <input inputmode="decimal" value={edit @draft.from}/>
        </Field>
        <Field label="Quotes needed"><input inputmode="numeric" value={edit @draft.quotes}/></Field>
      </div>
      <Field label="Signers that it adds, one on each line">
        <textarea value={edit @draft.signers}></textarea>
      </Field>
      if @draft.value() is some(entered)
          and try_change(store.current, :replace_band(copy revised, entered.band()), @today)
            is :accepted(proposed) {
        <div class="preview"><EffectsList proposed={proposed}/></div>
      }
      <footer>
        if revised is some(band) and band.from > 0 {
          <button type="button" class="ghost danger apart" on.click={put(none)}>
            "Remove band"
          </button>
        }
        <button type="button" on.click={on.close()}>"Cancel"</button>
        <button class="primary">"Save band"</button>
      </footer>
    </form>
  </FormDialog>
}
