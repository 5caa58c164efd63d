// The flag on requests that look like one purchase cut into pieces.
import editing { Draft }
import icons { Icon }
import ../rules/board { Change }
import ../rules/names { Name }
import ../rules/requests { Explanation }
import ../rules/splits { Split }
import ../store
import ./forms { Field, FormButtons, FormDialog }
import ./request_link { RequestLink }
import ./show

const flags_shown = 3

pub view NewestFlags() {
  var shows_all = false

  count = store.flagged.size

  <p class="flag-count">
    <span>{count.with_noun("possible split order", "possible split orders")}</span>
    if count > flags_shown {
      <button class="link" aria-expanded={@shows_all} on.click={@shows_all = not @shows_all}>
        if @shows_all { "Show only the newest" } else { "Show all" }
      </button>
    }
  </p>
  <div class="flags" class.all={@shows_all and count > flags_shown}>
    for rank, split in store.flagged key split.ids {
      <SplitFlag split={split} is_in_sight={@shows_all or rank < flags_shown}/>
    }
  </div>
}

// Its form stays open even if another tab's newer flag pushes this one out of sight.
pub view SplitFlag(split: Split, is_in_sight: Bool = true) {
  var is_explaining = false

  if is_in_sight { <Flag split={split} on.explain={@is_explaining = true}/> }
  if @is_explaining {
    <ExplanationForm split={split} on.close={@is_explaining = false}/>
  }
}

view Flag(split: Split, on.explain) {
  route = store.current.policy.route(split.total)

  <aside class="split-flag">
    <Icon name={icons.flag}/>
    <div>
      <p>
        <strong>"Possible split order: "</strong>
        for i, id in split.ids key id {
          if i > 0 { " + " }
          <RequestLink id={id}/>
        }
      </p>
      <p class="reason">
        match split.likeness {
          :category => "Each is for {split.name}. "
          :supplier => "Each is from {split.name}. "
        }
        "Together they cost {show.home(split.total)}, which reaches the {show.home(split.threshold)} threshold of the {route.name} route."
      </p>
    </div>
    <button class="small" on.click={on.explain()}>"Explain"</button>
  </aside>
}

data Entered { reason: Name }

view ExplanationForm(split: Split, on.close) {
  var draft = Draft<Entered>.blank()

  fn save(entered: Entered) {
    explanation = Explanation { ids: split.ids, threshold: split.threshold, reason: entered.reason }
    changes = split.ids.map(id => Change.take_step(id, :explain_split(copy explanation)))
    if store.change_together(changes) { on.close() }
  }

  <FormDialog title="Explain these requests" on.close={on.close()}>
    <form edits={edit @draft} key="explanation" on.submit={save(form)}>
      <Field label="Why they're separate purchases">
        <textarea autofocus value={edit @draft.reason}></textarea>
      </Field>
      <p class="hint">
        "This goes in each request's history and clears the flag, until another request joins them or they reach a higher threshold. "
        "If they're really one purchase, raise them as one request instead."
      </p>
      <FormButtons submit="Clear the flag" on.cancel={on.close()}/>
    </form>
  </FormDialog>
}
