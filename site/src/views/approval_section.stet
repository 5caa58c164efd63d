// The route that a request's cost calls for, and who has signed.
import editing { Draft }
import icons { Icon }
import locale
import ../rules/approval
import ../rules/cards { Card }
import ../rules/names { Name }
import ../store
import ./forms { Field, FormButtons, FormDialog }
import ./show

pub view ApprovalSection(card: Card) {
  policy = store.current.policy
  is_open = card.request.stage == :quoted or card.is_overrun()

  <section class="approval">
    <header>
      <h3>"Signatures"</h3>
      // The route for a cost of 0 isn't the one that a withdrawn request took.
      if card.request.stage != :withdrawn { <span class="badge">"{card.route.name} route"</span> }
    </header>
    if is_open {
      <p class="hint">
        if policy.route(card.goods).level < card.route.level {
          "The goods alone would take the {policy.route(card.goods).name} route, but freight lifts it to {card.route.name}. "
        }
        if card.route.signers.is_empty() {
          "This route needs no signatures."
        } else {
          "A signature given now is good for up to {show.home(policy.ceiling(card.cost))}."
        }
      </p>
    }
    <ul class="lines">
      for signer in signers_to_show(card, is_open) {
        <Signer card={card} signer={signer} is_open={is_open}/>
      }
    </ul>
    if card.is_overrun() { <OverrunButton card={card}/> }
  </section>
}

// The form goes with this view once the cost is approved, and stays open if that's refused.
view OverrunButton(card: Card) {
  var is_waiving = false

  fn approve() {
    if card.missing_quotes() > 0 {
      @is_waiving = true
    } else {
      store.take_step(card.id, :approve_overrun(""))
    }
  }

  if card.missing_quotes() > 0 { <p class="hint">{shortfall(card)}</p> }
  <button class="primary" disabled={not card.is_ready_to_approve()} on.click={approve()}>
    "Approve the new cost"
  </button>
  if @is_waiving { <WaiverForm card={card} on.close={@is_waiving = false}/> }
}

fn shortfall(card: Card) -> Text {
  "It has {card.request.quote_count()} of the {card.route.name} route's {card.route.quotes} quotes, so approving the new cost takes a written reason."
}

data Entered { reason: Name }

view WaiverForm(card: Card, on.close) {
  var draft = Draft<Entered>.blank()

  fn save(entered: Entered) { store.take_step(card.id, :approve_overrun(entered.reason)) }

  <FormDialog title="Waive the missing quotes" on.close={on.close()}>
    <form edits={edit @draft} key={card.id} on.submit={save(form)}>
      <Field label="Reason for approving without them">
        <textarea autofocus value={edit @draft.reason}></textarea>
      </Field>
      <p class="hint">"{shortfall(card)} It goes in the request's history."</p>
      <FormButtons submit="Approve with this reason" on.cancel={on.close()}/>
    </form>
  </FormDialog>
}

// Once it's approved, what matters is who did sign, whatever the table has asked for since.
fn signers_to_show(card: Card, is_open: Bool) -> List<Text> {
  if is_open {
    card.route.signers
  } else {
    card.request.signatures.map(signature => signature.signer)
  }
}

view Signer(card: Card, signer: Str, is_open: Bool) {
  // Withdrawing a request doesn't revive a signature that had lapsed.
  cost = card.request.withdrawal()?.cost else card.cost
  is_signed = approval.is_signed(card.request, signer, cost)

  <li>
    <span class="seal" class.signed={is_signed}>
      <Icon name={if is_signed { icons.check } else { icons.signature }}/>
    </span>
    <div>
      {signer}
      <small>
        match card.request.signatures.first_where(signature => signature.signer == signer) {
          some(given)
            if is_signed => "Signed {locale.date(given.day)}, for up to {show.home(given.up_to)}"
          some(given) => "Lapsed: signed for only {show.home(given.up_to)}"
          none => "Not signed yet"
        }
      </small>
    </div>
    if is_open and not is_signed {
      <button
        class="small"
        aria-label="Record signature of {signer}"
        on.click={store.take_step(card.id, :sign(signer))}
      >
        "Record signature"
      </button>
    } else if card.request.stage == :quoted {
      <button
        class="small ghost"
        aria-label="Remove signature of {signer}"
        on.click={store.take_step(card.id, :unsign(signer))}
      >
        "Remove"
      </button>
    }
  </li>
}
