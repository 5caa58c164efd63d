// Withdrawing a request, and what its sheet says of that afterward.
import editing { Draft }
import icons { Icon }
import ../rules/cards { Card }
import ../rules/names { Reason }
import ../rules/requests { Withdrawal }
import ../rules/trials { try_change }
import ../store
import ./forms { Field, FormButtons, FormDialog }
import ./show

data Entered { reason: Reason }

pub view WithdrawalForm(card: Card, on.close) {
  var today = store.today()
  var draft = Draft<Entered>.blank()

  // It's tried at once, so that she hears of a payment or a bill before she writes her reason.
  live trial = try_change(store.current, :take_step(card.id, :withdraw("Any reason")), @today)

  fn save(entered: Entered) {
    if store.take_step(card.id, :withdraw(entered.reason)) { on.close() }
  }

  <FormDialog title="Withdraw {card.request.number()}" on.close={on.close()}>
    <form edits={edit @draft} key={card.id} on.submit={save(form)}>
      <Field label="Reason for withdrawing it">
        <textarea autofocus value={edit @draft.reason}></textarea>
      </Field>
      if @trial is :refused(refusal) {
        <p class="alert danger">{refusal.message}</p>
      } else {
        <p class="hint">
          "Its budget gets {show.home(card.cost)} back. It stays in the register, with its quotes, signatures and history. "
          "It can't be changed afterward, and only Undo brings it back."
        </p>
      }
      <FormButtons submit="Withdraw the request" on.cancel={on.close()}/>
    </form>
  </FormDialog>
}

pub view WithdrawalNotice(card: Card, withdrawal: Withdrawal) {
  <div class="withdrawal" role="status">
    <Icon name={icons.ban}/>
    <div>
      <p><strong>"Withdrawn: "</strong>{withdrawal.reason}</p>
      <p class="hint">
        "It was {withdrawal.stage.label}, at {show.home(withdrawal.cost)}. It now costs {show.home(card.cost)}."
      </p>
    </div>
  </div>
}
