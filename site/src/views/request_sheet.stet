// Everything about one request, in a sheet beside the board.
import icons { Icon }
import locale
import widgets/dialog
import widgets/menus
import ../rules/cards { Card }
import ../rules/requests { Stage, board_stages }
import ../screens
import ../store
import ./approval_section { ApprovalSection }
import ./cost_section { CostSection }
import ./history_section { HistorySection }
import ./quotes_section { QuotesSection }
import ./request_forms { DetailsForm }
import ./show
import ./split_flag { SplitFlag }
import ./stage_icon { StageIcon }
import ./withdrawal { WithdrawalForm, WithdrawalNotice }

pub view OpenRequest(on.press: KeyEvent) {
  card = store.all_cards.first_where(card => card.id == screens.sheet_id) else return

  <dialog.Sheet
    side={:right}
    class="request-sheet"
    key={card.id}
    aria-label={card.request.details.title}
    on.close={screens.close_sheet()}
    on.keydown={on.press(event)}
  >
    <SheetHeading card={card}/>
    if card.request.withdrawal() is some(given) {
      <WithdrawalNotice card={card} withdrawal={given}/>
    } else {
      <Stages current={card.request.stage}/>
      <NextStep card={card}/>
      for split in store.flagged if split.ids.has(card.id) key split.ids {
        <SplitFlag split={split}/>
      }
      <CostSection card={card}/>
    }
    <QuotesSection card={card}/>
    <ApprovalSection card={card}/>
    <HistorySection request={card.request}/>
  </dialog.Sheet>
}

fn delete(id: Int) {
  if store.change(:remove_request(id)) { screens.close_sheet() }
}

view SheetHeading(card: Card) {
  var is_editing = false
  var is_withdrawing = false

  (details, stage) = (card.request.details, card.request.stage)

  <header>
    <hgroup>
      <h2>{details.title}</h2>
      <p>
        "{card.request.number()} · {details.category} · "
        "{store.current.budgets[details.budget].name} · raised {locale.date(details.raised)}"
      </p>
    </hgroup>
    <menus.Menu class="ghost icon" aria-label="More for this request">
      view label() { <Icon name={icons.ellipsis}/> }
      if stage != :withdrawn {
        <menus.MenuItem on.click={@is_editing = true}>"Edit details"</menus.MenuItem>
        for earlier in board_stages if Int(earlier) < Int(stage) {
          <menus.MenuItem on.click={store.take_step(card.id, :move(earlier))}>
            "Send back to {earlier.label}"
          </menus.MenuItem>
        }
      }
      <menus.MenuItem on.click={Window.print()}>"Print"</menus.MenuItem>
      if stage is not :received | :withdrawn {
        <menus.MenuItem on.click={@is_withdrawing = true}>"Withdraw"</menus.MenuItem>
      }
      if stage is :quoted | :approved {
        <menus.MenuItem class="danger" on.click={delete(card.id)}>"Delete request"</menus.MenuItem>
      }
    </menus.Menu>
    <button class="ghost icon" aria-label="Close" autofocus on.click={screens.close_sheet()}>
      <Icon name={icons.x}/>
    </button>
  </header>
  if @is_editing {
    <DetailsForm request={card.request} on.close={@is_editing = false}/>
  }
  if @is_withdrawing {
    <WithdrawalForm card={card} on.close={@is_withdrawing = false}/>
  }
}

view Stages(current: Stage) {
  <ol class="stages">
    for stage in board_stages {
      <li class.passed={Int(stage) < Int(current)} aria-current={if stage == current { "step" }}>
        <StageIcon stage={stage}/>
        {stage.label}
      </li>
    }
  </ol>
}

table next_move(stage: Stage) -> (Stage, Str)? {
  :quoted                 => (:approved, "Approve")
  :approved               => (:ordered, "Place the order")
  :ordered                => (:shipped, "Mark as shipped")
  :shipped                => (:received, "Mark as received")
  :received or :withdrawn => none
}

view NextStep(card: Card) {
  stage = card.request.stage

  <div class="next-step" class.troubled={card.is_overrun() or card.was_returned()}>
    <p role="status">{situation(card)}</p>
    if next_move(stage) is some((next, label)) {
      // With the key, a double click can't press the next stage's button too.
      <button
        class="primary"
        key={stage}
        disabled={stage == :quoted and not card.is_ready_to_approve()}
        on.click={store.take_step(card.id, :move(next))}
      >
        {label}
      </button>
    }
  </div>
}

fn situation(card: Card) -> Text {
  approved_cost = card.request.approved_cost
  if card.is_overrun() {
    return "It's {show.home(card.cost - approved_cost)} over the {show.home(approved_cost)} that was approved, so the new cost has to be signed for."
  }

  match card.request.stage {
    :quoted => {
      returned = if card.was_returned() {
        "Returned, because its approval no longer covered it. "
      } else {
        ""
      }

      if card.is_ready_to_approve() {
        "{returned}It has the quotes and signatures that it needs."
      } else {
        "{returned}It still needs {show.still_needed(card)}."
      }
    }
    :approved => "Approved up to {show.home(approved_cost)}. It will be returned if the cost rises by more than {show.home(approved_cost - card.cost)}."
    _ if card.standing == :spent => "Received and paid in full. No exchange rate can change it now."
    else =>
      "{show.home(card.paid)} is paid, and {show.home(card.cost - card.paid)} is still to pay."
  }
}
