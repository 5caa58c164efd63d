// A request as it's shown on the board.
import icons { Icon }
import ../rules/cards { Card }
import ../screens
import ../store
import ./cost_bar { CostBar }
import ./show

pub view RequestCard(card: Card) {
  <article class="request" class.troubled={card.is_overrun() or card.was_returned()}>
    <h3>
      <button class="plain" on.click={screens.open_sheet(card.id)}>
        {card.request.details.title}
      </button>
    </h3>
    <p class="origin">"{card.request.number()} · {card.request.chosen.supplier}"</p>
    <p class="cost">
      <strong>{show.home(card.cost)}</strong>
      " "
      <small>{card.standing.name}</small>
    </p>
    <CostBar card={card}/>
    <p class="freight-note">{freight_note(card)}</p>
    if 0 < card.estimate < card.shipping() {
      <p class="estimate-left">"{show.home(card.estimate)} of the estimate left"</p>
    }
    <Progress card={card}/>
  </article>
}

fn freight_note(card: Card) -> Text {
  if card.shipping() == 0 { return "No freight" }
  label = if card.estimate > 0 { "Est. freight" } else { "Freight" }
  if card.goods == 0 { return "{label} {show.home(card.shipping())}" }
  "{label} {show.home(card.shipping())} · +{show.percent_of(card.shipping(), card.goods).to_fixed(0)}%"
}

// The one thing that the purchaser most needs to know about where this request stands.
view Progress(card: Card) {
  request = card.request

  <p class="progress">
    if store.flagged.any(split => split.ids.has(card.id)) {
      <span class="warning"><Icon name={icons.flag}/>"Possible split order"</span>
    }
    if not request.stage.is_placed {
      <span class="route"><Icon name={icons.route}/>"{card.route.name} route"</span>
    }
    if card.is_overrun() {
      <span class="danger">
        <Icon name={icons.triangle_alert}/>
        "{show.home(card.cost - request.approved_cost)} over approval"
      </span>
    } else if request.stage == :quoted {
      if card.was_returned() {
        <span class="danger"><Icon name={icons.undo_2}/>"Returned"</span>
      }
      if card.is_ready_to_approve() {
        <span class="success"><Icon name={icons.check}/>"Ready to approve"</span>
      } else {
        <span><Icon name={icons.signature}/>"Needs {show.still_needed(card)}"</span>
      }
    } else if request.stage == :approved {
      <span><Icon name={icons.stamp}/>"Up to {show.home(request.approved_cost)}"</span>
    } else if card.standing == :spent {
      <span class="success"><Icon name={icons.check}/>"Paid in full"</span>
    } else {
      <span><Icon name={icons.banknote}/>"{show.home(card.cost - card.paid)} to pay"</span>
    }
  </p>
}
