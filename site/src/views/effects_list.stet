// What a change would do to the requests, shown before it's saved.
import ../rules/board { Board }
import ../rules/effects { Effect, effects_of }
import ../store
import ./show

pub view EffectsList(proposed: Board) {
  live found = effects_of(store.current, proposed)

  if @found.is_empty() {
    <p class="hint">"No request's cost or approval would change."</p>
  } else {
    <ul class="lines effects">
      for effect in @found { <EffectLine effect={effect}/> }
    </ul>
  }
}

view EffectLine(effect: Effect) {
  card = effect.card

  <li>
    <div>
      <span class="subject">{card.request.label()}</span>
      <small>
        if card.cost == effect.cost_before {
          {show.home(card.cost)}
        } else {
          "{show.home(effect.cost_before)} → {show.home(card.cost)}"
        }
      </small>
    </div>
    match effect.outcome {
      :returned => <span class="badge danger">"Would be returned"</span>
      :overran => <span class="badge danger">"Would be over approval"</span>
      :repriced => {}
    }
    if card.cost != effect.cost_before {
      <span class="amount">{show.change(card.cost - effect.cost_before)}</span>
    }
  </li>
}
