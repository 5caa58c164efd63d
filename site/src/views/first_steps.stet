// What an empty board shows in place of its cards.
import icons { Icon }
import ../rules/policy
import ../screens { Screen }
import ../store

pub view FirstSteps() {
  <section class="panel first-steps">
    <h3>"Set up the board, and then raise a request"</h3>
    <ol class="lines">
      <FirstStep screen={:budgets} is_done={not store.current.budgets.is_empty()}>
        "Add the budgets that requests are charged to."
      </FirstStep>
      <FirstStep screen={:rates} is_done={not store.current.rates.foreign.is_empty()}>
        "Add the currencies that your suppliers quote in."
      </FirstStep>
      <FirstStep screen={:policy} is_done={store.current.policy != policy.starting_policy()}>
        "Put in your own thresholds and signers. The starting ones are invented."
      </FirstStep>
    </ol>
  </section>
}

view FirstStep(screen: Screen, is_done: Bool, children: view()) {
  <li>
    <span class="seal" class.signed={is_done}>
      if is_done { <Icon name={icons.check} aria-label="Done"/> }
    </span>
    <div>children()</div>
    <button class="small" on.click={screens.go_to(screen)}>"Go to {screen.label}"</button>
  </li>
}
