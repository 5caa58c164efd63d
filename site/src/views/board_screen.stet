// The board: what each budget has left, and a column of cards for each stage.
import icons { Icon }
import ../rules/cards { Card }
import ../rules/requests { Stage }
import ../store
import ./budget_bar { BudgetTile }
import ./request_card { RequestCard }
import ./show

pub view BoardScreen() {
  live columns = Stage.all.map(stage => store.all_cards.filter(card => card.request.stage == stage))

  <section class="budget-strip" aria-label="What each budget has left">
    for line in store.budget_lines { <BudgetTile name={line.name} balance={line.balance}/> }
  </section>
  <div class="board">
    for index, stage in Stage.all key stage {
      <section class="stage stage-{stage.name}">
        <StageHeading stage={stage} cards={@columns[index]}/>
        <ul>
          for card in @columns[index] { <li><RequestCard card={card}/></li> }
        </ul>
      </section>
    }
  </div>
}

view StageHeading(stage: Stage, cards: List<Card>) {
  <header>
    <h2><StageIcon stage={stage}/>"{stage.label} " <small>"{cards.size}"</small></h2>
    <p>{show.home(cards.sum(card => card.cost))}</p>
  </header>
}

pub view StageIcon(stage: Stage) {
  match stage {
    :quoted => <Icon name={icons.file_text}/>
    :approved => <Icon name={icons.stamp}/>
    :ordered => <Icon name={icons.send}/>
    :shipped => <Icon name={icons.ship}/>
    :received => <Icon name={icons.tree_palm}/>
  }
}
