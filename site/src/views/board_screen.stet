// The board: what each budget has left, and a column of cards for each stage.
import extra/sortable
import ../rules/cards { Card }
import ../rules/requests { Stage, board_stages }
import ../screens
import ../store
import ./budget_bar { BudgetTile }
import ./first_steps { FirstSteps }
import ./request_card { RequestCard }
import ./show
import ./split_flag { NewestFlags }
import ./stage_icon { StageIcon }

live arranged = store.all_cards.sorted_by(card => store.current.place_of(card.id))

// Finished requests pile up over a year, so the board keeps only the newest of them in sight.
const finished_shown = 6

live finished = store.all_cards.filter(card => card.standing == :spent and not card.is_overrun())
live put_away = Set.of(@finished[..max(@finished.size - finished_shown, 0)].map(card => card.id))

fn drop_card(move: sortable.Move<Int>) {
  stage = board_stages[move.to.list]
  var ids = @arranged.map(card => card.id)
  move.apply(edit ids, id => id)
  was_moved = store.change_together([:take_step(move.id, :move(stage)), :arrange(ids)])

  // The sheet shows what's missing.
  if not was_moved { screens.open_sheet(move.id) }
}

pub view BoardScreen() {
  live columns = board_stages.map(stage => @arranged.filter(card => card.request.stage == stage))
  live in_sight = @columns.map(cards => cards.filter(card => not @put_away.has(card.id)))
  live dragging = sortable.board(
    @in_sight,
    card => card.id,
    card => card.request.details.title,
    on.move: drop_card(value),
  )

  <section class="budget-strip" aria-label="What each budget has left">
    for line in store.budget_lines { <BudgetTile name={line.name} balance={line.balance}/> }
  </section>
  if not store.flagged.is_empty() { <NewestFlags/> }
  if store.all_cards.is_empty() { <FirstSteps/> }
  <div class="board">
    for index, stage in board_stages key stage {
      <section class="stage stage-{stage.name}">
        <StageHeading stage={stage} cards={@columns[index]}/>
        <sortable.Column board={@dragging} index={index} label={stage.label}>
          view row(card) { <RequestCard card={card}/> }
        </sortable.Column>
        if stage == :received and @put_away.size > 0 {
          <button class="link" on.click={screens.go_to(:budgets)}>
            "{@put_away.size} more, paid in full, in the register"
          </button>
        }
      </section>
    }
  </div>
  <Legend/>
}

view Legend() {
  <p class="legend">
    <span>"Cards:"</span>
    <span><span class="swatch goods"></span>"goods"</span>
    <span><span class="swatch freight"></span>"billed freight and charges"</span>
    <span><span class="swatch freight estimated"></span>"estimated freight"</span>
    <span><span class="swatch limit"></span>"approved cost"</span>
    <span class="end">"Budgets:"</span>
    <span><span class="swatch spent"></span>"spent"</span>
    <span><span class="swatch committed"></span>"committed"</span>
    <span><span class="swatch reserved"></span>"reserved"</span>
  </p>
}

view StageHeading(stage: Stage, cards: List<Card>) {
  <header>
    <h2><StageIcon stage={stage}/>"{stage.label} " <small>"{cards.size}"</small></h2>
    <p>{show.home(cards.sum(card => card.cost))}</p>
  </header>
}
