// A request's quotes, compared by what each would cost delivered.
import icons { Icon }
import locale
import ../rules/cards { Card }
import ../rules/offers { Offer, ranking }
import ../rules/requests { Request }
import ../store
import ./request_forms { NewQuoteForm, QuoteForm }
import ./show

type Editing = nothing | new_quote | quote(supplier: Text)

pub view QuotesSection(card: Card) {
  var editing = Editing.nothing
  live ranked = ranking(card.request, store.current.rates)

  <section class="quotes">
    <header>
      <h3>
        "Quotes "
        if card.request.stage is :quoted | :approved {
          <small>"{card.request.quote_count()} in hand, {card.route.quotes} needed"</small>
        }
      </h3>
      if card.request.stage == :quoted {
        <button class="small" on.click={@editing = :new_quote}>
          <Icon name={icons.plus}/>"Add a quote"
        </button>
      }
    </header>
    <ul class="lines">
      for rank, offer in @ranked.offers key offer.quote.supplier {
        <QuoteLine
          card={card}
          offer={offer}
          is_lowest={rank == 0 and @ranked.has_lowest}
          on.revise={@editing = :quote(offer.quote.supplier)}
        />
      }
    </ul>
    if card.request.stage.is_decided() { <p class="hint">{rates_note(card.request)}</p> }
    match @editing {
      :nothing => {}
      :new_quote => <NewQuoteForm request={card.request} on.close={@editing = :nothing}/>
      :quote(supplier) => if card.request.quotes().first_where(quote => quote.supplier == supplier)
          is some(quote) {
        <QuoteForm request={card.request} saved={quote} on.close={@editing = :nothing}/>
      }
    }
  </section>
}

fn rates_note(request: Request) -> Text {
  last_stage = request.withdrawal()?.stage else request.stage
  decided = if last_stage.is_placed { "ordered" } else { "withdrawn" }
  if request.comparison is some(kept) {
    "These amounts are at the rates of {locale.date(kept.day)}, when it was {decided}."
  } else {
    "These amounts are at today's rates. They weren't recorded when it was {decided}."
  }
}

view QuoteLine(card: Card, offer: Offer, is_lowest: Bool, on.revise) {
  quote = offer.quote
  is_chosen = quote == card.request.chosen

  <li>
    <div>
      <span class="supplier">{quote.supplier}</span>
      if is_chosen { " " <span class="badge primary">"Chosen"</span> }
      if is_lowest { " " <span class="badge success">"Lowest delivered"</span> }
      <small>
        "{show.foreign(quote.price, quote.currency)} + {show.foreign(quote.freight, quote.currency)} freight"
      </small>
    </div>
    if card.request.stage == :quoted {
      <span class="line-buttons">
        if not is_chosen {
          <button
            class="small"
            aria-label="Choose {quote.supplier}"
            on.click={store.take_step(card.id, :choose_quote(quote.supplier))}
          >
            "Choose"
          </button>
          <button
            class="small ghost icon"
            aria-label="Remove quote from {quote.supplier}"
            on.click={store.take_step(card.id, :remove_quote(quote.supplier))}
          >
            <Icon name={icons.trash_2}/>
          </button>
        }
        <button
          class="small ghost icon"
          aria-label="Edit quote from {quote.supplier}"
          on.click={on.revise()}
        >
          <Icon name={icons.pencil}/>
        </button>
      </span>
    }
    <span class="amount">{show.home(offer.cost)}</span>
  </li>
}
