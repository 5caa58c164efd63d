# Import Purchase Approvals

A purchasing board for a ministry on a Pacific island, where freight can double the price of an
order. It sets each request's approval route by its full delivered cost, and follows the money as
exchange rates and freight charges change. It runs in the browser, with no server.

It's written in Stet, whose pages are experimental. It has been tried only in Chromium.

    stet run --watch    # serves it at http://127.0.0.1:8080
    stet test           # runs the tests
    stet prove          # proves the claims
    stet release        # writes the site to site/dist

## Using it

The first visit shows an invented ministry. **Start your own** replaces it with an empty board.

- **Board.** Raise a request with its first quote, and open its card to add quotes, record
  signatures and payment, or print it. Move it through quoted, approved, ordered, shipped and
  received with the button there, or by dragging.
- **Shipping bills.** Share a bill by weight, volume or value, or equally. The form shows each
  share, and which requests it would return, before you save.
- **Exchange rates.** Type new rates, or move them all with the slider, and see the same preview.
- **Budgets.** See what each has left, above a register that you can search and download.
- **Approval table.** Set your thresholds, quotes and signers.

N raises a request, and Ctrl+Z or ⌘Z undoes a change. The board is kept in this browser alone, so
download a backup now and then.

## The rules that it keeps

These are **proved** for every input, in site/src/rules. The proofs cover calls that return, so they
don't rule out a panic.

- **A bill's shares add up to it exactly,** in home money. None is negative, and each is less than a
  cent from its exact proportion.
- **A request counts as reserved, committed or spent, and never as two.** A budget's three figures
  add up to the cost of its requests, and what's left is its allocation less that. Which of the
  three a request falls in is only tested.
- **New rates change only unpaid amounts.** They leave alone every payment, every share of a paid
  bill, and the whole cost of a spent request.
- **No change to the board places an order above its approved cost,** or without the quotes and
  signatures that the table asks for at that cost. Any approved request can be ordered.
- **A request stays approved only while its approval covers it,** whichever rate, bill or band
  changes. A saved board or a backup that breaks this rule is refused.
- **An approved cost goes up only when everyone on its route has signed for the new amount.**

These are **only tested:**

- That a delivered cost is made of the right parts. Random days of work are compared with a plain
  sum in cents.
- That `has_quotes` and `has_signatures`, which the claims share with the code, read the table right.
- That a request with its quotes and signatures is let through to approved, that a new rate, bill or
  band returns only those that it should, and that quotes come from different suppliers.
- Finding split orders, which is compared with trying every group of six random requests.
- Saving, Undo, and all that the page shows and does. Undo and restoring a backup replace the whole
  board, so the orders in it aren't checked again.

## What was decided, where the brief is silent

- **Delivered cost** is the goods and the shares of any bills. The supplier's estimate of the
  freight stands in until a freight bill covers the request. Duty and port charges come on top.
- **Reserved** runs from the first quote until the order. A request is then **committed**, all of
  it, until it's received and its goods and bills are all paid. Then it's **spent**. An overdrawn
  budget is shown in red, and blocks nothing.
- **The table is cumulative:** a band adds its signers to those of the cheaper ones. A cost that's
  exactly on a threshold takes the higher route.
- **People sign for an amount:** the cost plus a margin, which starts at 5% and never reaches into
  the next band. A signature lapses while the cost is above it. Another supplier or budget clears it.
- **An approved request that outgrows its approval goes back to Quoted.** One that's already ordered
  can't, so it stays where it is, marked, until the new cost is signed for. It can still be received
  and paid meanwhile.
- **A payment is what really left the bank,** in home money. Goods and bills are each paid whole.
- **A split order** is two or more requests for one kind of goods, or from one supplier, that are
  raised within 30 days and together reach a threshold that none reaches alone. The period can be
  changed. The flag blocks nothing, and an explanation clears it and goes in the history.
- Every currency has two decimal places. The page records signatures, and doesn't verify them.

## The code

site/src/rules has the rules, with no page in them, and board.stet is the place to start.
site/src/store.stet saves the board, and site/src/views draws it. Tests are beside what they test.

The page uses Stet's look, sortable board, data tables, undo, dialogs, toasts, tabs, menus,
tooltips, shortcuts, comboboxes, file button and icons. It leaves out extra/panes, since a request
opens in a sheet over the board and there's nothing to resize. The lines in that sheet and in the
previews are short lists with no columns to sort, so they aren't data tables.
