# Import Purchase Approvals

A purchasing board for a ministry on a Pacific island, where freight can double the price of an
order. It sets each request's approval route by its full delivered cost, and follows the money as
exchange rates and freight charges change. It runs in the browser, with no server.

It's written in Stet, whose pages are experimental. It has been tried only in Chromium.

    stet run --watch    # serves it at http://127.0.0.1:8080
    stet test           # runs the tests
    stet prove          # proves the claims
    stet release        # writes the site to site/dist

## Using it

The first visit shows an invented ministry. **Start your own** replaces it with an empty board.

- **Board.** Raise a request with its first quote, and open its card to add quotes, record
  signatures and payments, or print it. Move it through quoted, approved, ordered, shipped and
  received with the button there, or by dragging. If a purchase falls through, withdraw it from the
  menu there, which frees its money and keeps its record in the register.
- **Shipping bills.** Share a bill by weight, volume or value, or equally. The form shows each
  share, and which requests it would return, before you save.
- **Payments.** Record one on an order's sheet or on a bill, for all that's owed, a part or a
  percentage. The form shows what would be left, and who would be returned or go over approval.
- **Exchange rates.** Type new rates, or move them all with the slider, and see the same preview.
- **Budgets.** See what each has left, above a register and a list of payments, both of which you
  can search and download.
- **Approval table.** Set your thresholds, quotes and signers.

N raises a request, and Ctrl+Z or ⌘Z undoes a change and says what that was. While Exchange rates
has unsaved rates, the key only discards those, unless it's pressed in a text box.

The board is kept in this browser alone, so download a backup now and then. If the saved board can't
be read, the page shows a sample that can't be changed, and a backup is then the saved text as it
is.

Several tabs can be open. A form takes in another tab's change beside what's being typed, and if
both change one field, the later save stands. A tab that's behind saves nothing, and says so.

**A limit:** a request can't be withdrawn while a payment to its supplier stands or a bill lists it,
since a cost of 0 would hide that money. So an order whose deposit is forfeited, or whose freight
was paid for goods that never came, stays committed.

## The rules that it keeps

The three lists below are **proved** for every input, in site/src/rules. The proofs are about the
board's figures and changes, and not about the screens or the saving. "Where the proofs stop" says
what they leave out.

An order is *marked* when "The supplier invoices the freight" is ticked on its sheet.

### The figures

- **A card's delivered cost** is its supplier's invoice, what's left of its freight estimate, and
  its share of each bill that lists it. An invoice or a bill counts at what left the bank, plus
  what's still owed at the board's rate, to the nearest cent.
- **A withdrawn request costs 0 instead,** with nothing paid or estimated, and is never returned or
  over approval.
- **An invoice's settled parts and what's still owed add up to it exactly,** and what's owed is
  never negative. That goes for bills too.
- **Before a request is received, no freight bill takes its cost below its invoice plus its
  estimate.**
- **A marked order has no estimate.** Its goods are their part of the invoice's cost, rounded half
  up.
- **The cards' shares of a bill add up to it exactly,** in home money, and so do their shares of
  each payment on it. None is negative. A share of a payment, or of what's owed, is less than a cent
  from that request's exact proportion.
- **The list of payments adds up to what the cards have paid,** and has the latest date first, and
  then the lowest request number.
- **A request counts as reserved, committed, spent or withdrawn, and never as two.** "What was
  decided" says which. A budget's three figures add up to the cost of its requests, and what's left
  is its allocation less that. All the budgets together count every request once.
- **New rates change only unpaid amounts.** They leave alone every payment, every share of one, and
  the whole cost of a spent request. Nor does a second payment on a bill move the first's shares.
- **"Lowest delivered" never goes to a dearer quote.** A request has that badge just when it has
  several quotes, and is quoted, approved, or has a record of how they compared.
- **Comparing two boards, as Undo and Redo do,** finds just the requests, bills and budgets that
  differ, and misses no payment that only one of them has. Each Undo and Redo gives a message.

### Changes to the board

**Undo, Redo, restoring a backup and starting over go around this list,** since they replace the
whole board. So they can remove a payment or an order, or bring back a withdrawn request.

- **No order is placed above its approved cost,** or without the quotes and signatures that the
  table asks for at that cost. Any approved request can be ordered, and any quoted one that has its
  quotes and signatures can be approved.
- **A request stays approved only while its approval covers it.** A new rate, bill or band returns
  just those that it no longer covers, and moves no other card to another stage.
- **An approved cost goes up only to an amount that everyone on its route had already signed for.**
- **Nobody signs or approves for more than the cost plus the margin,** as they stand at the time. No
  signature carries over to another title, supplier or budget.
- **No cost is approved with fewer quotes than its route asks for,** unless the same change records
  a reason that isn't blank, with the numbers of quotes held and required.
- **A payment is taken just when it fits:** it's for an order or a bill, it isn't dated after today,
  and its part is above 0 and no more than is owed. An invoice for 0 takes one.
- **A payment stays until it's taken back.** Making or taking back one leaves the others as they
  were. While any stands, a bill can't be edited or removed, and an order can't be canceled, marked
  or unmarked.
- **An order's mark** changes only when it's ticked or unticked, or the order is canceled.
- **An order can't be deleted without being canceled,** and a request's title, quotes and budget
  change only while it's quoted.
- **A request's history is only added to,** unless the request is deleted. It gets each change of
  the title, the kind of goods or the date.
- **A request's number isn't used again,** and no new one is above 999,999,999.
- **A request can be withdrawn just when** it's quoted, approved, ordered or shipped, has no payment
  to its supplier, and is on no bill. It keeps its number, details, quotes, signatures and history,
  which gains the reason, with the stage and the cost that it had.
- **Nothing changes or deletes a withdrawn request,** so it's never approved or ordered afterward.
- **Ordering or withdrawing a request keeps its quotes' amounts, ranking and badge** as they were
  just before, and no rate or other change moves those, or their date, until it's sent back. If an
  earlier version didn't record them, the amounts follow the rates, and no record is made up.
- **A bill keeps its requests' values** while it's shared by value among the same requests, unless
  it's that bill that's saved with "Use today's values".
- **Adding a currency doesn't move the rates' date,** unless there's none yet.
- **No request is deleted as a side effect,** and no bill, budget, rate or table is changed as one.

### Every board

These hold **even for a board that's saved or restored,** since it's refused otherwise.

- An approved request's approval covers it. If only an earlier version's way of costing kept it
  covered, the board opens, and the request is returned.
- No budget, request or rate that's named is missing.
- No two of a request's quotes spell their supplier alike, and nobody has two signatures on it.
- Only an order has a payment to its supplier, only one with quoted freight is marked, and only a
  received one has its freight estimate dropped.
- No invoice or bill has more settled than it asks for.
- A request's approved cost, its mark and its payments to its supplier agree with its history.
- A request is withdrawn just if its history has a withdrawal, whose reason isn't blank. It then has
  no approved cost, no payment and no share of a bill.
- Only an order or a withdrawn request has a record of how its quotes compared, with one amount for
  each, and none negative.
- A bill lists each request once, and one that's shared equally gives each the same weight.
- The ministry, each bill, and each band and its signers have names, and the home currency has no
  rate of its own.
- These checks pass every board that the page can make.

### Where the proofs stop

- They don't rule out a panic, which stops a change or a calculation with an error.
- What a change must never do is proved for each method that edits a `Board`, even one that's added
  later. That a change does what was asked is proved only for its own method. The page reaches that
  through `Board.apply`, and it's only tested that this passes the change on unaltered. That affects
  each "can be" and "just when" above, the date of a bill's payment, the rates' date, and the day
  that an order's quotes are given.
- The page can save only by way of `Board.apply`, or by replacing the whole board. The few lines of
  store.stet that do so are trusted. An edit there could put back an earlier board, or the sample.
- Most of the checks under "Every board" are their own definition, so it's proved that a board
  passes them, and only tested that they're written correctly.
- Nothing proves that a signature, or a quoted request's quote, is never lost to some other change.
- The rules on waivers and titles say nothing of what an earlier version approved or renamed.
- **An edited backup can be accepted.** Only its approved costs, marks, withdrawals and payments to
  suppliers are compared with its histories. So an added signature, an altered price or an altered
  payment on a bill gets through, as does a withdrawal that's struck from both stage and history.
  Its orders aren't checked against the table, which may have changed since they were placed, nor
  its payments' dates against today's, nor its quotes' recorded amounts against their prices.

These are **only tested:**

- When two names are one supplier, kind of goods or title. The rules on counting quotes and on
  carrying signatures over rely on that. Many ways to type a name are tried.
- That restoring and starting over ask first, and that numbers aren't used again after Undo or a
  restore, whatever another tab does meanwhile.
- What the message of an Undo or a Redo says, and that Ctrl+Z discards unsaved rates.
- That each quote is shown beside its own amount, and the order of two that cost the same.
- Which request gets a bill's odd cent, showing that an order is over approval, who may sign, and
  the previews. Random days of work compare every card and budget with a plain ledger.
- Finding split orders, which is compared with trying every group of six random requests, and the
  order of their flags.
- That a board from an earlier version opens with its figures unchanged, and that a backup numbered
  too high is refused.
- "Still unpaid" on the rates screen, which rows the list of payments has, and a search's total.
- That an order with quoted freight and no payment can be marked, and that one which is over
  approval can be approved again once it has its signatures and any reason.
- The values that a bill takes when it's first shared by value or given today's, and the warning
  when a price changes under it.
- That a withdrawn request leaves the columns, the split flags and "Still unpaid", and that a reason
  of only invisible characters counts as blank.
- When the payment form shows its warning. Only its test for "more than 10% below" is proved.
- Saving and reading the board, Undo, working in two tabs, and all that the page shows and does.

The limits on what's entered, and that a new table has no blank names, are **checked as it runs.**

## What was decided, where the brief is silent

- **Delivered cost** is the goods, the freight, and any duty and port charges on top. Until a
  request is received, its freight is the larger of the supplier's estimate and its shares of
  freight bills, and its card and sheet show what's left of the estimate. Once it's received, any
  freight bill replaces the whole estimate.
- **A board from before freight bills used up the estimate** still opens. An approved request that
  now costs too much is returned, under the date of the last entry in its history, and such an order
  is marked as over approval.
- **Reserved** runs from the first quote until the order. A request is then **committed**, all of
  it, until it's received, its goods and bills are all paid, and no estimate still stands. Then it's
  **spent**. An overdrawn budget is shown in red, and blocks nothing.
- **The table is cumulative:** a band adds its signers to those of the cheaper ones. A cost that's
  exactly on a threshold takes the higher route.
- **People sign for an amount:** the cost plus a margin, which starts at 5% and never reaches into
  the next band. A signature lapses while the cost is above it. Another supplier or budget clears it.
- **People sign for what is being bought.** From approval on, the title can't change. Before that, a
  new title clears the signatures, unless the two are one name. The kind of goods and the date
  raised can always be edited. Each change to these three goes in the history, with both values.
- **An approved request that outgrows its approval goes back to Quoted.** One that's already ordered
  can't, so it stays where it is, marked, until the new cost is signed for. It can still be received
  and paid meanwhile.
- **An overrun that's short of quotes needs a waiver:** a written reason as well as the signatures,
  each time that a new cost is approved. The history keeps it, with the quotes held and required.
- **A supplier's invoice, or a bill, takes any number of payments.** Each has the part that it
  settles, what really left the bank in home money, a date that's today or earlier, and perhaps a
  reference. A part is above 0 and no more than is owed, but an invoice for 0 takes one payment. A
  percentage is of the whole invoice, and is rounded half up to the cent.
- **An invoice counts at what left the bank, plus what's still owed at the board's rate.** It's paid
  only when nothing is owed. Each payment on a bill is shared out on its own, as is what's owed.
- **Any one payment can be taken back.** While any stands, a bill can't be edited or deleted, and an
  order can't be canceled. The history dates a payment by when it was recorded, and gives the day
  that it was paid too.
- **"The supplier invoices the freight"** can be marked or unmarked on an order that has quoted
  freight and no payment to its supplier. The invoice is then the price and that freight, no
  estimate stands, and freight bills come on top. The goods are their part of the invoice's cost, as
  price to freight, rounded half up. Canceling the order clears the mark, and the history says so.
- **The list of payments** has the latest date first, and then the lowest request number. A share of
  a bill's payment has a row even if it comes to 0.
- **A payment from before there were parts** settles its whole invoice, and its entry in the history
  now names that part. A backup that settles more than an invoice is refused. Earlier versions can't
  read a board that this one has saved.
- **In the payment form,** typing a part clears the percentage, and clearing the percentage brings
  back all that's owed. A bank amount that's been cleared follows the part again.
- **The payment form warns that the part may be wrong** when the bank amount is more than 10% below
  what the part comes to at the board's rate, for a supplier or a bill. It can still be saved.
- **A request that isn't in Received can be withdrawn,** with a reason that isn't blank or
  invisible. The history records the reason, and the stage and cost that it had. An order is
  canceled by this, so its mark is cleared first.
- **A withdrawn request costs 0, and counts as withdrawn.** It's in no column, split flag or "Still
  unpaid". It stays in the register, and opens and prints from there. Nothing changes or deletes it,
  so its budget can't be deleted either. Undo brings it back. Its sheet shows its signatures as they
  stood at the cost that it had. Earlier versions can't read a board that has one.
- **An order's quotes keep the home amounts, the ranking and the badge of the day it was placed,**
  even if it's withdrawn, and its sheet gives that day. A request that's withdrawn before it's
  ordered keeps those of its withdrawal. One that's sent back to Approved or Quoted follows the
  board's rates again.
- **Where an earlier version didn't record those,** the quotes have no badge, and the sheet says
  that they're at today's rates. Withdrawing such an order records none. If an earlier version saves
  the board, as in a tab that was left open, it drops any that were recorded.
- **Withdrawing is refused while a payment to the supplier stands, or a bill lists the request.** At
  a cost of 0, money that has left the bank would drop out of its budget, or a bill's shares would
  no longer add up to it. Take the payment back, or the request off the bill, first. For the same
  reason, a withdrawn request can't be put on a bill.
- **A bill that's shared by value** takes the goods' values afresh only when it's saved with a
  request added or removed, after it has been saved shared another way, or after "Use today's
  values" is pressed in its form.
- **A new price or currency on a chosen quote,** by editing it or choosing another, brings a warning
  for each bill that shares the request by value, even one that has a payment and can't be edited.
- **A canceled order's freight stays reserved** with the rest of the request, even if it's paid.
- **"Last updated"** is the day that a rate was last entered again. Adding a currency leaves it
  alone, unless there's no date yet.
- **A split order** is two or more requests for one kind of goods, or from one supplier, that are
  raised within 30 days and together reach a threshold that none reaches alone. The period can be
  changed. The flag blocks nothing, and an explanation clears it and goes in the history.
- **Three flags show above the board,** with the number in all and a button for the rest. The flag
  with the latest date raised is first, and on a tie the one with the highest request number. Flags
  aren't merged, and a request's sheet shows all of its own.
- **Two names are one** if they differ only in capitals, spaces, invisible characters or
  apostrophes. A saved request that already has two such quotes still reads, and counts them both.
  Their prices can be corrected.
- **These marks are apostrophes,** and count for nothing in a name:
  - single quotation marks: ' ‘ ’ ‛ ＇ (U+0027, 2018, 2019, 201B, FF07)
  - accents on their own: \` ´ ˊ ˋ ｀ (U+0060, 00B4, 02CA, 02CB, FF40)
  - primes, and the stress mark: ′ ‵ ʹ ˈ (U+2032, 2035, 02B9, 02C8)
  - the ʻokina and letters like it: ʻ ʼ ʽ ʾ ʿ Ꞌ ꞌ (U+02BB to 02BF, A78B, A78C)
- **Numbers go on from the highest that's been used,** even after Undo, or restoring a backup over a
  board of the same ministry. That takes in any that another tab gives out during the restore, even
  if it then replaces the board, so the browser keeps the ministry and last number of each board
  that's given up. A new board starts at 1.
- **Numbers stop at 999,999,999.** A new request beyond that is refused, and so is a backup. A board
  that's already saved in the browser beyond it still opens, and takes no new request. A sound
  backup that's restored over it goes on from its highest request within the limit.
- **Undo reaches every change,** even a signature, an order or a payment, and takes its history too.
- **Undo and Redo name what they changed:** the rates, the table, each budget, bill and request, the
  order of the cards, or the whole board. They give each payment that they remove or bring back, and
  the total of several. A list shows its first six, and counts the rest. The Undo button, and Redo,
  act on the saved board even while there are unsaved rates.
- **Backups aren't signed.**
- Every currency has two decimal places. The page records signatures, and doesn't verify them.

## The code

site/src/rules has the rules, with no page in them, and board.stet is the place to start.
applying.stet lists the changes that the page can ask for, and changes.stet has the rules that they
all keep. site/src/store.stet saves the board, and site/src/views draws it. Tests are beside what
they test.

The page uses Stet's look, sortable board, data tables, undo, dialogs, toasts, tabs, menus,
tooltips, shortcuts, comboboxes, file button and icons. It leaves out extra/panes, since a request
opens in a sheet over the board and there's nothing to resize. The lines in that sheet, under a bill
and in the previews are short lists with no columns to sort, so they aren't data tables.
