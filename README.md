# Import Purchase Approvals

This is a purchasing board for a ministry on a Pacific island, where freight can double the price of
an order. It asks for the quotes and signatures that a purchase's delivered cost needs, and shows
what each budget has left as rates and freight change. It runs in the browser, with no server.

## Starting it

It's written in Stet.

    stet run --watch    # serves it at http://127.0.0.1:8080
    stet test           # runs the tests
    stet prove          # proves the claims
    stet release        # writes the site to site/dist

The first visit shows an invented ministry, whose home money is the Tongan paʻanga (TOP, or T$).
**Start your own** replaces it with an empty board. The board is kept in this browser alone, so
download a backup now and then, under **Back up or start over**.

## One purchase, from quote to spent

In the sample, a New Zealand dollar costs T$1.41, and "Boats and vehicles" has T$17,959.00 left.

1. Press **New request**. Enter "Water pump", of the kind "Pumps", from the budget "Boats and
   vehicles". Its supplier is "Tasman Pumps", who quotes in NZD a price of 2000 and freight of 500.
   That's T$3,525.00 delivered, which needs one quote and one signature.
2. Press **Add request**. PR-011 opens, and its cost is *reserved*, leaving T$14,434.00.
3. Press **Record signature**, and then **Approve**. It's approved up to T$3,701.25, or 5% more.
4. Press **Place the order**. The T$3,525.00 is now *committed*.
5. Press **Record payment**, enter 2830 as the amount paid, and save it. The bank took T$10.00 more
   than the rate gave, so the cost is T$3,535.00. Press **Mark as shipped**, and then **Close**.
6. Under **Shipping bills**, press **New bill**. Enter "Voyage 45" for NZD 600, share it out
   "Equally", and choose PR-011 as its request. Its T$846.00 takes the place of the estimate, so the
   cost becomes T$3,676.00. Save the bill, press its **Record payment**, and save that as it stands.
7. Under **Board**, open the pump and press **Mark as received**. Its T$3,676.00 is *spent*, and the
   budget has T$14,283.00 left.

You can also drag a card to its next stage, or print it from its sheet. **Exchange rates** takes new
rates, or moves them all with a slider. **Budgets** has a register of every request and a list of
payments, which you can search and download. **Approval table** sets your thresholds, quotes and
signers. A new bill, payment, rate or band shows what it would change before you save it. N raises a
request, and Ctrl+Z or ⌘Z undoes a change.

## The words

- A **request** is one purchase, and its **sheet** opens from its card. It moves through Quoted,
  Approved, Ordered, Shipped and Received. In the last three, it's an **order**.
- An **invoice** is what the supplier asks for. A **bill** is for freight, or for duty and port
  charges, and is shared among requests. The **estimate** is the freight in the supplier's quote.
- An order is **marked** when "The supplier invoices the freight" is ticked on its sheet.
- Each **band** of the approval table starts at a threshold. A request's **route** is the quotes and
  signers that its cost calls for. The **margin** is what signers allow on top of the cost.
- The board **returns** an approved request to Quoted when its approval no longer covers it. An
  order that costs more than was approved stays where it is, and is shown as **over approval**.
- A **waiver** is a written reason for approving an order's new cost with too few quotes.
- You **send back** a request to an earlier stage from its sheet's menu. Below, an order that's sent
  back has gone to Approved or Quoted. One of the page's messages calls that canceling it.
- You **withdraw** a request from the same menu when the purchase falls through.

## The rules

A rule that's **proved** holds for every input, as far as "Where the proofs stop" allows. One that's
**only tested** has been tried on examples. Undo, Redo, restoring a backup and starting over replace
the whole board, so they go around every rule on changes. They can remove a payment or an order, or
bring back a withdrawn request.

### Costs and budgets

These are proved:

- A request's delivered cost is its invoice, what's left of its estimate, and its share of each bill
  that lists it. An invoice or a bill counts at what left the bank, plus what's still owed at the
  board's rate, to the nearest cent.
- Until a request is received, its freight is the larger of its estimate and its shares of freight
  bills. Once it's received, the whole estimate goes if it has any freight bill, or if it's dropped
  by hand. Duty and port charges come on top.
- A marked order's invoice has the quoted freight too, so it has no estimate, and freight bills come
  on top. Its goods are their part of the invoice's cost, as price to freight, rounded half up.
- A mark changes only when it's ticked or unticked, and is cleared when the order is sent back or
  withdrawn. The history records each change.
- A request counts as reserved, committed, spent or withdrawn, and never as two. It's reserved until
  it's ordered, or once it's sent back, even if its freight is paid. An order is committed, all of
  it, until it's received, its invoice and bills are paid, and no estimate stands. Then it's spent.
- A budget's three figures add up to the cost of its requests, and what's left is its allocation
  less that. All the budgets together count every request once.
- New rates change only unpaid amounts, and so no payment, share of one, or spent request.
- "Last updated" is the day that a rate was last entered again. Adding a currency leaves it alone,
  unless there's no date yet.

It's only tested that a card and its sheet show what's left of the estimate, that an order with
quoted freight can be marked, that "Still unpaid" is right, and that an overdrawn budget is shown in
red and blocks nothing.

### Approval

These are proved:

- A band adds its signers to those of the cheaper ones. A cost that's exactly on a threshold takes
  the higher route.
- No order is placed above its approved cost, or without the quotes and signatures that the table
  asks for at that cost. Any quoted request that has those can be approved, and any approved one can
  be ordered.
- A request stays approved only while its approval covers it. A new rate, bill or band returns just
  those that it no longer covers, and moves no other card to another stage.
- A signature is for an amount, and lapses while the cost is above it. Nobody signs or approves for
  more than the cost plus the margin, as they stand at the time.
- An approved cost goes up only to an amount that everyone on its route had already signed for.
- No cost is approved with fewer quotes than its route asks for, unless the same change records a
  waiver that isn't blank, with the numbers of quotes held and required.
- No signature carries over to another title, supplier or budget. A request's title, quotes and
  budget change only while it's quoted.

Who may sign is only tested, as is that the margin starts at 5% and never reaches into the next
band. So is showing that an order is over approval, and that it can still be received, paid, and
approved again with its signatures and any waiver.

### Payments

A payment has the part of an invoice or a bill that it settles, what really left the bank in home
money, a date, and perhaps a reference. These are proved:

- A payment is taken just when it's for an order or a bill, it isn't dated after today, and its part
  is above 0 and no more than is owed. There can be any number, but an invoice for 0 takes just one.
- The settled parts and what's owed add up exactly to the invoice or the bill. What's owed is never
  negative, and it's paid only when nothing is owed.
- A percentage is of the whole invoice, and is rounded half up to the cent.
- A payment stays until it's taken back. Making or taking back one leaves the others as they were.
  While any stands, its bill can't be edited or deleted, and its order can't be sent back, marked or
  unmarked.
- The list of payments adds up to what the cards have paid. It has the latest date first, and then
  the lowest request number.

These are only tested:

- Any one payment can be taken back. The history dates a payment by when it was recorded, and gives
  the day that it was paid too.
- The list has a row for each payment to a supplier and each share of a bill's payment, even a share
  of 0. Its total is of the rows that a search leaves.
- In the form, typing a part clears the percentage, and clearing the percentage brings back all
  that's owed. A bank amount that's been cleared follows the part again.
- The form warns that the part may be wrong when the bank amount is more than 10% below what the
  part comes to at the board's rate. It can still be saved. That comparison alone is proved.

### Shipping bills

A bill is shared by weight, by volume, by the value of the goods, or equally. These are proved:

- Each payment on a bill is shared out on its own, and so is what's owed, so no payment moves
  another's shares. Each is less than a cent from its exact proportion.
- The cards' shares of a bill, or of a payment on it, add up to it exactly in home money. None is
  negative, and the bill's rows are worked out to the same shares.
- A bill keeps its requests' values while it's shared by value among the same requests, unless it's
  that bill that's saved with "Use today's values".

These are only tested:

- Odd cents go to the requests that lost most by rounding.
- A bill takes today's values with that button, when it's saved with a request added or removed, and
  when it's newly shared by value.
- A new price or currency on a chosen quote, by editing it or choosing another, brings a warning for
  each bill that shares the request by value, even one that has a payment.

### Quotes, records and withdrawing

These are proved:

- "Lowest delivered" never goes to a dearer quote. A request has that badge just when it has several
  quotes, and is quoted, approved, or has a record of how they compared.
- Ordering a request, or withdrawing one that isn't ordered, records its quotes' amounts, ranking
  and badge as they were just before. Nothing moves those or their date, not even a withdrawal,
  until the order is sent back.
- A request's history is only added to, unless the request is deleted. It gets each change of the
  title, the kind of goods or the date raised, with both values.
- An order can't be deleted until it's sent back. No request is deleted as a side effect, and no
  bill, budget, rate or table is changed as one.
- No change to a board uses a request's number again, and no new number is above 999,999,999.
- A request that isn't received can be withdrawn, with just the exceptions that come first under
  "Limits". It keeps its number, details, quotes, signatures and history, which gains a reason that
  isn't blank, with the stage and the cost that it had.
- A withdrawn request costs 0, with nothing paid or estimated, and is never returned or over
  approval. Nothing changes it, deletes it or puts it on a bill, and its budget can't be deleted.

These are only tested:

- Each quote is shown beside its own amount, two that cost the same go by name, and the sheet gives
  their record's day. Without a record, they follow the rates.
- The kind of goods and the date raised can be edited at any stage on the board.
- A withdrawn request is in no column, split flag or "Still unpaid". It opens and prints from the
  register, with its signatures as they stood at the cost that it had. A reason of only invisible
  characters counts as blank.

### Names and split orders

These are only tested, though the rules on counting quotes and on keeping signatures rely on the
first. The search for split orders is compared with trying every group of six random requests.

- Two suppliers, kinds of goods or titles are one if they differ only in capitals, spaces, invisible
  characters or apostrophes. These count as apostrophes:
  - single quotation marks: ' ‘ ’ ‛ ＇ (U+0027, 2018, 2019, 201B, FF07)
  - accents on their own: \` ´ ˊ ˋ ｀ (U+0060, 00B4, 02CA, 02CB, FF40)
  - primes, and the stress mark: ′ ‵ ʹ ˈ (U+2032, 2035, 02B9, 02C8)
  - the ʻokina and letters like it: ʻ ʼ ʽ ʾ ʿ Ꞌ ꞌ (U+02BB to 02BF, A78B, A78C)
- A split order is two or more requests for one kind of goods, or from one supplier, that are raised
  within 30 days and together reach a threshold that none reaches alone. The period can be changed.
  Its flag blocks nothing, and an explanation clears it and goes in the history.
- Three flags show above the board, with the number in all and a button for the rest. The one with
  the latest date raised is first, and on a tie the one with the highest request number. Flags
  aren't merged, and a request's sheet shows all of its own.

### Undo, tabs and backups

It's proved that each Undo and Redo gives a message. The comparison behind it finds just the
requests, bills and budgets that differ, and misses no payment that only one of the boards has.

It's also proved that every board passes these checks, even a saved or restored one, which is
refused otherwise. They pass every board that the page can make.

- Every approval covers its approved request, and no budget, request or rate that's named is
  missing.
- No two of a request's quotes spell their supplier alike, and nobody has two signatures on it.
- Only an order has a payment to its supplier, only one with quoted freight is marked, and only a
  received one has its estimate dropped. Nothing has more settled than it asks for.
- A request's approved cost, its mark and its payments to its supplier agree with its history.
- A request is withdrawn just if its history has a withdrawal with a reason. It then has no approved
  cost, no payment and no share of a bill.
- Only an order or a withdrawn request has a record of how its quotes compared, with one amount for
  each, and none negative.
- A bill lists each request once, and one that's shared equally gives each the same weight.
- The ministry, each bill, and each band and its signers have names, and the home currency has no
  rate of its own.

These are only tested:

- Undo takes back any kind of change, even a signature, an order or a payment, with its history.
- The message names the rates, the table, each budget, bill and request, the order of the cards, or
  the whole board. It gives each payment that's removed or brought back, and the total of several. A
  list shows its first six, and counts the rest.
- While there are unsaved rates, Ctrl+Z only discards those, unless it's pressed in a text box. The
  Undo button and Redo still act on the saved board.
- Several tabs can be open. A form takes in another tab's change beside what's being typed, and if
  both change one field, the later save stands. A tab that's behind saves nothing, and says so.
- Restoring and starting over ask first, unless the board is the untouched sample.
- Numbers go on from the highest that's been used after Undo, or after restoring a backup over a
  board of the same ministry. That takes in any that another tab gives out during the restore, even
  on a board that it then gives up, whose ministry and last number the browser keeps. An empty board
  starts at 1, except as "Limits" says.
- A backup that's numbered above 999,999,999 is refused.
- If the saved board can't be read, the page shows a sample that can't be changed, and a backup is
  then the saved text as it is.

## Where the proofs stop

- Saving and reading the board, the previews, and all that the page shows and does are only tested.
  Random days of work compare every card and budget with a plain ledger.
- They don't rule out a panic, which stops a change or a calculation with an error.
- What a change must never do is proved for each method that edits a `Board`, even one that's added
  later. That a change does what was asked is proved only for its own method. The page reaches that
  through `Board.apply`, and it's only tested that this passes the change on unaltered. That affects
  each "can be" and "just when" above, the date of a bill's payment, the rates' date, and the day
  that an order's quotes are given.
- The page can save only by way of `Board.apply`, or by replacing the whole board. The few lines
  that do so, in store.stet, undoing.stet and undo_history.stet, are trusted. An edit there could
  put back an earlier board, or the sample.
- Most of the checks on a saved board are their own definition, so it's only tested that they're
  written correctly.
- Nothing proves that a signature, or a quoted request's quote, is never lost to some other change.
- The limits on what's entered, and that a new table has no blank names, are checked as it runs.

## Limits

- **A request can't be withdrawn while a payment to its supplier stands or a bill lists it,** since
  a cost of 0 would hide that money. Take the payment back, or the request off the bill, first. An
  order whose deposit is forfeited, or whose freight was paid for lost goods, stays committed.
- **A small freight bill frees the whole estimate** once the goods are received, with no warning
  that more may come.
- **An order can grow into a band that was added after its approval,** without that band's signer.
  One that's over approval can be paid in full unsigned.
- **Some things leave no record:** a change to the approval table or to a quote, taking back a
  payment on a bill, and a deleted request. An order can be sent back and deleted with no question.
- **An edited backup can be accepted,** since backups aren't signed. An added signature, an altered
  price or an altered payment on a bill gets through, as does a withdrawal that's struck from both
  stage and history. Its orders aren't checked against the table, which may have changed, nor its
  payments' dates against today's, nor its quotes' recorded amounts against their prices.
- **Undo goes back only 100 changes,** and is lost when the tab is closed or reloaded, or another
  tab saves. The question before replacing a board doesn't mention other tabs.
- **Starting another board, and later restoring an old backup, can reuse a number.** An empty board
  under the same ministry's name goes on from the old one's numbers after Undo and Redo.
- **Two payments of 50% don't always fit.** On 100.01, the first settles 50.01 and the second is
  refused. Clear the percentage to pay the rest.
- **A date raised can be in the future,** which can hide a split order.
- **Changing a bill from volume to weight keeps the numbers,** so 26.4 m³ becomes 26.4 kg.
- **A search matches each word anywhere in a row,** so its total can take in other payments. It
  finds `5,446`, but not `T$5,446.00` as that's shown.
- **A bill's shares are cut off** on a desktop screen from about a million vatu up.
- **"New rate" refuses a decimal comma,** which other boxes take in a French or German browser.
- Every currency has two decimal places. The page records signatures, and doesn't verify them.
- Stet's pages are experimental, and this one has been tried only in Chromium.

## Earlier versions

It's only tested that an earlier version's board or backup opens, unchanged except as below. The
rules on waivers and titles say nothing of what such a version approved or renamed.

- Any freight bill once replaced the estimate at every stage. A request whose approval covered it
  only that way is returned as the board opens, under the date of the last entry in its history.
  Such an order is shown as over approval.
- A payment from before there were parts settles its whole invoice, and its entry in the history now
  names that part.
- Where the quotes' comparison wasn't recorded, they have no badge, and the sheet says that they're
  at today's rates. It's proved that no record is made up later, even by a withdrawal.
- A request with two quotes that now read as one firm's still counts both, and their prices can be
  corrected.
- A board that's saved in the browser with numbers above 999,999,999 opens, and takes no new
  request. A sound backup that's restored over it goes on from its highest request within the limit.
- A version from before part payments can't read a board that this one has saved, and one from
  before withdrawals can't read a board that has any. One from before comparisons were recorded
  drops them when it saves, as in a tab that was left open.

## The code

Everything is in site/src, and tests are beside what they test.

- **rules/** has the rules and their proofs, with no page in them. Start with board.stet.
  applying.stet lists the changes that the page can ask for, changes.stet has the rules that they
  all keep, and saving.stet checks a board that's read back. trials.stet tries a change for a
  preview.
- **store.stet** saves the board. undoing.stet runs Undo and Redo from undo_history.stet, and
  numbers.stet keeps a restore from reusing a number.
- **views/** draws the page and words its messages, and screens.stet says which screen and sheet are
  showing. The steps that the page's tests share are in views/helpers.tests.
- **earlier_versions/** has boards that earlier versions wrote, and the tests that open them.

The page uses Stet's look, sortable board, data tables, undo, dialogs, toasts, tabs, menus,
tooltips, shortcuts, comboboxes, file button and icons. It leaves out extra/panes, since a request
opens in a sheet over the board and there's nothing to resize. The short lists in that sheet, under
a bill and in the previews have no columns to sort, so they aren't data tables.
