# Reviews

## 9 January 2027, at 0ce6f2b

I read the rules and the views, and used the release build in Chromium. I tried double clicks,
dragging, Undo, two tabs, full storage, backups that were cut short or edited, printing a long
sheet, odd text and dates, French and German number formats, both sides of the date line, and the
largest price at the largest rate. On a board of 1,500 requests and 150 bills, every delivered cost
and budget agreed to the cent with a separate calculation. With 3,000 requests a change took about
1.5 seconds. I found no wrong sum of money, and no proved rule that failed.

### Bugs

Each starts from the sample.

1. **A backtick for the glottal stop makes one supplier count as two.**
   - Input: raise a request from `Vava'u Trading` at TOP 6,000 with no freight, which needs two
     quotes. Add a quote from ``Vava`u Trading``, and record both signatures.
   - Right: the second quote is refused, as one from `Vavaʻu Trading` is. README.md says that two
     names are one if they differ only in "the mark that's typed for a glottal stop", and a backtick
     is a common way to type it.
   - Seen: the quote is taken, and the request is approved and ordered on one firm's quotes, with no
     waiver. The marks ´ (U+00B4), ʽ (U+02BD) and ꞌ (U+A78C) each make another supplier too.
   - It also hides a split order. TOP 3,000 of paint from `Ha'apai Hardware` and TOP 3,000 of timber
     from ``Ha`apai Hardware``, raised on one day, get no flag. With `Haʻapai Hardware` there's one.

2. **Restoring a backup can give one number to two requests.**
   - Input: place the autoclave's order, download a backup, and choose it under "Restore a backup".
     While "Replace the board…?" is showing, raise "Rope" in a second tab, which gets PR-011. Back
     in the first tab, press "Replace it", and raise "Anchor".
   - Right: Anchor is PR-012, as it is if Rope was raised before the file was chosen. README.md says
     that numbers go on from the highest that's been used, even after restoring a backup.
   - Seen: Anchor is PR-011 too, with no warning.

3. **Searching for an amount as it's shown finds nothing.** This one is small.
   - Input: under Budgets, search the payments for `T$5,446.00`, or the register for `T$22,041.00`.
   - Right: the row that shows that very text, which `5,446` or `22,041.00` does find.
   - Seen: no rows, and "Total of 0 rows: T$0.00", as if the payment had never been recorded.

### For the owner to decide

These look deliberate, or are gaps that README.md names. I tried each, and each could hurt a user.

- **A purchase that falls through after any payment, or while it's on a bill, can't be withdrawn.**
  The ticket allows it for any request that isn't received. The sample's tanks and batteries are
  both refused, and stay committed. This is README.md's open question.
- **A small freight bill frees the whole estimate once the goods are received.** Put a paid T$20
  freight bill on the outboard, pay for the goods, and receive it. It drops from T$22,041.00 to
  T$18,664.00 and is "paid in full", with no warning, though the sea freight may be still to come.
- **An order can grow into a new band without that band's signer.** Add a band from T$21,000 with a
  new signer, order the autoclave, and set AUD to 1.60. It costs T$21,520.00, and its sheet names
  the new route, but nothing asks for the signature, since it was approved up to T$21,748.65.
- **A withdrawn request's record changes with the rates.** Withdraw the outboard, and set JPY to
  0.0175. Its sheet now shows the chosen quote as the dearest of the three, and another as "Lowest
  delivered". It was the lowest when it was chosen, so an audit could be misled.
- **Some records go without a trace.** Two menu choices cancel and delete the outboard's order, with
  its history, and neither asks first. Taking back a payment on a bill goes in no history. An order
  that's over approval can also be paid in full, as the tanks can, before anyone signs.
- **Undo is lost as soon as another tab saves.** After "Start an empty board", one change in a
  second tab leaves no way back to the old board. The question beforehand names only closing and
  reloading the tab.
- **An edited backup is accepted.** I added a signature, cut an order's price from JPY 1,180,000 to
  1,000, and cut a bill's payment to T$1, and the board took all three.
- **Two payments of 50% don't always fit.** On an invoice of 100.01 the first settles 50.01, and the
  second is refused as more than is owed.

## 9 January 2027, a second review, at 12c60ce

I looked where the first review didn't, with the release build in Chromium. I tried shortcuts inside
forms, dragging by keyboard, reworking a bill's requests and basis, two tabs editing one bill or
quote, killing the browser just after a save, printing in dark mode, a home currency with large
figures, 22 ways to type a price, and titles that look like spreadsheet formulas. On a board of
1,005 requests, what was paid came to the same cent in both downloads and on the page. With 1,500
requests from five suppliers, and 1,500 split flags, the slowest step took under 4 seconds. I found
two small bugs, no wrong sum of money, and no proved rule that failed.

### Bugs

1. **A bill's shares are cut off from a million vatu up.**
   - Input: start an empty board in VUV, add a budget and a request, and put a bill of VUV
     12,500,000 on that request. Look at Shipping bills on a desktop screen.
   - Right: the share reads `VUV 12,500,000.00`. The screen says that each bill is spread "to the
     cent", and a million vatu is an ordinary freight bill.
   - Seen: `VUV 12,500,00…`, with half the row empty. A share of 1,250,000 loses its cents, even in
     a window 1,920 pixels wide, and hovering shows no more. A phone's layout shows them whole.

2. **"New rate" refuses a decimal comma, which the other boxes take.**
   - Input: in a French or German browser, on the sample, type `1,45` as the new rate for NZD.
   - Right: it's read as 1.45, as it is in a quote's price. "Add a currency", on the same screen,
     takes `2,65` as a rate.
   - Seen: it can't be saved. The message is "A rate is a number above 0 and up to 1,000, with at
     most six decimal places", which 1,45 is. Nothing says that a point would work.

### For the owner to decide

These look deliberate. I tried each from the sample, and each could hurt a user.

- **Ctrl+Z can erase a payment that's out of sight, with no message.** Record the outboard's
  payment, go to Exchange rates, nudge the slider, and press Ctrl+Z to put it back. The slider
  stays, and the payment goes, with its history. Once the rates are saved, Redo is gone too.
- **A change to the approval table leaves no record.** Cut the Standard band to one quote and no
  signer, approve and order the roofing iron, and put the band back. Its sheet says "Standard
  route", with one quote, no Finance Officer, no waiver and no warning.
- **Nor does a change to a quote.** Add a cheaper quote and remove it, or change a price from 30,000
  to 3,000, and the history shows nothing. An audit can't tell that a lower offer was dropped.
- **A mistyped price stays in a bill that's shared by value.** Share T$2,200 between requests of
  T$30,000 and T$3,000, and then correct the first to T$3,000. It still bears T$2,000, and not
  T$1,100, even if the bill is saved again. That lifts it to the Standard route, with no warning.
- **A search's total can take in other payments,** since each word is matched anywhere in a row. Pay
  Southern Trader 44 with the reference TV-141, and search for `Southern Trader 41`. The total is
  T$16,067.10, though that bill's is T$4,575.60. `Oct 3, 2026` also finds the payments of Oct 13.
- **A date raised can be in the future, which hides a split order.** Mistype the year on "Toner for
  the hospital" as 2028, and the flag goes with no warning. A new request takes the year 9999.
- **Changing a bill from volume to weight keeps the numbers.** The tanks' 26.4 m³ become 26.4 kg,
  and the bill saves with the same shares.
- **Undo goes back only 100 changes,** which README.md doesn't say. After that, a withdrawal is
  final, even in the same tab.
- **A new board doesn't always start at 1.** Start an empty board under the same ministry's name, as
  for a new year, and press Undo and then Redo. Its first request is PR-011.
