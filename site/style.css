@import "stet/look";

@palette { color: #0b6e7f; gray: warm }

:root {
  --radius: 0.6rem;
  --font-size: 15px;
  --font-heading: "Iowan Old Style", "Palatino Linotype", Charter, Georgia, "Liberation Serif", serif;
  --deep: light-dark(#0a3645, #07242e);
  --sand: light-dark(#f7f3ea, #12191c);
  --well: light-dark(#ede7d9, #1a2327);
  --paper: light-dark(#fff, #232e33);
  --track: light-dark(#e6e0d2, #39464c);
  --goods: light-dark(#14899b, #3fb4c6);
  --freight: light-dark(#ee8a36, #f2a05a);
  --spent: light-dark(#0a3645, #d5e8ee);
  --committed: light-dark(#3f7fbf, #5f9cd9);
  --reserved: light-dark(#a9c9e6, #47657f);
  --alarm: light-dark(#b3261e, #ff8f85);
  --alarm-wash: light-dark(#fdf0ed, #3a2524);
  --caution: light-dark(#8a5a00, #f0c060);
  --caution-wash: light-dark(#fdf5df, #362f1c);
}

html { background: var(--sand) }
dialog { background: var(--paper) }
body { background: var(--sand); font-variant-numeric: tabular-nums }
:root:has(:modal) { overflow: hidden }

/* The masthead, whose lower edge is a row of teeth like the border of a tapa cloth. */

.masthead {
  position: relative;
  display: flex;
  flex-wrap: wrap;
  align-items: center;
  gap: 0.5rem 2rem;
  padding: 0.8rem 1.5rem;
  background: var(--deep);
  color: #fff;
}

.masthead::after {
  content: "";
  position: absolute;
  inset: 100% 0 auto;
  height: 7px;
  background: conic-gradient(from -45deg at 50% 100%, var(--deep) 90deg, transparent 0) 0 0 / 14px 7px;
}

.identity { display: flex; align-items: center; gap: 0.75rem; min-width: 0 }
.identity > svg { flex: none; width: 2rem; height: 2rem; color: #f2a05a }
.identity hgroup { display: block }
.identity h1 { font-size: 1.3rem; line-height: 1.15; color: inherit }
.identity p { margin: 0; font-size: 0.85rem; color: #b5d3dc }

.identity button.link { font-size: inherit; color: #f7b87f }

.masthead [role=tablist] {
  gap: 0.15rem;
  max-width: 100%;
  margin: 0;
  border: none;
  box-shadow: none;
  overflow-x: auto;
}
.masthead [role=tab] {
  margin: 0;
  padding: 0.45rem 0.8rem;
  border: none;
  border-radius: 2rem;
  box-shadow: none;
  color: #b5d3dc;
  white-space: nowrap;
}
.masthead [role=tab]:is(:hover, [aria-selected=true]) { background: #ffffff22; color: #fff }
.masthead :focus-visible { outline-color: #fff }

.tools { display: flex; align-items: center; gap: 0.25rem; margin-left: auto }
.tools > .ghost { color: #fff }
.tools > .ghost:hover { background: #ffffff22 }
button.accent { margin-left: 0.5rem; background: #f2a05a; color: #07242e; font-weight: 600 }
button.accent:hover { background: #f7b87f }

.app > main { max-width: 100rem; margin-inline: auto; padding: 1.6rem 1.5rem 3rem }

.screen-heading {
  display: flex;
  flex-wrap: wrap;
  align-items: center;
  justify-content: space-between;
  gap: 0.6rem 1rem;
  margin-bottom: 1.2rem;
}
.screen-heading h2 { margin: 0; font-size: 1.7rem }

.panel {
  display: flex;
  flex-direction: column;
  gap: 0.8rem;
  min-width: 0;
  margin: 0;
  padding: 1.1rem 1.2rem;
  border: 1px solid var(--border);
  border-radius: 0.8rem;
  background: var(--paper);
  ;
}
.panel :is(th, td, tr) { background: var(--paper) }
.labeled { display: flex; align-items: center }
.panel > header { display: flex; align-items: start; justify-content: space-between; gap: 1rem }
.panel h3 { margin: 0; font-size: 1.2rem; overflow-wrap: anywhere }
.panel hgroup p { font-size: 0.87rem }
.panel > footer {
  display: flex;
  flex-wrap: wrap;
  align-items: center;
  justify-content: end;
  gap: 0.4rem;
  margin-top: auto;
}
button.link { text-align: start; white-space: normal }
.swatch {
  display: inline-block;
  flex: none;
  width: 0.7rem;
  height: 0.7rem;
  margin-right: 0.45rem;
  border-radius: 2px;
}

/* Bars, for a cost or a budget. */

.bar {
  position: relative;
  display: flex;
  height: 0.5rem;
  border-radius: 2px;
  background: var(--track);
}
.bar > span { transition: width 0.3s, left 0.3s }
.bar > .limit {
  position: absolute;
  inset-block: -3px;
  width: 2px;
  margin-left: -1px;
  background: var(--foreground);
}
.goods { background: var(--goods) }
.freight { background: var(--freight) }
.freight.estimated {
  background: repeating-linear-gradient(120deg, var(--freight) 0 3px, transparent 3px 5px);
}
.spent { background: var(--spent) }
.committed { background: var(--committed) }
.reserved { background: var(--reserved) }

/* The board. */

.budget-strip {
  display: grid;
  grid-template-columns: repeat(auto-fit, minmax(10rem, 1fr));
  gap: 1rem 2rem;
  margin-bottom: 1.4rem;
}
.budget h3 { font: 600 0.87rem var(--font-sans); color: var(--muted-foreground) }
.budget p { margin: 0.1rem 0 0.4rem; color: var(--muted-foreground) }
.budget strong { font-size: 1.3rem; color: var(--foreground) }
.budget.overdrawn :is(p, strong) { color: var(--alarm) }

.board {
  display: grid;
  grid-template-columns: repeat(5, minmax(14.5rem, 1fr));
  gap: 0.7rem;
  overflow-x: auto;
}
.stage {
  display: flex;
  flex-direction: column;
  padding: 0.55rem;
  border-radius: 0.8rem;
  background: var(--well);
}
.stage > header {
  display: flex;
  align-items: baseline;
  justify-content: space-between;
  gap: 0.5rem;
  padding: 0.25rem 0.3rem 0.6rem;
}
.stage > header h2 { font-size: 1.1rem; white-space: nowrap }
.stage > header svg { margin-right: 0.35rem; color: var(--primary-text) }
.stage > header :is(p, small) { font: 0.8rem var(--font-sans); color: var(--muted-foreground) }
.stage > ul {
  display: flex;
  flex: 1;
  flex-direction: column;
  gap: 0.5rem;
  min-height: 5rem;
  margin: 0;
  padding: 0;
  list-style: none;
}

.stage > button.link { margin: 0.6rem 0.3rem 0.2rem; font-size: 0.87rem }
.stage .sortable-row { position: relative; padding: 0 }
.stage .sortable-row:has(.request) { background: var(--paper) }
.stage .sortable-row:has(.troubled) { border-color: var(--alarm) }
.stage .sortable-handle { position: absolute; top: 0.35rem; right: 0.1rem; z-index: 1 }

.request {
  position: relative;
  flex: 1;
  min-width: 0;
  padding: 0.7rem 0.75rem;
  overflow-wrap: anywhere;
}
.request h3 { padding-right: 1.2rem; text-wrap: balance; font: 600 0.97rem/1.25 var(--font-sans) }
.request p { margin: 0; font-size: 0.8rem; color: var(--muted-foreground) }
.request .cost {
  display: flex;
  flex-wrap: wrap;
  align-items: baseline;
  justify-content: space-between;
  margin: 0.45rem 0 0.3rem;
}
.request .cost strong { font-size: 1.15rem; color: var(--foreground) }
.request .freight-note { margin-top: 0.3rem }
.request .progress {
  display: grid;
  gap: 0.15rem;
  margin-top: 0.5rem;
  padding-top: 0.45rem;
  border-top: 1px solid var(--track);
}
.progress span { display: flex; align-items: center; gap: 0.35rem }
.progress span:is(.danger, .warning) { font-weight: 600 }
.request h3 button {
  display: inline;
  padding: 0;
  font: inherit;
  text-align: start;
  white-space: normal;
  background: none;
}
.request h3 button::after { content: ""; position: absolute; inset: 0 }
.request:hover h3 { color: var(--primary-text) }

.first-steps { max-width: 46rem; margin: 0 auto 1.4rem }
main > .alert { margin-bottom: 1rem }

.legend {
  display: flex;
  flex-wrap: wrap;
  gap: 0.3rem 1rem;
  max-width: none;
  margin: 0.8rem 0 0;
  font-size: 0.8rem;
  color: var(--muted-foreground);
}
.legend .end { margin-left: auto }
.swatch.limit { width: 2px; background: var(--foreground) }

.flag-count { display: flex; align-items: baseline; gap: 0.8rem; margin: 0 0 0.4rem; font-size: 0.87rem }
.flag-count > span { font-weight: 600 }
.flags { display: grid; gap: 0.4rem; margin-bottom: 0.7rem }
.flags.all { max-height: 70vh; overflow-y: auto }
.flags .split-flag { margin: 0 }
.split-flag {
  display: flex;
  align-items: center;
  gap: 0.8rem;
  margin-block: 0.7rem;
  padding: 0.6rem 0.9rem;
  border: 1px solid color-mix(in srgb, var(--caution) 35%, transparent);
  border-radius: var(--radius);
  background: var(--caution-wash);
  font-size: 0.9rem;
}
.split-flag > svg { flex: none; color: var(--caution) }
.split-flag > div { flex: 1; min-width: 0 }
.split-flag p { max-width: none; margin: 0 }

/* A request's sheet. */

dialog.request-sheet { width: min(42rem, 100vw); max-width: none }
.request-sheet > header { display: flex; flex-wrap: nowrap; align-items: start; gap: 0.25rem }
.request-sheet > header hgroup { flex: 1; min-width: 0; overflow-wrap: anywhere }
.request-sheet h2 { font-size: 1.6rem }
.request-sheet > section { display: grid; gap: 0.6rem; margin-top: 1.6rem }
.request-sheet > section > header {
  display: flex;
  align-items: center;
  justify-content: space-between;
  gap: 1rem;
}
.request-sheet > section > button { justify-self: end }
.request-sheet h3 { margin: 0; font-size: 1.15rem }
.request-sheet > header button {
  display: grid;
  place-items: center;
  align-self: start;
  width: 2.2rem;
  height: 2.2rem;
  margin: 0;
  padding: 0;
}
.delivered > header strong { font-size: 1.4rem }
.delivered .bar { height: 0.75rem }
.hint, .budget-note { margin: 0; font-size: 0.87rem }
.hint, .budget-note:not(.danger) { color: var(--muted-foreground) }

.stages {
  display: grid;
  grid-template-columns: repeat(5, 1fr);
  gap: 3px;
  margin: 1rem 0;
  padding: 0;
  list-style: none;
}
.stages li {
  display: flex;
  flex-wrap: wrap;
  align-items: center;
  gap: 0 0.35rem;
  margin: 0;
  padding-top: 0.4rem;
  border-top: 4px solid var(--track);
  font-size: 0.85rem;
  color: var(--muted-foreground);
}
.stages :is(.passed, [aria-current]) { border-color: var(--goods) }
.stages [aria-current] { font-weight: 700; color: var(--primary-text) }

.next-step {
  display: flex;
  align-items: center;
  gap: 1rem;
  padding: 0.75rem 0.9rem;
  border-radius: var(--radius);
  background: var(--sand);
}
.next-step.troubled { background: var(--alarm-wash) }
.next-step p { flex: 1; margin: 0 }

.withdrawal {
  display: flex;
  gap: 0.7rem;
  margin-top: 1rem;
  padding: 0.75rem 0.9rem;
  border: 1px solid var(--muted-foreground);
  border-radius: var(--radius);
  background: var(--sand);
}
.withdrawal > svg { flex: none; margin-top: 0.25rem }
.withdrawal p { max-width: none; margin: 0; white-space: pre-line; overflow-wrap: anywhere }

.lines { margin: 0; padding: 0; list-style: none }
.lines > li {
  display: flex;
  align-items: center;
  gap: 0.7rem;
  margin: 0;
  padding: 0.5rem 0;
  border-bottom: 1px solid var(--border);
}
.lines > li > div { flex: 1; min-width: 0; overflow-wrap: anywhere }
.lines small { display: block; color: var(--muted-foreground) }
.amount { font-weight: 600; white-space: nowrap }
.lines > .part { padding-block: 0.3rem; font-size: 0.87rem }
.delivered .lines > .part { padding-left: 1rem }
.delivered .lines > li:has(+ .part, + .same-invoice) { padding-bottom: 0.2rem; border-bottom: none }
.part .field-error { color: var(--alarm) }
.part .sum { min-width: 5.5rem; margin-left: auto; text-align: end; white-space: nowrap }

.seal {
  display: grid;
  flex: none;
  place-items: center;
  width: 2rem;
  height: 2rem;
  border: 1.5px dashed var(--muted-foreground);
  border-radius: 50%;
  color: var(--muted-foreground);
}
.seal.signed { border: none; background: var(--primary); color: var(--primary-foreground) }

.history ol { margin: 0; padding: 0; list-style: none; font-size: 0.87rem }
.history li { display: grid; grid-template-columns: 7rem 1fr; margin: 0.2rem 0 }
.history span { overflow-wrap: anywhere }
.history time { color: var(--muted-foreground) }

.line-buttons { display: flex; align-items: center; gap: 0.15rem }
.quotes h3 small {
  font: 0.87rem var(--font-sans);
  letter-spacing: 0;
  color: var(--muted-foreground);
}

/* Shipping bills. */

.bills {
  display: grid;
  grid-template-columns: repeat(auto-fill, minmax(min(32rem, 100%), 1fr));
  gap: 1rem;
}
.bill > header strong { font-size: 1.3rem }
.bill > footer .badge { margin-right: auto }
.paid-and-owed { display: block; margin-left: 1.15rem; color: var(--muted-foreground) }
.cargo {
  display: flex;
  gap: 3px;
  padding: 0 0.9rem 0.75rem;
  background: linear-gradient(var(--spent) 0 0) bottom / 100% 0.6rem no-repeat;
  clip-path: polygon(0 0, 100% 0, 100% calc(100% - 0.6rem), calc(100% - 0.6rem) 100%, 0.6rem 100%, 0 calc(100% - 0.6rem));
}
.cargo span {
  min-width: 2px;
  overflow: hidden;
  border-radius: 3px;
  background-image: repeating-linear-gradient(90deg, transparent 0 7px, #0002 7px 9px);
  color: #fff;
  font-weight: 700;
  line-height: 2.4rem;
  text-align: center;
}
.load-0 { background-color: #c2571a }
.load-1 { background-color: #11798a }
.load-2 { background-color: #6b5ca5 }
.load-3 { background-color: #4d7c2f }

/* Exchange rates. */

.side-by-side {
  display: grid;
  grid-template-columns: repeat(auto-fit, minmax(min(28rem, 100%), 1fr));
  align-items: start;
  gap: 1rem;
}
form.panel { max-width: none }
.rates td input { width: 6.5rem; text-align: end }
.rates input[type=range] { width: 100% }
.outlook .budget-strip {
  grid-template-columns: repeat(auto-fit, minmax(max(9rem, 40%), 1fr));
  margin-bottom: 0.4rem;
}

/* Budgets. */

.budget-panels {
  display: grid;
  grid-template-columns: repeat(auto-fill, minmax(17rem, 1fr));
  gap: 1rem;
  margin-bottom: 1rem;
}
.panel > .budget h3 { font-size: 1rem; color: var(--foreground) }
.figures { display: grid; gap: 0.25rem; margin: 0 }
.figures > div { display: flex; justify-content: space-between; gap: 1rem }
.figures :is(dt, dd) { margin: 0; font-weight: 400 }
:is(.register, .payments) button.link { white-space: nowrap }
.payments { margin-top: 1rem }
.payments .total { max-width: none; margin: 0; text-align: end }

/* The approval table. */

.bands { margin-bottom: 1rem }
.signers { display: flex; flex-wrap: wrap; gap: 0.3rem; padding-block: 0.3rem }
.panel .field input { max-width: 7rem }

/* Forms. */

dialog.form-dialog { width: min(36rem, 100vw - 1.5rem); max-width: none }
dialog.form-dialog.wide { width: min(48rem, 100vw - 1.5rem) }
.form-dialog > .row { margin-block: 0.7rem 1.2rem }
.form-dialog .alert { margin: 0 }
.form-dialog h3 { margin: 0.4rem 0 0; font-size: 1.05rem }
.fields {
  display: grid;
  grid-template-columns: repeat(auto-fit, minmax(9rem, 1fr));
  align-items: start;
  gap: 0.8rem;
}
.field { display: grid; gap: 0.25rem; min-width: 0 }
.field .field-error { margin: 0 }
/* The labels share one row and their messages another, so the boxes line up if a label wraps. */
.fields.level { row-gap: 0.4rem }
.fields.level > .field { grid-row: span 2; grid-template-rows: subgrid; row-gap: inherit }
.fields.level label { align-self: end; margin-block: 0 }
.fields :is(input, select) { width: 100%; min-width: 0 }
.preview {
  display: block;
  padding: 0.7rem 0.9rem;
  border-radius: var(--radius);
  background: var(--sand);
  font-size: 0.9rem;
}

.apart { margin-right: auto }
.preview h3 { margin: 0 }
.preview > p { margin: 0 }
.effects > li:last-child { border: none }
.covered:empty { display: none }
.covered .amount { min-width: 6.5rem; text-align: end }
.measure { display: flex; flex-wrap: wrap; align-items: center; gap: 0.2rem 0.4rem; width: 9rem }
.measure input { width: 6.5rem; text-align: end }
.measure .field-error { order: 1 }

/* Paper, and phones. */

@media print {
  dialog.request-sheet { width: 100% }
  dialog.request-sheet button:not(.link) { display: none }
  .bar, .seal { print-color-adjust: exact }
}

@media (max-width: 44rem) {
  .masthead { gap: 0.5rem; padding: 0.7rem 0.9rem }
  .identity { flex: 1 0 100% }
  .masthead [role=tablist] { order: 1; flex: 1 0 100% }
  .masthead [role=tab] {
    flex: 1;
    padding: 0.35rem 0.3rem;
    border-radius: 0.6rem;
    font-size: 0.85rem;
    line-height: 1.15;
    white-space: normal;
  }
  .tools { flex: 1; margin-left: 0 }
  button.accent { margin-left: auto }
  .app > main { padding: 1.3rem 0.9rem 2rem }
  .budget-strip { gap: 0.8rem 1rem }
  .budget strong { font-size: 1.05rem }
  .board { grid-template-columns: minmax(0, 1fr) }
  .legend .end { margin-left: 0 }
  .next-step, .split-flag, .lines > li { flex-wrap: wrap }
  .next-step p, .split-flag > div { flex-basis: 80% }
  :is(.quotes, .delivered, .covered, .effects) li:has(button, input, .danger) > div {
    flex-basis: 100%;
  }
  .lines .amount { margin-left: auto }
  .stages li { flex-direction: column; font-size: 0.75rem }
  .panel { padding-inline: 0.8rem }
}
