// Steps and readings that the page's tests share.
import test_tabs { BrowserTab, css, role }

pub fn titles(tab: BrowserTab, stage: Str) -> List<Text> { tab.texts(css(".stage-{stage} h3")) }

pub fn budgets_left(tab: BrowserTab) -> List<Text> { tab.texts(css(".budget-strip .budget p")) }

pub fn next_step(tab: BrowserTab) -> Text { tab.texts(css(".next-step p")).join("") }

// Each payment that's listed inside `place`, and what's owed.
pub fn parts(tab: BrowserTab, place: Str) -> List<Text> {
  (texts, sums) = (tab.texts(css("{place} .part > div")), tab.texts(css("{place} .part > .sum")))
  List.filled_by(texts.size, i => "{texts[i]}: {sums[i]}")
}

pub fn has_toast(tab: BrowserTab, text: Str) -> Bool { tab.has_text(css(".toasts"), text) }

pub fn sign(tab: BrowserTab, signers: [Str]) {
  for signer in signers { tab.click("Record signature of {signer}") }
}

// Saves a bill in home money that covers one request, and goes back to the board.
pub fn add_bill(tab: BrowserTab, request: Str, kind: Str, amount: Str) {
  for label in ["Shipping bills", "New bill"] { tab.click(label) }
  tab.type("Voyage or invoice", "{kind} of {amount}")
  tab.type("Charged for", kind)
  tab.type("Amount", amount)
  tab.type("Share it out", "Equally")
  tab.type("Requests on this bill", request)
  tab.click(role(:option, request))
  for label in ["Amount", "Save bill", "Board"] { tab.click(label) }
}
