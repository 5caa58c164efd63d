// Steps and readings that the page's tests share.
import test_tabs { BrowserTab, css }

pub fn titles(tab: BrowserTab, stage: Str) -> List<Text> { tab.texts(css(".stage-{stage} h3")) }

pub fn budgets_left(tab: BrowserTab) -> List<Text> { tab.texts(css(".budget-strip .budget p")) }

pub fn next_step(tab: BrowserTab) -> Text { tab.texts(css(".next-step p")).join("") }

pub fn has_toast(tab: BrowserTab, text: Str) -> Bool { tab.has_text(css(".toasts"), text) }

pub fn sign(tab: BrowserTab, signers: [Str]) {
  for signer in signers { tab.click("Record signature of {signer}") }
}
