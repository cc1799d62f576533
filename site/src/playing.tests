// Steps that the page's tests share.
import test_tabs { BrowserTab, css, open_tab, wait }

// A frame comes every half second, so that a test can play for minutes.
pub fn open_tank() -> BrowserTab {
  tab = open_tab("/")
  tab.set_frame_rate(2)
  wait(1s)
  tab
}

// The lines of one crayfish's card.
pub fn card(tab: BrowserTab, name: Str) -> List<Text> {
  tab.texts(css("article[aria-label={name}] :is(.build, .prospects, .progress, .stored)"))
}

pub fn goals(tab: BrowserTab) -> List<Text> { tab.texts(css(".goals li")) }

// Gives both of the first chapter's crayfish room to molt and two meals, and starts the clock. Pip
// sheds after 13.4 seconds.
pub fn begin_safely(tab: BrowserTab) {
  for target in [
    "Widen cave 2", "Widen cave 1", "Feed Pip", "Feed Pip", "Feed Bruno", "Feed Bruno", "Begin",
  ] {
    tab.click(target)
  }
}
