// A helper for scenes that go through the page.
import test_tabs { BrowserTab }

pub fn click_through(tab: BrowserTab, steps: [Str]) {
  for step in steps { tab.click(step) }
}
