import test_tabs { BrowserTab, css }

// Types in a field and leaves it by Enter, which is when the order changes.
pub fn enter(tab: BrowserTab, label: Str, text: Str) {
  tab.type(label, text)
  tab.press("enter")
}

pub fn figures(tab: BrowserTab) -> List<Text> { tab.texts(css(".workings .figure")) }
