// Ways to work the page and read it back, which the page tests share.
import test_tabs { BrowserTab, css }

// Each row's height and score, as they're written in a layout's margin.
pub fn margins(tab: BrowserTab, layout: Str) -> List<Text> { tab.texts(css("#{layout} .margin")) }

// The totals of the best route and of fill-as-you-go.
pub fn totals(tab: BrowserTab) -> List<Text> { tab.texts(css(".total b")) }

pub fn enter(tab: BrowserTab, field: Str, text: Str) {
  tab.type(field, text)
  tab.press("enter")
}
