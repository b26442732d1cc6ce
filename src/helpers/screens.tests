// Using and reading the page, for the screens that several files test.
import test_tabs { BrowserTab, css }
import server/scenarios { TestClient, wait }

// `move` is written as the page has it, as in "2 from heap A".
pub fn take_counters(tab: BrowserTab, move: Str) {
  wait(2s)
  tab.click("Pick {move}")
  tab.click("Take {move}")
}

// How many counters are drawn in each of a board's first two heaps.
pub fn counters(tab: BrowserTab, board: Str = ".board") -> List<Int> {
  [1, 2].map(heap => tab.count(css("{board} .heap:nth-child({heap}) .counter")))
}

// The cells in one column of the screen's table, counting from 1.
pub fn column(tab: BrowserTab, number: Int) -> List<Text> {
  tab.texts(css("tbody tr > :nth-child({number})"))
}

// The totals above a person's matches, each after its label.
pub fn totals_on(tab: BrowserTab) -> Text { tab.texts(css(".stats div > *")).join(" ") }

// Opens every screen that links lead to, so one that's added later is tried too.
pub fn open_every_screen(client: TestClient) -> List<BrowserTab> {
  var addresses: List<Text> = ["/"], tabs = List<BrowserTab>()
  while addresses.get(tabs.size) is some(next) {
    tab = client.open_tab(next)
    for label in tab.texts(css("a")) {
      address = tab.attribute(css("a", text: label), "href") else panic("it's a link")
      if not addresses.has(address) { addresses.push(address) }
    }

    tabs.push(tab)
  }

  tabs
}
