// What scenes do with a screen, and read from it.
import test_tabs { BrowserTab, css }
import server/scenarios { TestClient, wait }

pub fn click_all(tab: BrowserTab, targets: [Str]) {
  for target in targets { tab.click(target) }
}

// Gives the signal back, and waits for whatever was on its way to arrive.
pub fn reconnect(tab: BrowserTab) {
  tab.set_network(:ok)
  wait(20s)
}

// Where each day stands, as the person's list of trips says.
pub fn first_screen(person: TestClient) -> List<Text> {
  person.open_tab("/").texts(css(".trip .status"))
}

// It's "Today" or "Tomorrow".
pub fn marked_day(tab: BrowserTab) -> Text {
  copy tab.texts(css("[role=tab][aria-selected=true]"))[0]
}

// As in "Today: Monday, March 1, 2027".
pub fn shown_day(tab: BrowserTab) -> Text { "{marked_day(tab)}: {tab.texts(css("h1"))[0]}" }
