// Opening screens, and finding things on them.
import test_tabs { BrowserTab, css }
import server/scenarios { TestClient }
import ./kitchen { Kitchen }

pub fn open_meal(home: Kitchen, client: TestClient, meal: Str) -> BrowserTab {
  client.open_tab("/books/{home.book}/meals/{meal}")
}

pub fn open_for(home: Kitchen, client: TestClient, people: Str) -> BrowserTab {
  tab = home.open_recipe(client)
  tab.type("Cook for", people)
  tab.press("enter")
  tab
}

pub fn open_editor(home: Kitchen) -> BrowserTab {
  home.bo.open_tab("/books/{home.book}/recipes/{home.chili}/edit")
}

pub const amounts = css(".lines b")
pub const next_time = css(".next-time")
pub const how_many = "How many was it for?"

pub const not_scaled = "Any amounts in the method aren't scaled."

// Finds a part of the chili's card.
pub fn part(selector: Str) -> Text { css(".progress:first-child {selector}") }
