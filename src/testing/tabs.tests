// Opening screens, and finding things on them.
import test_tabs { BrowserTab, css }
import server/scenarios { TestClient }
import ./kitchen { Kitchen }
import ./people { couple }

pub fn open_meal(home: Kitchen, client: TestClient, meal: Str) -> BrowserTab {
  client.open_tab("/books/{home.book}/meals/{meal}")
}

pub fn open_for(home: Kitchen, client: TestClient, people: Str) -> BrowserTab {
  tab = home.open_recipe(client)
  tab.type("Cook for", people)
  tab.press("enter")
  tab
}

pub fn open_editor(home: Kitchen) -> BrowserTab {
  home.bo.open_tab("/books/{home.book}/recipes/{home.chili}/edit")
}

// Has Ann begin a recipe in a new book.
pub fn open_new_recipe(title: Str) -> BrowserTab {
  tab = couple().ann.open_tab("/")
  tab.click("Add a recipe")
  tab.type("Name of the dish", title)
  tab
}

pub const paste_box = "One ingredient on each line"

pub fn paste(tab: BrowserTab, list: Str) {
  tab.click("Paste a list")
  tab.type(paste_box, list)
  tab.click("Add these")
}

pub const amounts = css(".lines b")
pub const next_time = css(".next-time")
pub const how_many = "How many was it for?"

pub const method_warning = "Any amounts in the method aren't scaled."

// Finds a part of the chili's card.
pub fn part(selector: Str) -> Text { css(".progress:first-child {selector}") }
