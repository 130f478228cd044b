// A book's list of recipes.
import test_tabs { css }
import server/scenarios
import ../../share/recipe { Recipe }
import ../main { play }
import ../recipes
import ../testing/kitchen { kitchen }

test "recipes are listed by title, and found by a word or by their section"
    with scenarios, test_tabs {
  play(() => {
    home = kitchen()
    _ = home.bo.send(Server.recipes.add(home.book, Recipe { title: "apple pie" }))
    (tab, titles) = (home.ann.open_tab("/"), css(".recipe-cards h2"))
    expect tab.texts(titles) == ["apple pie", "Bean chili"]
    tab.type("Search", "SALT ")
    expect tab.texts(titles) == ["Bean chili"]
    tab.type("Search", "pie")
    expect tab.texts(titles) == ["apple pie"]
    tab.click("Still adjusting")
    expect tab.is_visible("No recipe here mentions “pie”.")
    tab.type("Search", "")

    tab.click("Bean chili")
    tab.click("More")
    tab.click("Put this recipe away")
    tab.click("Recipes")
    expect tab.texts(titles) == ["apple pie"]
    tab.click("Still adjusting")
    expect tab.count(titles) == 0
    tab.click("Put away")
    tab.click("Bean chili")
    tab.click("Bring it back")
    tab.click("Recipes")
    expect tab.texts(titles) == ["apple pie", "Bean chili"]
  })
}
