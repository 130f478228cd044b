// Settling an amount, and adjusting it again.
import test_tabs { css }
import server/scenarios
import ../../share/amount { of }
import ../main { play }
import ../testing/kitchen { dine, dine_twice, kitchen, with_stock }
import ../testing/tabs { amounts, next_time, open_for }

test "Bo writes in the amount that both liked, and a relative sees it" with scenarios, test_tabs {
  play(() => {
    home = kitchen()
    dine(home, "1.25", :right, :right)
    tab = home.open_recipe(home.bo)
    expect tab.texts(css(".why")) == [
      "You both called this just right.",
      "That's what the recipe says, and nothing rules it out.",
    ]
    tab.click("Settle Chili")
    expect tab.count(css("dialog .alert")) == 0
    tab.click("Write it in")
    expect tab.is_visible("Chili: settled at 1¼ tsp.")
    expect tab.texts(css(".progress h3")) == ["Simmering"]
    expect home.open_recipe(home.relative()).texts(css(".lines li"))[1]
      == "1¼ tsp Chili Settled by Bo on Mar 1, 2027"
  })
}

test "a compromise comes with a warning, and reopening it brings the verdicts back"
    with scenarios, test_tabs {
  play(() => {
    home = kitchen()
    dine(home, "2", :too_much, :too_little)
    (tab, warning) = (home.open_recipe(home.ann), css("dialog .alert"))
    tab.click("Settle Chili")
    tab.type("Chili", "1")
    expect tab.texts(warning) == ["Bo called 2 tsp too little. You can still settle on this."]
    tab.type("Chili", "2")
    expect tab.has_text(warning, "Bo called 2 tsp too little, and Ann called 2 tsp too much.")
    tab.click("Write it in")
    expect home.recipe().lines[1].amount == of("2")
    tab.click("Adjust Chili again")
    expect tab.texts(css(".lines li"))[1] == "2 tsp Chili No amount fits all your verdicts"
  })
}

test "the warning says a verdict that both gave just once" with scenarios, test_tabs {
  play(() => {
    home = kitchen()
    dine(home, "2", :too_much, :too_much)
    tab = home.open_recipe(home.ann)
    tab.click("Settle Chili")
    tab.type("Chili", "2")
    expect tab.texts(css("dialog .alert"))
      == ["Ann and Bo called 2 tsp too much. You can still settle on this."]
  })
}

test "the warning names both partners when the amount goes against both" with scenarios, test_tabs {
  play(() => {
    home = kitchen()
    dine(home, "2", none, :too_little)
    dine(home, "3", :too_little, none)
    tab = home.open_recipe(home.ann)
    tab.click("Settle Chili")
    tab.type("Chili", "1")
    expect tab.texts(css("dialog .alert")) == [
      "Ann called 3 tsp too little, and Bo called 2 tsp too little. You can still settle on this.",
    ]
  })
}

test "changing Serves only corrects the label, and settling is for that number"
    with scenarios, test_tabs {
  play(() => {
    home = with_stock()
    dine_twice(home)
    home.edit_recipe(it => it.serves = 4)
    tab = home.open_recipe(home.bo)
    expect tab.value("Cook for") == "4" and tab.texts(amounts)[..2] == ["400 g", "1½ tsp"]
    tab.type("Cook for", "12")
    expect tab.texts(next_time)[0] == "Next time, try 4½ tsp for 12"

    tab.click("Settle Chili")
    expect tab.is_visible("This is the amount for 4, which is how many the recipe serves.")
    expect tab.value("Chili") == "1½"
    tab.type("Chili", "1")
    expect tab.texts(css("dialog .alert"))
      == ["Ann called 3 tsp for 6 (1 tsp at this size) too little. You can still settle on this."]
    tab.type("Chili", "1½")
    expect tab.count(css("dialog .alert")) == 0
    tab.click("Write it in")
    expect tab.is_visible("Chili: settled at 1½ tsp for 4.") and tab.texts(amounts)[1] == "4½ tsp"
    expect open_for(home, home.relative(), "8").texts(amounts)[1] == "3 tsp"

    tab.click("Adjust Chili again")
    expect home.recipe().lines[1].is_adjusting and home.recipe().lines[1].amount == of("1½")
  })
}
