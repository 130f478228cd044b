// Steps that nobody planned, on a meal's page, a recipe's and the editor.
import test_tabs
import server/scenarios
import ../main { play }
import ../testing/kitchen { dine, kitchen }

test "clicking about at random breaks nothing" with scenarios, test_tabs {
  set_time_limit(5m)
  play(() => {
    home = kitchen()
    meal = dine(home, "1", :too_little, none)
    screen = each("meals/{meal}", "recipes/{home.chili}", "recipes/{home.chili}/edit")
    home.ann.open_tab("/books/{home.book}/{screen}").run_random_steps(60)
  })
}
