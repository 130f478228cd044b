// A recipe's page, and its Cook for.
import test_tabs { css }
import server/private_rows { Private }
import server/scenarios { kill, start, stored_rows }
import ../../share/amount { of }
import ../../share/recipe { Recipe }
import ../family
import ../main { play, settings_for_mail }
import ../state { SavedRecipe }
import ../testing/kitchen { chili, dine, kitchen, twin, with_stock }
import ../testing/old_books { main_after }
import ../testing/tabs { amounts, method_warning, open_editor, open_for }

test "a relative reads the ingredients, times and steps, with nothing to change"
    with scenarios, test_tabs {
  play(() => {
    tab = kitchen().relative().open_tab("/")
    expect tab.is_visible("Adjusting: Chili · Simmering") and not tab.is_visible("Add a recipe")
    tab.click("Bean chili")
    expect tab.texts(css(".spread h2, .lines li, .method li")) == [
      "Ingredients",
      "400 g Beans",
      "1 tsp Chili Still being adjusted",
      "Salt",
      "Time and heat",
      "40 minutes Simmering Still being adjusted",
      "Method",
      "Fry the chili.",
      "Add the beans, and simmer.",
    ]
    expect tab.texts(css("main button, main a")) == ["Print"]
  })
}

test "a relative is turned away from the editor, and loses an open recipe when removed"
    with scenarios, test_tabs {
  play(() => {
    home = kitchen()
    tab = home.open_recipe(home.relative())
    tab.visit("{tab.address()}/edit")
    expect tab.is_visible("Only the two who keep this book can write in it.")
    tab.back()
    home.ann.send(
      Server.family.remove(home.book, home.ann.send(Server.family.list(home.book)).relatives[0].id)
    )
    expect scenarios.becomes_true(10s, () => tab.is_visible("That book isn't on your shelf."))
    expect not tab.screen().contains("Beans")
  })
}

test "unticking Still adjusting leaves the written amount for everyone, until it's ticked again"
    with scenarios, test_tabs {
  play(() => {
    home = kitchen()
    dine(home, "1", :too_much, :too_much)
    cy = home.relative()
    for (partners, relatives) in [
      ("1 tsp Chili", "1 tsp Chili"),
      ("½ tsp Chili Suggested in place of 1 tsp", "1 tsp Chili Still being adjusted"),
    ] {
      editor = open_editor(home)
      editor.click("Still adjusting 2")
      editor.click("Save the recipe")
      expect [home.ann, home.bo, cy].map(it => home.open_recipe(it).texts(css(".lines li"))[1])
        == [Text(partners), Text(partners), Text(relatives)]
    }
  })
}

// ## Cook for

const size = css(".cook-for p")

test "Cook for scales the ingredients on one page, and saves nothing" with scenarios, test_tabs {
  play(() => {
    home = with_stock()
    (his, saved) = (home.open_recipe(home.bo), stored_rows("recipes"))
    tab = home.open_recipe(if each(true, false) { home.ann } else { home.relative() })
    expect tab.value("Cook for") == "2" and tab.texts(size) == ["These amounts are for 2."]
    tab.type("Cook for", "6")
    expect tab.texts(css(".lines li")) == [
      "1200 g Beans",
      "3 tsp Chili Still being adjusted",
      "Salt",
      "1 cup Stock",
      "40 minutes Simmering Still being adjusted",
    ]
    expect tab.texts(size)
      == ["These amounts are for 6. The recipe serves 2. A bigger pot may take longer."]
    scenarios.wait(5s)
    expect his.value("Cook for") == "2" and his.texts(amounts)[0] == "400 g"
    expect stored_rows("recipes") == saved

    tab.type("Cook for", "1")
    expect tab.texts(amounts) == ["200 g", "½ tsp", "", "0.167 cup", "40 minutes"]
    expect tab.texts(size) == ["These amounts are for 1. The recipe serves 2."]
    tab.reload()
    expect tab.value("Cook for") == "2"
  })
}

test "Cook for takes only a whole number from 1 to 24" with scenarios, test_tabs {
  play(() => {
    home = with_stock()
    tab = open_for(home, home.ann, "24")
    for typed in ["0", "25", "2½", "2.5", "-1", ""] {
      tab.type("Cook for", typed)
      expect tab.has_text(size, "Enter a whole number from 1 to 24. These amounts are for 24.")
      expect tab.texts(amounts)[0] == "4800 g"
    }
  })
}

test "a size that takes a line past 9999 is refused, even if that comes of an edit"
    with scenarios, test_tabs {
  play(() => {
    home = with_stock()
    tab = open_for(home, if each(true, false) { home.bo } else { home.relative() }, "4")
    home.edit_recipe(it => it.lines[0].amount = of("5000"))
    refusal = "For 4, “Beans” would come to more than 9999 g."
    expect scenarios.becomes_true(
      5s,
      () => tab.texts(size) == ["{refusal} These amounts are for 2."],
    )
    tab.type("Cook for", "3")
    tab.press("enter")
    tab.type("Cook for", "4")
    expect tab.has_text(size, "{refusal} These amounts are for 3.")
    expect tab.texts(amounts)[0] == "7500 g"
  })
}

test "on a phone, Cook for and the ingredients come before the charts" with scenarios, test_tabs {
  play(() => {
    home = with_stock()
    tab = home.open_recipe(home.ann)
    width = each(390, 1_200)
    tab.resize(width, 800)
    tops = [".cook-for", ".spread", ".charts"].map(it => tab.bounding_box(css(it)).y)
    expect tops[0] < tops[1] and tops[0] < tops[2]
    expect (tops[1] < tops[2]) == (width == 390)
  })
}

test "printing follows Cook for, and says the size" with scenarios, test_tabs {
  play(() => {
    home = with_stock()
    tab = open_for(home, if each(true, false) { home.ann } else { home.relative() }, "6")
    tab.set_printing(true)
    expect tab.is_visible("1200 g") and not tab.is_visible("Cook for")
    expect tab.is_visible(
      "These amounts are for 6. The recipe serves 2. A bigger pot may take longer."
    )
  })
}

test "at another size, a line above the method says that it isn't scaled, in print too"
    with scenarios, test_tabs {
  play(() => {
    home = with_stock()
    tab = home.open_recipe(if each(true, false) { home.ann } else { home.relative() })
    for people in ["2", "6", "1", "2"] {
      tab.type("Cook for", people)
      expect tab.is_visible(method_warning) == (people != "2")
    }

    tab.type("Cook for", "6")
    tab.set_printing(true)
    expect tab.texts(css(".spread .alert, .method li"))[..2] == [method_warning, "Fry the chili."]
    expect tab.is_visible(method_warning)
  })
}

// ## In a book from an earlier version

fn main_with_two_chilis() -> u8 {
  saved = SavedRecipe { recipe: Recipe { ..chili(), lines: chili().lines + [twin] } }
  main_after((db, key, _) => db.recipes.put(key, Private(key.0, saved)))
}

test "a second line of one name asks for a name of its own, and can still be cooked"
    with scenarios, test_tabs {
  scenarios.run(main_with_two_chilis, settings: settings_for_mail(), () => {
    home = kitchen()
    dine(home, "1", none, :too_much)
    kill()
    start([])
    tab = home.open_recipe(home.ann)
    lines = tab.texts(css(".lines li"))
    expect lines[1] == "½ tsp Chili Suggested in place of 1 tsp"
    expect lines[3] == "1 tsp Chili Give this a name of its own to get a suggestion"
    expect home.open_recipe(home.relative()).texts(css(".lines li"))[3]
      == "1 tsp Chili Still being adjusted"
    tab.click("I cooked this")
    tab.click("Save the meal")
    expect tab.texts(css(".tried h2")) == ["Chili: ½ tsp", "Simmering: 40 minutes", "Chili: 1 tsp"]
  })
}
