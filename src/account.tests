import test_tabs { css, open_tab }
import server/scenarios { anonymous, checkpoint }
import ./main { play }
import ./testing/people { address, join_by_form, joined, mailed_code, post_join, sign_in_by_form }

test "signing in takes the right password, which its owner can change" with scenarios, test_tabs {
  play(() => {
    (_, tab) = (joined("ann"), open_tab("/"))
    sign_in_by_form(tab, address("ann"), password: "a-wrong-one")
    expect tab.is_visible("Those details don't match an account.")
    sign_in_by_form(tab, address("ann"))
    tab.visit("/account")
    tab.type("Current password", "a-password")
    tab.type("New password", "another-password")
    tab.click("Change password")
    expect tab.is_visible("Your password has been changed.")
  })
}

test "nobody joins without the code that was mailed to their address" with scenarios {
  play(() => {
    since = checkpoint()
    _ = post_join("ann", address("ann"), none)
    code = mailed_code(since, to: address("ann"))
    expect post_join("bo", address("bo"), code).contains("That code is wrong")
    expect anonymous().send(Server.account.sign_in("bo@example.com", "a-password")) fails _
  })
}

test "an address with an accent can join by the form, and ask for a new password"
    with scenarios, test_tabs {
  play(() => {
    tab = open_tab("/")
    join_by_form(tab, "josé")
    expect tab.is_visible("Menu for josé")

    (other, since) = (open_tab("/forgot-password", browser: "phone"), checkpoint())
    other.type("Email", "josé@example.com")
    other.click("Send a link")
    expect not mailed_code(since, to: address("josé")).is_empty()
  })
}

test "someone changes the name that they go by" with scenarios, test_tabs {
  play(() => {
    tab = joined("Ann").open_tab("/account")
    tab.type("Your name", "Annie")
    tab.click("Change name")
    expect tab.is_visible("Menu for Annie")
  })
}

test "a visitor is shown an example, wherever they arrive, and so is someone who signs out"
    with scenarios, test_tabs {
  play(() => {
    expect open_tab(each("/", "/books/1/recipes/2")).texts(css(".next-time"))
      == ["Next time, try 3 tsp for 2"]
    tab = joined("Ann").open_tab("/")
    tab.click("Menu for Ann")
    tab.click("Sign out")
    expect tab.is_visible("How much chili?")
  })
}
