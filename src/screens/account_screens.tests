// Joining, signing in, and changing a name or a password.
import test_tabs { css, open_tab }
import server/scenarios { anonymous, checkpoint }
import ../account
import ../main { play }
import ../reset
import ../testing/people { address, join_by_form, joined, mailed_code, sign_in_by_form }

test "signing in takes the right password, which its owner can change" with scenarios, test_tabs {
  play(() => {
    (_, tab) = (joined("ann"), open_tab("/"))
    sign_in_by_form(tab, address("ann"), password: "a-wrong-one")
    expect tab.is_visible("Those details don't match an account.")
    sign_in_by_form(tab, address("ann"))
    tab.visit("/account")
    tab.type("Current password", "a-password")
    tab.type("New password", "another-password")
    tab.click("Change password")
    expect tab.is_visible("Your password has been changed.")
  })
}

test "an address with an accent can join by the form, and ask for a new password"
    with scenarios, test_tabs {
  play(() => {
    tab = open_tab("/")
    join_by_form(tab, "josé")
    expect tab.is_visible("Menu for josé")

    (other, since) = (open_tab("/forgot-password", browser: "phone"), checkpoint())
    other.type("Email", "josé@example.com")
    other.click("Send a link")
    expect not mailed_code(since, to: address("josé")).is_empty()
  })
}

test "someone changes the name that they go by" with scenarios, test_tabs {
  play(() => {
    tab = joined("Ann").open_tab("/account")
    tab.type("Your name", "Annie")
    tab.click("Change name")
    expect tab.is_visible("Menu for Annie")
  })
}

test "a visitor is shown an example, wherever they arrive, and so is someone who signs out"
    with scenarios, test_tabs {
  play(() => {
    expect open_tab(each("/", "/books/1/recipes/2")).texts(css(".next-time"))
      == ["Next time, try 3 tsp for 2"]
    tab = joined("Ann").open_tab("/")
    tab.click("Menu for Ann")
    tab.click("Sign out")
    expect tab.is_visible("How much chili?")
  })
}

test "a mailed link replaces a forgotten password, and works once" with scenarios, test_tabs {
  play(() => {
    (old_session, tab, since) = (joined("ann"), open_tab("/"), checkpoint())
    tab.click("Forgot your password?")
    tab.type("Email", "ann@example.com")
    tab.click("Send a link")
    code = mailed_code(since, to: address("ann"))

    tab.visit("/reset#{code}")
    tab.type("Password", "another-password")
    tab.click("Set password")
    tab.click("Sign in with it")
    sign_in_by_form(tab, address("ann"), password: "another-password")
    expect tab.is_visible("Your bookshelf")
    expect old_session.send(Server.account.my_name()) fails e and e.kind is :signed_out
    expect anonymous().send(Server.reset.set_password(code, "a-third-password")) fails _
  })
}
