import test_tabs { BrowserTab, open_tab }
import server/scenarios { TestClient, anonymous, as_user }
import ./main { play }
import ./people { added }

// The settings in `play` add a chair, who is `signed_in("chair")`.
pub fn signed_in(login: Str) -> TestClient {
  as_user(login).with_login(anonymous().post_call(Server.account.sign_in(login, "a-password")))
}

fn sign_in_by_form(tab: BrowserTab, login: Str, password: Str) {
  tab.type("Phone number or username", login)
  tab.type("Password", password)
  tab.click("Sign in")
}

test "signing in takes the right password, which its owner can change" with scenarios, test_tabs {
  play(() => {
    (_, tab) = (added("Asha"), open_tab("/"))
    sign_in_by_form(tab, "asha", "a-wrong-one")
    expect tab.is_visible("Those details don't match an account.")
    sign_in_by_form(tab, "asha", "a-password")
    tab.visit("/account")
    tab.type("Current password", "a-password")
    tab.type("New password", "another-password")
    tab.click("Change password")
    expect tab.is_visible("Your password has been changed.")
  })
}

test "a grower uses her code once, and signs in with her phone number" with scenarios, test_tabs {
  play(() => {
    code = signed_in("chair").send(Server.people.add("Asha", "0777 123 456", :grower))
    tab = open_tab("/")
    tab.click("I have a code from the chair")
    tab.type("Code", "aaaa-bbbb-cccc-dddd")
    tab.type("Choose a password", "a-password")
    tab.click("Set password")
    expect tab.is_visible(
      "That code is wrong, used or over a week old. Ask the chair for a new one."
    )
    tab.type("Code", code)
    tab.click("Set password")
    tab.click("Sign in with it")
    sign_in_by_form(tab, "+255 777 123456", "a-password")
    tab.click("Your account")
    expect tab.is_visible("Grower")
    tab.click("Sign out")
    expect tab.is_visible("Sign in")
    expect anonymous().send(Server.account.use_code(code, "a-third-password")) fails _
  })
}

test "a server starts with no settings, and says that it needs a chair" with scenarios, test_tabs {
  scenarios.run(main.main, () => {
    expect open_tab("/").has_text(test_tabs.css(".alert"), "This store has no chair yet")
  })
}

test "a first chair whose number was set with its country code can sign in" with scenarios {
  login = "+255777123456"
  scenarios.run(main.main, settings: ["CHAIR_LOGIN={login}", "CHAIR_PASSWORD=a-password"], () => {
    expect signed_in(login).send(Server.account.me()).role is :chair
  })
}

test "a grower who was added with +255 can sign in without it" with scenarios {
  play(() => {
    code = signed_in("chair").send(Server.people.add("Asha", "+255 777 123 456", :grower))
    anonymous().send(Server.account.use_code(code, "a-password"))
    expect signed_in("777 123 456").send(Server.account.me()).name == "Asha"
  })
}
