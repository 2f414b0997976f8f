import test_tabs { BrowserTab, open_tab }
import server/scenarios { anonymous }
import ./main { play }
import ./people
import ./villagers { added, signed_in }

fn sign_in_by_form(tab: BrowserTab, login: Str, password: Str) {
  tab.type("Phone number or username", login)
  tab.type("Password", password)
  tab.click("Sign in")
}

test "signing in takes the right password, which its owner can change" with scenarios, test_tabs {
  play(() => {
    (_, tab) = (added("Asha"), open_tab("/"))
    sign_in_by_form(tab, "asha", "a-wrong-one")
    expect tab.is_visible("Those details don't match an account.")
    sign_in_by_form(tab, "asha", "a-password")
    tab.visit("/account")
    tab.type("Current password", "a-password")
    tab.type("New password", "another-password")
    tab.click("Change password")
    expect tab.is_visible("Your password has been changed.")
  })
}

test "a grower uses her code once, and signs in with her phone number" with scenarios, test_tabs {
  play(() => {
    code = signed_in("chair").send(Server.people.add("Asha", "0777 123 456", :grower))
    tab = open_tab("/")
    tab.click("I have a code from the chair")
    tab.type("Code", "aaaa-bbbb-cccc-dddd")
    tab.type("Choose a password", "a-password")
    tab.click("Set password")
    expect tab.is_visible(
      "That code is wrong, used or over a week old. Ask the chair for a new one."
    )
    tab.type("Code", code)
    tab.click("Set password")
    tab.click("Sign in with it")
    sign_in_by_form(tab, "+255 777 123456", "a-password")
    tab.click("Your account")
    expect tab.is_visible("Grower")
    tab.click("Sign out")
    expect tab.is_visible("Sign in")
    expect anonymous().send(Server.account.use_code(code, "a-third-password")) fails _
  })
}

test "a server starts with no settings, and says that it needs a chair" with scenarios, test_tabs {
  scenarios.run(main.main, () => {
    expect open_tab("/").has_text(test_tabs.css(".alert"), "This store has no chair yet")
  })
}

test "a first chair whose number was set with its country code can sign in" with scenarios {
  login = "+255777123456"
  scenarios.run(main.main, settings: ["CHAIR_LOGIN={login}", "CHAIR_PASSWORD=a-password"], () => {
    expect signed_in(login).send(Server.account.me()).role is :chair
  })
}

test "a grower who was added with +255 can sign in without it" with scenarios {
  play(() => {
    code = signed_in("chair").send(Server.people.add("Asha", "+255 777 123 456", :grower))
    anonymous().send(Server.account.use_code(code, "a-password"))
    expect signed_in("777 123 456").send(Server.account.me()).name == "Asha"
  })
}

table Prefix       | typed: Str {
  nothing          | ""
  zero             | "0"
  code             | "255"
  plus_code        | "+255"
  dialed_code      | "00255"
  code_and_zero    | "+255 0"
  zero_in_brackets | "+255 (0)"
}

table Divider   | typed: Str          | is_plain: Bool {
  nothing       | ""                  | true
  space         | " "                 | true
  hyphen        | "-"                 | true
  dot           | "."                 | true
  no_break      | "\u{a0}"            | false
  pasted_hyphen | "\u{2011}"          | false
  unseen_marks  | "\u{202c} \u{202a}" | false
}

data Writing { prefix: Prefix, divider: Divider }

fn Writing.of(self, groups: [Str]) -> Text { "{@prefix.typed}{groups.join(@divider.typed)}" }

test "a phone number is one login, however it's written each time" (
  saved: Writing,
  typed: Writing,
  is_first_chair: Bool,
) with scenarios {
  set_time_limit(2m)
  (number, next_number) = (["777", "123", "456"], ["777", "123", "457"])

  // The server doesn't start, and says why, if CHAIR_LOGIN has a character that can't be seen.
  is_set = is_first_chair and saved.divider.is_plain
  chairs: Text = if is_set { saved.of(number) } else { "chair" }
  scenarios.run(main.main, settings: ["CHAIR_LOGIN={chairs}", "CHAIR_PASSWORD=a-password"], () => {
    chair = signed_in(chairs)
    if not is_set {
      code = chair.send(Server.people.add("Asha", saved.of(number), :grower))
      anonymous().send(Server.account.use_code(code, "a-password"))
    }

    expect signed_in(typed.of(number)).send(Server.account.me()).name
      == if is_set { "Mwenyekiti" } else { "Asha" }
    expect chair.send(Server.people.add("Zuhura", typed.of(number), :grower)) fails e
      and e.message.contains("already signs in")
    expect anonymous().send(Server.account.sign_in(typed.of(next_number), "a-password")) fails _
    _ = chair.send(Server.people.add("Zuhura", typed.of(next_number), :grower))
  })
}

test "if CHAIR_LOGIN repeats a grower's number, each signs in with her own spelling"
    with scenarios {
  play(() => {
    code = signed_in("chair").send(Server.people.add("Asha", "0777123456", :grower))
    anonymous().send(Server.account.use_code(code, "a-password"))
    scenarios.kill()
    scenarios.start(["CHAIR_LOGIN=+255777123456", "CHAIR_PASSWORD=a-password"])
    expect signed_in("+255777123456").send(Server.account.me()).name == "Mwenyekiti 2"
    expect signed_in("0777 123 456").send(Server.account.me()).name == "Asha"
  })
}
