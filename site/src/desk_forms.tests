import test_tabs { BrowserTab, css, role }
import server/scenarios
import ../../src/main { play }
import ../../src/people { added }
import ../../src/village { Village, with_the_wrong_name }

// Several names begin or end with another, and each grower has a weight of her own.
fn with_namesakes() -> Village {
  store = with_the_wrong_name()
  store.deliver(added("Asha Juma"), 61)
  store.deliver(added("Asha Juma Ali"), 62)
  store.deliver(added("Juma Ali"), 63)
  store
}

table Gap  | typed: Str {
  nothing  | ""
  space    | " "
  double   | "  "
  no_break | "\u{a0}"
}

table Typed     | text: Str       | whose: Str {
  first_name    | "asha"          | "Has 135.00 kg in the store."
  two_names     | "asha juma"     | "Has 61.00 kg in the store."
  end_of_others | "Juma Ali"      | "Has 63.00 kg in the store."
  keepers       | "juma"          | "Has 0.00 kg in the store."
  three_names   | "Asha Juma Ali" | "Has 62.00 kg in the store."
  unfinished    | "asha ju"       | ""
  nobodys       | "ali asha"      | ""
}

// Who is offered, and then who is picked by Enter or by going on to the next field.
fn choose(tab: BrowserTab, text: Str, presses_enter: Bool) -> (List<Text>, Text) {
  tab.type("Grower", text)
  offered = tab.texts(role(:option))
  if presses_enter { tab.press_in("Grower", "enter") } else { tab.click("Weight in kg") }
  (offered, tab.texts(css(".desk form p.muted")).join(""))
}

test "extra spaces change neither who is offered nor who is picked" (
  typed: Typed,
  before: Gap,
  between: Gap,
  after: Gap,
  presses_enter: Bool,
) with scenarios, test_tabs {
  set_time_limit(5m)
  play(() => {
    keeper = with_namesakes().juma.client
    plain = choose(keeper.open_tab("/desk"), typed.text, presses_enter)
    if not typed.whose.is_empty() { expect plain.1 == typed.whose }
    spaced = "{before.typed}{typed.text.replace(" ", " {between.typed}")}{after.typed}"
    expect choose(keeper.open_tab("/desk"), spaced, presses_enter) == plain
  })
}

type Form = delivery | sale | amendment | forgotten

test "every form that names a grower ignores extra spaces" with scenarios, test_tabs {
  set_time_limit(3m)
  form = each(Form.delivery, :sale, :amendment, :forgotten)
  play(() => {
    tab = with_namesakes().juma.client.open_tab("/desk")
    for (text, name) in [("Asha ", "Asha"), (" juma  ali ", "Juma Ali")] {
      tab.visit(match form {
        :delivery | :sale => "/desk"
        :amendment => "/book"
        :forgotten => "/reweighings/1"
      })

      match form {
        :delivery => {}
        :sale => tab.click("Sale")
        :amendment => tab.click("Amend line 3")
        :forgotten => tab.click("Add a forgotten entry")
      }

      tab.type("Grower", text)
      tab.press_in("Grower", "enter")
      if form is :delivery | :sale {
        tab.type("Weight in kg", "40")
        tab.click("Record {form.name}")
        expect tab.texts(css(".entries li a"))[0] == name
      } else {
        tab.type("The right weight, in kg", "40")
        tab.type("What was wrong?", "A slip")
        tab.click("See its effect")
        expect tab.texts(css(".versions dd"))[1] == "{name} · 40.00 kg"
      }
    }
  })
}
