import test_tabs { css, role }
import server/scenarios
import ../../src/main { play }
import ../../src/stores { with_the_wrong_name }
import ../../src/village { Village }
import ../../src/villagers { added }

// Several names begin or end with another, and each grower has a weight of her own.
fn with_namesakes() -> Village {
  store = with_the_wrong_name()
  store.deliver(added("Asha Juma"), 61)
  store.deliver(added("Asha Juma Ali"), 62)
  store.deliver(added("Juma Ali"), 63)
  store
}

table Gap  | typed: Str {
  nothing  | ""
  space    | " "
  double   | "  "
  no_break | "\u{a0}"
}

// Who is offered, and the weight of whoever is picked by Enter or by going on to the next field.
table Typed     | text: Str       | offered: Str                               | on_enter: Str | on_leaving: Str {
  first_name    | "asha"          | "Asha, Asha Juma, Asha Juma Ali"           | "135.00"      | "135.00"
  two_names     | "asha juma"     | "Asha Juma, Asha Juma Ali"                 | "61.00"       | "61.00"
  end_of_others | "Juma Ali"      | "Asha Juma Ali, Juma Ali"                  | "63.00"       | "63.00"
  keepers       | "juma"          | "Asha Juma, Asha Juma Ali, Juma, Juma Ali" | "0.00"        | "0.00"
  three_names   | "Asha Juma Ali" | "Asha Juma Ali"                            | "62.00"       | "62.00"
  unfinished    | "asha ju"       | "Asha Juma, Asha Juma Ali"                 | "61.00"       | ""
  nobodys       | "ali asha"      | ""                                         | ""            | ""
}

test "extra spaces change neither who is offered nor who is picked" (
  typed: Typed,
  before: Gap,
  between: Gap,
  after: Gap,
  presses_enter: Bool,
) with scenarios, test_tabs {
  set_time_limit(5m)
  play(() => {
    tab = with_namesakes().juma.client.open_tab("/desk")
    tab.type("Grower", "{before.typed}{typed.text.replace(" ", " {between.typed}")}{after.typed}")
    expect tab.texts(role(:option)).join(", ") == typed.offered
    tab.press_in("Grower", if presses_enter { "enter" } else { "tab" })
    weight = if presses_enter { typed.on_enter } else { typed.on_leaving }
    expect tab.texts(css(".desk form p.muted")).join("")
      == if weight.is_empty() { "" } else { "Has {weight} kg in the store." }
  })
}

type Form = delivery | sale | amendment | forgotten

test "every form that names a grower ignores extra spaces" with scenarios, test_tabs {
  set_time_limit(3m)
  form = each(Form.delivery, :sale, :amendment, :forgotten)
  play(() => {
    tab = with_namesakes().juma.client.open_tab("/desk")
    for (text, name) in [("Asha ", "Asha"), (" juma  ali ", "Juma Ali")] {
      tab.visit(match form {
        :delivery | :sale => "/desk"
        :amendment => "/book"
        :forgotten => "/reweighings/1"
      })

      match form {
        :delivery => {}
        :sale => tab.click("Sale")
        :amendment => tab.click("Amend line 3")
        :forgotten => tab.click("Add a forgotten entry")
      }

      tab.type("Grower", text)
      tab.press_in("Grower", "enter")
      if form is :delivery | :sale {
        tab.type("Weight in kg", "40")
        tab.click("Record {form.name}")
        expect tab.texts(css(".entries li a"))[0] == name
      } else {
        tab.type("The right weight, in kg", "40")
        tab.type("What was wrong?", "A slip")
        tab.click("See its effect")
        expect tab.texts(css(".versions dd"))[1] == "{name} · 40.00 kg"
      }
    }
  })
}
