import test_tabs { BrowserTab, css, wait }
import server/scenarios
import ../../src/account { signed_in }
import ../../src/main { play }
import ../../src/village { name_and_role, village }

// The chair's page, with Juma's dialog open.
fn at_jumas_dialog() -> BrowserTab {
  _ = village()
  tab = signed_in("chair").open_tab("/people")
  tab.click("Change Juma")
  tab
}

fn is_open(tab: BrowserTab) -> Bool { tab.count(css("dialog")) > 0 }
fn unsaved(tab: BrowserTab) -> List<Text> { tab.texts(css(".unsaved")) }

const name_unsaved = "The new name isn't saved yet."
const role_unsaved = "The new role isn't saved yet."

test "saving a name doesn't drop a change of role, nor the other way round"
    with scenarios, test_tabs {
  (first, left, second) =
    each(("Save name", role_unsaved, "Save role"), ("Save role", name_unsaved, "Save name"))
  play(() => {
    tab = at_jumas_dialog()
    tab.type("Name", "Juma Omar")
    tab.type("Role", "Grower")
    tab.click(first)
    expect is_open(tab) and unsaved(tab) == [left]
    tab.click(second)
    wait(5s)
    expect not is_open(tab) and name_and_role("Juma") == ("Juma Omar", :grower)
    expect not tab.screen().contains("saved")
  })
}

test "a name that's refused keeps the dialog open, with the reason" with scenarios, test_tabs {
  (first, second) = each(("Save name", "Save role"), ("Save role", "Save name"))
  play(() => {
    tab = at_jumas_dialog()
    tab.type("Name", "Asha")
    tab.type("Role", "Grower")
    tab.click(first)
    tab.click(second)
    expect is_open(tab) and unsaved(tab) == [name_unsaved] and tab.value("Name") == "Asha"
    expect tab.has_text(css("dialog"), "Someone already has that name.")
    expect name_and_role("Juma") == ("Juma", :grower)
  })
}

table NewName | typed: Str    | reads: Str {
  unchanged   | "Juma"        | "Juma"
  longer      | "Juma Omar"   | "Juma Omar"
  spaced      | "Juma  Omar " | "Juma Omar"
  taken       | "Asha"        | "Asha"
  blank       | ""            | ""
}

table NewRole | label: Str {
  grower      | "Grower"
  storekeeper | "Storekeeper"
  chair       | "Chair"
}

// A role may be chosen while a slow reply to the name is on its way.
type Press = name | enter_in_name | role | slow_name(NewRole) | new_code

data Turn { name: NewName?, role: NewRole?, press: Press }

type Turns = List<Turn> where it.size <= 4

test "whatever is pressed, the dialog only goes once all that's in it is saved" (turns: Turns)
    with scenarios, test_tabs {
  set_time_limit(5m)
  play(() => {
    tab = at_jumas_dialog()
    var name = NewName.unchanged, role = NewRole.storekeeper
    for turn in turns {
      if turn.name is some(typed) {
        name = typed
        tab.type("Name", name.typed)
      }

      if turn.role is some(chosen) {
        role = chosen
        tab.type("Role", role.label)
      }

      match turn.press {
        :name => tab.click("Save name")
        :enter_in_name => tab.press_in("Name", "enter")
        :role => tab.click("Save role")
        :slow_name(chosen) => {
          tab.set_network(:late_reply(1s), optional: true)
          tab.click("Save name")
          role = chosen
          tab.type("Role", role.label)
          tab.set_network(:ok)
        }
        :new_code => if not tab.is_disabled("New code") {
          tab.click("New code")
          tab.click("Make a code")
        }
      }

      wait(3s)
      (saved_name, saved_role) = name_and_role("Juma")
      (has_name, has_role) = (saved_name == name.reads, saved_role.name == role.name)
      if not tab.is_visible("Save name") {
        expect has_name and has_role and not tab.screen().contains("saved")
        return
      }

      expect has_name or unsaved(tab).has(name_unsaved)
      expect has_role != unsaved(tab).has(role_unsaved)
    }
  })
}
