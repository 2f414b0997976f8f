import test_server
import test_tabs { BrowserTab, css, wait }
import server/scenarios
import ../../src/main { play }
import ../../src/village { village }
import ../../src/villagers { change_role, name_and_role, signed_in }

// The chair's page, with Juma's dialog open.
fn at_jumas_dialog() -> BrowserTab {
  _ = village()
  tab = signed_in("chair").open_tab("/people")
  tab.click("Change Juma")
  tab
}

fn is_open(tab: BrowserTab) -> Bool { tab.count(css("dialog")) > 0 }
fn unsaved(tab: BrowserTab) -> List<Text> { tab.texts(css("dialog small.muted")) }

const name_unsaved = "The new name isn't saved yet."
const role_unsaved = "The new role isn't saved yet."

test "saving a name doesn't drop a change of role, nor the other way round"
    with scenarios, test_tabs {
  presses_enter = each(false, true)
  play(() => {
    tab = at_jumas_dialog()
    tab.type("Name", "Juma Omar")
    tab.type("Role", "Grower")
    if presses_enter { tab.press_in("Name", "enter") } else { tab.click("Save") }
    wait(5s)
    expect not is_open(tab) and name_and_role("Juma") == ("Juma Omar", :grower)
    expect not tab.screen().contains("saved")
  })
}

test "a name that's refused keeps the dialog open, with the reason" with scenarios, test_tabs {
  play(() => {
    tab = at_jumas_dialog()
    tab.type("Name", "Asha")
    tab.type("Role", "Grower")
    tab.click("Save")
    expect is_open(tab) and unsaved(tab) == [name_unsaved, role_unsaved]
    expect tab.value("Name") == "Asha" and name_and_role("Juma") == ("Juma", :storekeeper)
    expect tab.has_text(css(".field-error"), "Someone already has that name.")

    tab.type("Name", "Juma")
    tab.click("Save")
    expect not is_open(tab) and name_and_role("Juma") == ("Juma", :grower)
    expect not tab.screen().contains("saved")
  })
}

test "if a save doesn't get through, the dialog says what's still unsaved"
    with scenarios, test_tabs {
  play(() => {
    tab = at_jumas_dialog()
    tab.type("Name", "Juma  Omar ")
    tab.type("Role", "Grower")
    tab.set_network(:lost_request(test_server.every_time))
    tab.click("Save")
    wait(2m)
    expect name_and_role("Juma") == ("Juma", :storekeeper)
    expect unsaved(tab) == [name_unsaved, role_unsaved]
      and tab.count(css("dialog .form-error")) == 1
    tab.set_network(:ok)
    tab.click("Save")
    expect not is_open(tab) and name_and_role("Juma") == ("Juma Omar", :grower)
  })
}

test "a save doesn't undo a role that another chair has just given" with scenarios, test_tabs {
  has_heard = each(false, true)
  play(() => {
    store = village()
    tab = signed_in("chair").open_tab("/people")
    tab.click("Change Juma")
    tab.type("Role", "Grower")
    if not has_heard { tab.set_network(:offline) }
    change_role(store.juma, :storekeeper, :chair)
    if has_heard { wait(5s) }
    tab.click("Save")
    tab.set_network(:ok)
    wait(10s)
    expect is_open(tab) and name_and_role("Juma") == ("Juma", :chair)
  })
}

table NewName | typed: Str    | reads: Str {
  unchanged   | "Juma"        | "Juma"
  longer      | "Juma Omar"   | "Juma Omar"
  spaced      | "Juma  Omar " | "Juma Omar"
  taken       | "Asha"        | "Asha"
  blank       | ""            | ""
}

table NewRole | label: Str {
  grower      | "Grower"
  storekeeper | "Storekeeper"
  chair       | "Chair"
}

type Press = save | enter_in_name | slow_save | lost_reply | new_code

data Turn { name: NewName?, role: NewRole?, press: Press }

type Turns = List<Turn> where it.size <= 4

test "whatever is pressed, a person's dialog only goes once all that's in it is saved" (
  turns: Turns,
) with scenarios, test_tabs {
  set_time_limit(5m)
  play(() => {
    tab = at_jumas_dialog()
    var name = NewName.unchanged, role = NewRole.storekeeper
    for turn in turns {
      if turn.name is some(typed) {
        name = typed
        tab.type("Name", name.typed)
      }

      if turn.role is some(chosen) {
        role = chosen
        tab.type("Role", role.label)
      }

      match turn.press {
        :save => tab.click("Save")
        :enter_in_name => tab.press_in("Name", "enter")
        :slow_save | :lost_reply => {
          tab.set_network(
            if turn.press is :slow_save { :late_reply(1s) } else { :lost_reply(1) },
            optional: true,
          )
          tab.click("Save")
          tab.set_network(:ok)
        }
        :new_code => if not tab.is_disabled("New code") {
          tab.click("New code")
          tab.click("Make a code")
        }
      }

      wait(10s)
      (saved_name, saved_role) = name_and_role("Juma")
      (has_name, has_role) = (saved_name == name.reads, saved_role.name == role.name)
      if not tab.is_visible("Save") {
        expect has_name and has_role and not tab.screen().contains("saved")
        return
      }

      expect has_name or unsaved(tab).has(name_unsaved)
      expect has_role != unsaved(tab).has(role_unsaved)
    }
  })
}
