import test_tabs { BrowserTab, css, wait }
import server/scenarios
import ../../src/account { signed_in }
import ../../src/main { play }
import ../../src/village { name_and_role, village }

// The chair's page, with Juma's dialog open.
fn at_jumas_dialog() -> BrowserTab {
  _ = village()
  tab = signed_in("chair").open_tab("/people")
  tab.click("Change Juma")
  tab
}

fn is_open(tab: BrowserTab) -> Bool { tab.count(css("dialog")) > 0 }
fn unsaved(tab: BrowserTab) -> List<Text> { tab.texts(css(".unsaved")) }

const name_unsaved = "The new name isn't saved yet."
const role_unsaved = "The new role isn't saved yet."

test "saving a name doesn't drop a change of role, nor the other way round"
    with scenarios, test_tabs {
  (first, left, second) =
    each(("Save name", role_unsaved, "Save role"), ("Save role", name_unsaved, "Save name"))
  play(() => {
    tab = at_jumas_dialog()
    tab.type("Name", "Juma Omar")
    tab.type("Role", "Grower")
    tab.click(first)
    expect is_open(tab) and unsaved(tab) == [left]
    tab.click(second)
    wait(5s)
    expect not is_open(tab) and name_and_role("Juma") == ("Juma Omar", :grower)
    expect not tab.screen().contains("saved")
  })
}

test "a name that's refused keeps the dialog open, with the reason" with scenarios, test_tabs {
  (first, second) = each(("Save name", "Save role"), ("Save role", "Save name"))
  play(() => {
    tab = at_jumas_dialog()
    tab.type("Name", "Asha")
    tab.type("Role", "Grower")
    tab.click(first)
    tab.click(second)
    expect is_open(tab) and unsaved(tab) == [name_unsaved] and tab.value("Name") == "Asha"
    expect tab.has_text(css("dialog"), "Someone already has that name.")
    expect name_and_role("Juma") == ("Juma", :grower)
  })
}
