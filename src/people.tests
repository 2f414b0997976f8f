import test_tabs { css }
import server/scenarios { TestClient, anonymous }
import ./account
import ./main { play }
import ./roles { Role }
import ./villagers { change_role, added, member, signed_in }

test "the chair changes someone's role, and blocks them" with scenarios {
  play(() => {
    (chair, asha) = (signed_in("chair"), added("Asha", :chair))
    expect asha.client.send(Server.people.list()).size == 2
    change_role(asha, :chair, :grower)
    expect asha.client.send(Server.people.list()) fails e and e.kind is :forbidden
    chair.send(Server.people.set_blocked(asha.id, true))
    expect asha.client.send(Server.account.me()) fails e and e.kind is :signed_out
  })
}

test "the storekeeper can't make up a grower, or get anyone's code" with scenarios {
  play(() => {
    (keeper, asha) = (added("Juma", :storekeeper).client, added("Asha"))
    expect keeper.send(Server.people.add("Ghost", "ghost", :grower)) fails e
      and e.kind is :forbidden
    expect keeper.send(Server.people.new_code(asha.id)) fails e and e.kind is :forbidden
    expect keeper.send(Server.people.set_blocked(asha.id, true)) fails e and e.kind is :forbidden
  })
}

test "a chair can block another, even the first, but not herself" with scenarios {
  play(() => {
    (asha, first) = (added("Asha", :chair), member("chair"))
    asha.client.send(Server.people.set_blocked(first.id, true))
    expect first.client.send(Server.people.list()) fails e and e.kind is :signed_out
    expect asha.client.send(Server.people.set_blocked(asha.id, true)) fails e
      and e.kind is :forbidden
    expect asha.client.send(
      Server.people.set_role(asha.id, Edit.of(Role.chair, Role.grower))
    ) fails e and e.kind is :forbidden
  })
}

test "a chair can change her own name, but not her role along with it" with scenarios {
  play(() => {
    (asha, was) = (added("Asha", :chair), Details { name: "Asha", role: :chair })
    both = Edit.of(was, Details { name: "Asha Haji", role: :grower })
    expect asha.client.send(Server.people.update(asha.id, both)) fails e and e.kind is :forbidden
    name = Edit.of(was, Details { ..was, name: " Asha  Haji" })
    expect asha.client.send(Server.people.update(asha.id, name)).name == "Asha Haji"
  })
}

test "a new code ends the old password, and keeps the role" with scenarios {
  role = each(Role.grower, Role.storekeeper, Role.chair)
  play(() => {
    asha = added("Asha", role)
    code = signed_in("chair").send(Server.people.new_code(asha.id))
    expect asha.client.send(Server.account.me()) fails e and e.kind is :signed_out
    expect anonymous().send(Server.account.sign_in("asha", "a-password")) fails _
    anonymous().send(Server.account.use_code(code, "a-password"))
    me = signed_in("asha").send(Server.account.me())
    expect me.id == asha.id and me.role == role
  })
}

test "no two people share a name or a login" with scenarios {
  play(() => {
    chair = signed_in("chair")
    _ = chair.send(Server.people.add("Asha", "0777123456", :grower))
    expect chair.send(Server.people.add(" ASHA ", "other", :grower)) fails e and e.field == "name"
    expect chair.send(Server.people.add("Zuhura", "+255 777 123 456", :grower)) fails e
      and e.field == "login"
    expect chair.send(Server.people.list()).size == 2
  })
}

test "a second space doesn't make another name" with scenarios {
  play(() => {
    chair = signed_in("chair")
    _ = chair.send(Server.people.add("Asha Haji", "asha", :grower))
    expect chair.send(Server.people.add("Asha  Haji", "other", :grower)) fails e
      and e.field == "name"
  })
}

type Place = Int where 0 <= it <= 12

// What a phone's keyboard, or a name that's pasted from a message, may do to it.
table Gap  | typed: Str {
  plain    | " "
  double   | "  "
  no_break | "\u{a0}"
  thin     | "\u{2009}"
  tab      | "\t"
  new_line | "\n"
}

table Unseen  | typed: Str {
  nothing     | ""
  zero_width  | "\u{200b}"
  soft_hyphen | "\u{ad}"
  direction   | "\u{202a}"
  filler      | "\u{3164}"
  control     | "\u{1}"
}

data Typing { gap: Gap, unseen: Unseen, place: Place, is_shouted: Bool, is_curly: Bool }

fn Typing.name(self) -> Text {
  plain = if @is_shouted { "ASHA NG'OMBE" } else { "Asha Ng'ombe" }
  "{plain[..@place]}{@unseen.typed}{plain[@place..]}"
    .replace(" ", @gap.typed)
    .replace("'", if @is_curly { "’" } else { "'" })
}

// The page only calls `update`.
type Route = update | rename

// Returns the name as it was saved.
fn Route.save(self, chair: TestClient, person: Person, name: Name) -> Name {
  was = Details { name: person.name, role: person.role }
  match self {
    :update =>
      chair.send(Server.people.update(person.id, Edit.of(was, Details { ..was, name }))).name
    :rename => chair.send(Server.people.rename(person.id, Edit.of(was.name, name)))
  }
}

test "names that read the same are one name, however each is typed" (first: Typing, second: Typing)
    with scenarios {
  set_time_limit(2m)
  route = each(Route.update, :rename)
  play(() => {
    chair = signed_in("chair")
    _ = chair.send(Server.people.add(first.name(), "asha", :grower))
    expect chair.send(Server.people.add(second.name(), "other", :grower)) fails e
      and e.field == "name"

    _ = chair.send(Server.people.add("Asha Ngombe", "other", :grower))
    [_, asha, other] = chair.send(Server.people.list()) else panic("two were added")
    expect route.save(chair, other, second.name()) fails e and e.field == "name"

    // She's saved as she reads, so that a search finds her.
    saved = route.save(chair, asha, second.name())
    expect saved == Typing { ..second, gap: :plain, unseen: :nothing }.name()
  })
}

test "a name that shows nothing is refused" with scenarios {
  play(() => {
    for unseen in Unseen.all {
      expect signed_in("chair")
          .send(Server.people.add("\u{3164} {unseen.typed}", "asha", :grower)) fails e
        and e.field == "name"
    }
  })
}

// ## Through the page

test "the chair adds a storekeeper, reads out her code, and changes her account"
    with scenarios, test_tabs {
  play(() => {
    tab = signed_in("chair").open_tab("/people")
    expect tab.is_visible("Add a storekeeper. Nobody else can write in the book.")
    tab.click("Add someone")
    tab.type("Name", "Asha")
    tab.type("Phone number or username", "0777 123456")
    tab.type("Role", "Storekeeper")
    tab.click("Add")
    anonymous().send(Server.account.use_code(tab.texts(css(".code"))[0], "a-password"))
    tab.click("Done")
    expect tab.texts(css(".list small")) == ["Storekeeper · 0777123456", "Chair · chair"]
    expect not tab.is_visible("Add a storekeeper. Nobody else can write in the book.")

    tab.click("Change Asha")
    tab.type("Name", "Asha Haji")
    tab.click("Save")
    tab.click("Change Asha Haji")
    tab.type("Role", "Grower")
    tab.click("Save")
    me = signed_in("0777123456").send(Server.account.me())
    expect me.name == "Asha Haji" and me.role == :grower

    tab.click("Change Asha Haji")
    tab.click("New code")
    tab.click("Make a code")
    anonymous().send(Server.account.use_code(tab.texts(css(".code"))[0], "a-password"))
    tab.click("Done")
    tab.click("Change Asha Haji")
    tab.click("Block signing in")
    expect tab.is_visible("Blocked")
  })
}

test "a login that can't be used is refused in words" with scenarios {
  play(() => {
    for login in ["", " ", "a/b", "x".repeat(65)] {
      expect signed_in("chair").send(Server.people.add("Asha", login, :grower)) fails e
        and e.kind is :invalid
        and e.field == "login"
    }
  })
}
