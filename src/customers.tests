import test_tabs { css }
import server/scenarios { TestClient, becomes_true }
import ./account { joined, signed_in }
import ./main { play }
import ./people { id_of, invited }
import ./portal
import ./pull_yard { pull_yard }

// A customer, and someone who works for it.
pub type Firm { pub id: Text, pub clerk: TestClient, pub clerk_id: Text }

pub fn add_firm(boss: TestClient, name: Str, clerk_name: Str) -> Firm {
  with_clerk(boss, boss.send(Server.customers.add(name)), clerk_name)
}

pub fn with_clerk(boss: TestClient, id: Text, clerk_name: Str) -> Firm {
  clerk = joined(clerk_name)
  clerk_id = id_of(boss, clerk_name)
  _ = boss.send(Server.people.set_employer(clerk_id, Edit.of(none, some(id))))
  Firm { id, clerk, clerk_id }
}

test "a yardmaster adds a customer, renames it, and says who works for it"
    with scenarios, test_tabs {
  play(() => {
    newcomer = joined("ann").open_tab("/")
    expect newcomer.is_visible("You're nearly in")

    tab = signed_in("admin").open_tab("/customers")
    tab.click("Add a customer")
    tab.type("Company name", "Prairie Gran")
    tab.click("Add customer")
    tab.click("Rename Prairie Gran")
    tab.type("Company name", "Prairie Grain")
    tab.click("Save")

    tab.click("1 person is waiting")
    expect tab.is_visible("Not set yet")
    tab.click("Manage ann@example.com")
    tab.type(css("dialog select"), "Prairie Grain")
    tab.click("Save")
    expect not tab.is_visible("Not set yet")
    expect becomes_true(5s, () => newcomer.texts(css("h1")) == ["Prairie Grain"])

    tab.visit("/customers")
    expect tab.texts(css("tbody td"))[..3] == ["Prairie Grain", "0", "1"]
  })
}

test "two customers can't share a name" with scenarios {
  play(() => {
    boss = signed_in("admin")
    _ = boss.send(Server.customers.add("Prairie Grain"))
    other = boss.send(Server.customers.add("Delta Oil"))
    taken = "There's already a customer with that name."
    expect boss.send(Server.customers.add("prairie  grain")) fails e and e.message == taken
    expect boss.send(Server.customers.rename(other, Edit.of("Delta Oil", "Prairie Grain"))) fails e
      and e.message == taken
  })
}

test "a customer's name is taken whatever kind of space it's written with" with scenarios {
  twin = "Prairie{each("\u{a0}", "\u{202f}", "\t")}Grain"
  play(() => {
    boss = signed_in("admin")
    _ = boss.send(Server.customers.add("Prairie Grain"))
    other = boss.send(Server.customers.add("Prairie Grains"))
    taken = "There's already a customer with that name."
    expect boss.send(Server.customers.add(twin)) fails e and e.message == taken
    expect boss.send(Server.customers.rename(other, Edit.of("Prairie Grains", twin))) fails e
      and e.message == taken
  })
}

test "a customer's name can be respelled, and is still taken" with scenarios {
  play(() => {
    yard = pull_yard()
    expect yard.boss.send(Server.customers.rename(yard.grain.id, Edit.of("Grain", "GRAIN")))
      == "GRAIN"
    expect yard.boss.send(Server.customers.rename(yard.oil.id, Edit.of("Oil", "Grain"))) fails e
      and e.message == "There's already a customer with that name."
    expect yard.boss.send(Server.customers.list()).map(it => "{it.name}")
      == ["GRAIN", "Lumber", "Oil"]
  })
}

test "nobody chooses their own company, and someone who has left it sees nothing" with scenarios {
  play(() => {
    boss = signed_in("admin")
    (grain, oil) = (add_firm(boss, "Prairie Grain", "ann"), add_firm(boss, "Delta Oil", "bo"))
    switching = Server.people.set_employer(grain.clerk_id, Edit.of(some(grain.id), some(oil.id)))
    expect grain.clerk.send(switching) fails e and e.kind is :forbidden

    _ = boss.send(Server.people.set_employer(grain.clerk_id, Edit.of(some(grain.id), none)))
    expect grain.clerk.send(Server.account.standing()) is :waiting
  })
}

test "an invitation can name the person's company" with scenarios {
  play(() => {
    boss = signed_in("admin")
    id = boss.send(Server.customers.add("Prairie Grain"))
    boss.send(Server.people.invite("Ann", "ann@example.com", :customer, id))
    expect boss.send(Server.customers.list())[0].people == 1
    boss.send(Server.people.withdraw(id_of(boss, "ann")))
    expect boss.send(Server.customers.list())[0].people == 0
  })
}

test "a yardmaster can't give themselves a company, to keep once they're demoted" with scenarios {
  play(() => {
    (boss, (cy, cy_id)) = (signed_in("admin"), invited("cy", :yardmaster))
    oil = boss.send(Server.customers.add("Delta Oil"))
    reply = cy.post_call(Server.people.set_employer(cy_id, Edit.of(none, some(oil))))
    boss.send(Server.people.set_role(cy_id, :customer))
    expect cy.send(Server.portal.view_of(oil)) fails e and e.kind is :not_found
    expect reply.contains("Only a customer's people have a company.")
  })
}

test "a yardmaster has no company, whether they were invited or promoted" with scenarios {
  play(() => {
    boss = signed_in("admin")
    grain = add_firm(boss, "Prairie Grain", "ann")
    boss.send(Server.people.set_role(grain.clerk_id, :customer))
    expect boss.send(Server.customers.list())[0].people == 1

    boss.send(Server.people.set_role(grain.clerk_id, :yardmaster))
    reply = boss.post_call(Server.people.invite("Cy", "cy@example.com", :yardmaster, grain.id))
    expect boss.send(Server.customers.list())[0].people == 0
    expect reply.contains("Only a customer's people have a company.")

    boss.send(Server.people.set_role(grain.clerk_id, :customer))
    expect grain.clerk.send(Server.account.standing()) is :waiting
  })
}
