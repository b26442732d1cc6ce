import test_tabs { css, open_tab }
import server/scenarios { anonymous, becomes_true, checkpoint, wait }
import ./account
import ./games
import ./helpers/accounts {
  id_of, invited, join_by_form, joined, mailed_code, sign_in_by_form, signed_in,
}
import ./helpers/screens { column }
import ./main { play }
import ./people
import ./reset

test "an admin invites someone as a leader, demotes them, and disables them"
    with scenarios, test_tabs {
  play(() => {
    (office, since) = (signed_in("admin").open_tab("/account"), checkpoint())
    office.click("People")
    office.type("Their name", "ann")
    office.type("Their email", "ann@example.com")
    office.type("Their role", "leader")
    office.click("Invite")
    anonymous().send(Server.reset.set_password(mailed_code("ann", since), "a-password"))

    ann = signed_in("ann")
    expect ann.send(Server.people.list()).size == 2
    wait(3s)
    office.click("Change ann@example.com")
    office.click("Make student")
    expect ann.send(Server.people.list()) fails e and e.kind is :forbidden
    office.click("Change ann@example.com")
    office.click("Disable")
    expect ann.send(Server.people.list()) fails e and e.kind is :signed_out
  })
}

test "a leader can't give a role, or change their equals or an admin" with scenarios {
  play(() => {
    (ann, _) = (invited("ann", :leader), invited("bo", :leader))
    inviting = Server.people.invite("cy", "cy@example.com", :leader)
    expect ann.client.send(inviting) fails e and e.kind is :forbidden
    for person in ann.client.send(Server.people.list()) {
      expect ann.client.send(Server.people.set_disabled(person.id, true)) fails e
        and e.kind is :forbidden
    }
  })
}

test "an admin can disable another, even the first, but not themselves" with scenarios {
  play(() => {
    (ann, first) = (invited("ann", :admin), signed_in("admin"))
    ann.client.send(Server.people.set_disabled(id_of(ann.client, "admin"), true))
    expect first.send(Server.people.list()) fails e and e.kind is :signed_out
    expect ann.client.send(Server.people.set_disabled(ann.id, true)) fails e
      and e.kind is :forbidden
  })
}

test "a newcomer sees the games once a leader lets them in" with scenarios, test_tabs {
  play(() => {
    (leader, newcomer) = (invited("lee", :leader), open_tab("/"))
    leader.client.send(Server.games.add_classics())
    join_by_form(newcomer, "ann")
    expect newcomer.is_visible("You're nearly in") and not newcomer.is_visible("Nim")
    leader.client.open_tab("/people").click("Let ann@example.com in")
    expect becomes_true(15s, () => newcomer.is_visible("Nim"))
  })
}

test "someone who was turned away can be enabled, and is then waiting again"
    with scenarios, test_tabs {
  play(() => {
    _ = joined("gus")
    office = signed_in("admin").open_tab("/people")
    office.click("Turn gus@example.com away")
    expect column(office, 1) == ["Admin", "gus"] and column(office, 3)[1] == "waiting, disabled"
    expect not office.is_visible("Waiting to be let in")
    office.click("Change gus@example.com")
    office.click("Enable")
    expect office.is_visible("Waiting to be let in") and column(office, 1) == ["Admin"]

    gus = open_tab("/", browser: "phone")
    sign_in_by_form(gus, "gus", "a-password")
    expect gus.is_visible("You're nearly in")
    wait(1s)
    office.click("Let gus@example.com in")
    expect becomes_true(15s, () => gus.texts(css("h1")) == ["Games"])
  })
}

test "letting someone in from a screen that's behind doesn't demote them" with scenarios {
  play(() => {
    leader = invited("lee", :leader)
    signed_in("admin").send(Server.people.let_in(leader.id))
    expect leader.client.send(Server.account.me()).is_leader
  })
}

const decisions: List<Text> = ["Let gus@example.com in", "Turn gus@example.com away"]

test "of two leaders' decisions on a newcomer, the first stands, and the other hears if it differs"
    with scenarios, test_tabs {
  play(() => {
    (admin, lee, _) = (signed_in("admin"), invited("lee", :leader), joined("gus"))
    (first, late) = (each(decisions), each(decisions))
    (quick_tab, slow_tab) = (admin.open_tab("/people"), lee.client.open_tab("/people"))
    slow_tab.set_network(:late_request(3s))
    slow_tab.click(late)
    quick_tab.click(first)
    decided = admin.send(Server.people.list())
    wait(20s)
    expect admin.send(Server.people.list()) == decided
    expect decided.last()?.role == if first == decisions[0] { :student } else { :waiting }
    expect decided.last()?.is_disabled == (first == decisions[1])
    expect slow_tab.has_text(css("body"), "already been") == (late != first)
  })
}

test "a leader renames themselves or a student, but not an admin" with scenarios, test_tabs {
  play(() => {
    (leader, ann) = (invited("lee", :leader), invited("ann"))
    tab = leader.client.open_tab("/people")
    for (name, client) in [("lee", leader.client), ("ann", ann.client)] {
      tab.click("Change {name}@example.com")
      tab.click("Rename")
      tab.type(css("dialog input"), "{name} B.")
      tab.click("Save")
      expect client.send(Server.account.me()).name == "{name} B."
    }

    renaming = Server.people.rename(id_of(leader.client, "admin"), Edit<UserName>.of("Admin", "Al"))
    expect leader.client.send(renaming) fails e and e.kind is :forbidden
    expect ann.client.send(Server.people.rename(ann.id, Edit<UserName>.of("ann B.", "lee"))) fails e
      and e.kind is :forbidden
  })
}
