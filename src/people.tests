import test_tabs { open_tab }
import server/scenarios { anonymous, checkpoint, start }
import ./helpers { id_of, invited, mailed_code, manager, signed_in }
import ./main { play }
import ./people
import ./reset

test "a manager invites another, demotes them, and disables them" with scenarios, test_tabs {
  play(() => {
    (office, since) = (manager().open_tab("/account"), checkpoint())
    office.click("People")
    office.type("Their name", "ann")
    office.type("Their email", "ann@example.com")
    office.type("Their role", "manager")
    office.click("Invite")
    anonymous().send(Server.reset.set_password(mailed_code("ann", since), "a-password"))

    ann = signed_in("ann")
    expect ann.send(Server.people.list()).size == 2
    office.click("Make ann@example.com member")
    expect ann.send(Server.people.list()) fails e and e.kind is :forbidden
    office.click("Disable ann@example.com")
    expect ann.send(Server.people.list()) fails e and e.kind is :signed_out
  })
}

test "a member can't invite anyone, give a role or disable an account" with scenarios {
  play(() => {
    ((ann, _), _) = (invited("ann"), invited("bo"))
    inviting = Server.people.invite("cy", "cy@example.com", :member)
    expect ann.send(inviting) fails e and e.kind is :forbidden
    for person in manager().send(Server.people.list()) {
      expect ann.send(Server.people.set_role(person.id, :manager)) fails e and e.kind is :forbidden
      expect ann.send(Server.people.set_disabled(person.id, true)) fails e and e.kind is :forbidden
    }
  })
}

test "a manager can disable another, even the first, but not themselves" with scenarios {
  play(() => {
    ((ann, ann_id), first) = (invited("ann", :manager), manager())
    ann.send(Server.people.set_disabled(id_of(ann, "Maren"), true))
    expect first.send(Server.people.list()) fails e and e.kind is :signed_out
    expect ann.send(Server.people.set_disabled(ann_id, true)) fails e and e.kind is :forbidden
  })
}

test "a manager can't invite a second Ann, whose lines would read as the first one's"
    with scenarios, test_tabs {
  play(() => {
    _ = invited("Ann")
    office = manager().open_tab("/people")
    office.type("Their name", "Ann")
    office.type("Their email", "other@example.com")
    office.click("Invite")
    expect manager().send(Server.people.list()).map(it => it.name) == ["Maren", "Ann"]
    expect office.is_visible("Someone already has that name. Add something to tell them apart.")
  })
}

test "nor one who differs only by U+2800 or a control character" with scenarios {
  play(() => {
    (maren, _) = (manager(), invited("Ann"))
    for twin in ["Ann\u{2800}", "Ann\u{1}", "A\u{1}nn"] {
      expect maren.send(Server.people.invite(twin, "twin@example.com", :member)) fails e
        and e.message.starts_with("Someone already has that name")
    }

    maren.send(Server.people.invite("Anna", "anna@example.com", :member))
    maren.send(Server.people.invite("Ann B", "b@example.com", :member))
    expect maren.send(Server.people.list()).map(it => it.name) == ["Maren", "Ann", "Anna", "Ann B"]
  })
}

test "a disabled account keeps its name, and spacing makes no new one, but a lookalike letter does"
    with scenarios {
  play(() => {
    (maren, (_, ann_id)) = (manager(), invited("Ann"))
    maren.send(Server.people.set_disabled(ann_id, true))
    maren.send(Server.people.invite("Jo Ann", "jo@example.com", :member))
    for twin in ["ANN", "Joann"] {
      expect maren.send(Server.people.invite(twin, "twin@example.com", :member)) fails e
        and e.message.starts_with("Someone already has that name")
    }

    cyrillic = "\u{410}nn"
    maren.send(Server.people.invite(cyrillic, "twin@example.com", :member))
    expect maren.send(Server.people.list()).map(it => it.name)
      == ["Maren", "Ann", "Jo Ann", cyrillic]
  })
}

test "a new ADMIN_EMAIL still adds a manager, but not under the old one's name" with scenarios {
  play(() => {
    start(["ADMIN_EMAIL=di@example.com"])
    start(["ADMIN_EMAIL=ed@example.com"])
    expect signed_in("ed").send(Server.people.list()).map(it => it.name)
      == ["Maren", "Maren (2)", "Maren (3)"]
  })
}

test "someone can be invited again under their name, which is freed if they're deleted"
    with scenarios {
  play(() => {
    maren = manager()
    for _ in 0..2 {
      maren.send(Server.people.invite("Ann", "ann@example.com", :member))
    }

    inviting_another = Server.people.invite("ann", "other@example.com", :member)
    expect maren.send(inviting_another) fails e and e.kind is :invalid
    maren.send(Server.people.withdraw(id_of(maren, "Ann")))
    maren.send(inviting_another)
    expect maren.send(Server.people.list()).map(it => it.name) == ["Maren", "ann"]
  })
}
