import test_tabs { css }
import server/scenarios { anonymous, checkpoint, wait }
import ./account
import ./helpers/accounts { id_of, invited, rename_to, signed_in, steward }
import ./helpers/inbox { mailed_code }
import ./helpers/moves { entered, own_row, weigh_in }
import ./helpers/open_season { play_a_season }
import ./helpers/screens { shown_at }
import ./main { play }
import ./reset

test "an organizer invites a steward, demotes them, and disables them" with scenarios, test_tabs {
  play(() => {
    (office, since) = (signed_in("admin").open_tab("/people"), checkpoint())
    office.click("Invite someone")
    office.type("Their name", "ann")
    office.type("Their email", "ann@example.com")
    office.type("Their role", "steward")
    office.click("Invite")
    expect office.texts(css("tbody .badge")) == ["Steward", "Invited", "Organizer"]
    anonymous().send(Server.reset.set_password(mailed_code("ann", since), "a-password"))

    ann = signed_in("ann")
    expect ann.send(Server.account.me()).may_weigh
    office.click("Change ann")
    office.click("Make grower")
    expect not ann.send(Server.account.me()).may_weigh
    office.click("Change ann")
    office.click("Disable account")
    expect ann.send(Server.account.me()) fails e and e.kind is :signed_out
  })
}

test "withdrawing an invitation ends its link and frees its name, but only until it's accepted"
    with scenarios, test_tabs {
  play(() => {
    ((ann, ann_id), admin, since) = (invited("Ann"), signed_in("admin"), checkpoint())
    admin.send(Server.people.invite("Di", "di@example.com", :steward))
    code = mailed_code("di", since)
    expect rename_to(ann, "Di") fails e and e.field == "name"

    office = admin.open_tab("/people")
    expect office.is_visible("di@example.com")
    office.click("Change Di")
    office.click("Withdraw invitation")
    expect not office.is_visible("di@example.com")
    expect admin.send(Server.people.list()).map(it => it.name).sorted() == ["Ann", "Organizer"]
    expect anonymous().send(Server.reset.set_password(code, "a-password")) fails e
      and e.message == "This link has been used or has expired."
    rename_to(ann, "Di")

    expect admin.send(Server.people.withdraw(ann_id)) fails e and e.kind is :invalid
    expect ann.send(Server.account.me()).name == "Di"
  })
}

test "a disabled grower can't sign in until they're enabled, and still wins"
    with scenarios, test_tabs {
  play_a_season(() => {
    (admin, sam, ann, bob) = (signed_in("admin"), steward("Sam"), entered("Ann"), entered("Bob"))
    weigh_in(sam, ann, [1_500])
    weigh_in(sam, bob, [2_000])
    admin.send(Server.people.set_disabled(own_row(bob).grower_id, true))
    expect anonymous().send(Server.account.sign_in("bob@example.com", "a-password")) fails e
      and e.message == "That account has been disabled."

    wait(241h)
    expect shown_at(ann, "/seasons/1/prizes", ".sheet :is(h2, .grower, .weight)")
      == ["Winner", "Bob", "2,000 g", "Second prize", "Ann", "1,500 g"]

    office = admin.open_tab("/people")
    office.click("Change Bob")
    office.click("Enable account")
    expect signed_in("Bob").send(Server.account.me()).name == "Bob"
  })
}

test "a steward can't list, invite, promote or disable anyone" with scenarios {
  play(() => {
    ((ann, _), (_, bo_id)) = (invited("ann", :steward), invited("bo"))
    inviting = Server.people.invite("cy", "cy@example.com", :grower)
    expect ann.send(Server.people.list()) fails e and e.kind is :forbidden
    expect ann.send(inviting) fails e and e.kind is :forbidden
    expect ann.send(Server.people.set_role(bo_id, :steward)) fails e and e.kind is :forbidden
    expect ann.send(Server.people.set_disabled(bo_id, true)) fails e and e.kind is :forbidden
  })
}

test "an organizer can disable another, even the first, but not themselves" with scenarios {
  play(() => {
    ((ann, ann_id), first) = (invited("ann", :organizer), signed_in("admin"))
    ann.send(Server.people.set_disabled(id_of(ann, "admin"), true))
    expect first.send(Server.people.list()) fails e and e.kind is :signed_out
    expect ann.send(Server.people.set_disabled(ann_id, true)) fails e and e.kind is :forbidden
  })
}

test "a second organizer from the settings doesn't clash with the first one's name" {
  var db = State {}
  expect placeholder_name(db) == "Organizer"
  db.names.put("first", "organizer")
  expect placeholder_name(db) == "Organizer 2"
  db.names.put("second", "0rganizer 2")
  expect placeholder_name(db) == "Organizer 3"
}
