import test_tabs { css }
import server/scenarios { anonymous, checkpoint }
import ./account
import ./helpers/accounts { id_of, invited, signed_in }
import ./helpers/inbox { mailed_code }
import ./main { play }
import ./reset

test "an organizer invites a steward, demotes them, and disables them" with scenarios, test_tabs {
  play(() => {
    (office, since) = (signed_in("admin").open_tab("/people"), checkpoint())
    office.click("Invite someone")
    office.type("Their name", "ann")
    office.type("Their email", "ann@example.com")
    office.type("Their role", "steward")
    office.click("Invite")
    expect office.texts(css("tbody .badge")) == ["Steward", "Invited", "Organizer"]
    anonymous().send(Server.reset.set_password(mailed_code("ann", since), "a-password"))

    ann = signed_in("ann")
    expect ann.send(Server.account.me()).may_weigh
    office.click("Change ann")
    office.click("Make grower")
    expect not ann.send(Server.account.me()).may_weigh
    office.click("Change ann")
    office.click("Disable account")
    expect ann.send(Server.account.me()) fails e and e.kind is :signed_out
  })
}

test "a steward can't list, invite, promote or disable anyone" with scenarios {
  play(() => {
    ((ann, _), (_, bo_id)) = (invited("ann", :steward), invited("bo"))
    inviting = Server.people.invite("cy", "cy@example.com", :grower)
    expect ann.send(Server.people.list()) fails e and e.kind is :forbidden
    expect ann.send(inviting) fails e and e.kind is :forbidden
    expect ann.send(Server.people.set_role(bo_id, :steward)) fails e and e.kind is :forbidden
    expect ann.send(Server.people.set_disabled(bo_id, true)) fails e and e.kind is :forbidden
  })
}

test "an organizer can disable another, even the first, but not themselves" with scenarios {
  play(() => {
    ((ann, ann_id), first) = (invited("ann", :organizer), signed_in("admin"))
    ann.send(Server.people.set_disabled(id_of(ann, "admin"), true))
    expect first.send(Server.people.list()) fails e and e.kind is :signed_out
    expect ann.send(Server.people.set_disabled(ann_id, true)) fails e and e.kind is :forbidden
  })
}

test "a second organizer from the settings doesn't clash with the first one's name" {
  var db = State {}
  expect placeholder_name(db) == "Organizer"
  db.names.put("first", "organizer")
  expect placeholder_name(db) == "Organizer 2"
  db.names.put("second", "0rganizer 2")
  expect placeholder_name(db) == "Organizer 3"
}
