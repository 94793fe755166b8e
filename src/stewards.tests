import server/scenarios
import ./account { joined, signed_in }
import ./main { play }
import ./people { invited }
import ./weighing { steward }

test "a grower is sent to the other stewards who can sign in" with scenarios {
  play(() => {
    organizer = signed_in("admin")
    expect organizer.send(Server.stewards.for_me()).is_empty()
    (sam, (_, leaver_id), ann) = (steward("Sam"), invited("Tess", :steward), joined("Ann"))
    organizer.send(Server.people.set_disabled(leaver_id, true))
    organizer.send(Server.people.invite("Uma", "uma@example.com", :steward))
    expect ann.send(Server.stewards.for_me()) == ["Organizer", "Sam"]
    expect sam.send(Server.stewards.for_me()) == ["Organizer"]
  })
}
