import server/scenarios
import ./helpers/accounts { invited, joined, signed_in, steward }
import ./main { play }
import ./people

test "a grower is sent to the other stewards who can sign in" with scenarios {
  play(() => {
    organizer = signed_in("admin")
    expect organizer.send(Server.stewards.for_me()).is_empty()
    (sam, (_, leaver_id), ann) = (steward("Sam"), invited("Tess", :steward), joined("Ann"))
    organizer.send(Server.people.set_disabled(leaver_id, true))
    organizer.send(Server.people.invite("Uma", "uma@example.com", :steward))
    expect ann.send(Server.stewards.for_me()) == ["Organizer", "Sam"]
    expect sam.send(Server.stewards.for_me()) == ["Organizer"]
  })
}
