// Organizers don't compete.
import tasks
import test_tabs { css }
import server/scenarios { becomes_true, wait }
import ./account
import ./entries
import ./helpers/accounts { invited, signed_in }
import ./helpers/moves { enter_latest, entered, latest_board, own_row, ruling, weigh_in }
import ./helpers/open_season { closing_in, play_a_season }
import ./helpers/situations { organizer_who_entered, protested_at }
import ./people
import ./seasons

with scenarios

const cannot_enter =
  "Organizers can't enter, since they could disable a rival or demote the stewards."

const cannot_promote = "Cy has entered Summer, and can't be made an organizer until it closes."

test "an organizer weighs, but can't enter until they've lost the role" with test_tabs {
  play_a_season(() => {
    ((olga, olga_id), ann) = (invited("Olga", :organizer), entered("Ann"))
    tab = olga.open_tab("/")
    expect tab.is_visible(cannot_enter) and tab.count(css(".own button")) == 0
    expect enter_latest(olga) fails e and e.kind is :forbidden and e.message == cannot_enter
    weigh_in(olga, ann, [900])
    expect latest_board(ann).rows.map(row => (row.name, row.standing.grams)) == [("Ann", 900)]

    signed_in("admin").send(Server.people.set_role(olga_id, :steward))
    expect becomes_true(5s, () => tab.is_visible("Enter this season"))
    wait(3s)
    tab.click("Enter this season")
    expect own_row(olga).attempts_left == 3
  })
}

test "whoever has ruled in a season can't enter it, and can enter the next" with test_tabs {
  play_a_season(() => {
    (dispute, other) = (protested_at(9_000), signed_in("admin"))
    olga = dispute.olga
    olga.send(ruling(dispute.bob, none))
    other.send(Server.people.set_role(olga.send(Server.account.me()).id, :steward))
    why = "You ruled on a protest in this season, so you can't enter it."
    expect enter_latest(olga) fails e and e.kind is :forbidden and e.message == why
    tab = olga.open_tab("/")
    expect tab.texts(css(".own > *")) == ["You're sitting this one out", why]
    tab.close()

    wait(241h)
    other.send(Server.seasons.open(closing_in(24h, "Autumn")))
    olga.open_tab("/").click("Enter this season")
    expect own_row(olga).attempts_left == 3
  })
}

test "an entrant can be made a steward, but not an organizer until closing" with test_tabs {
  play_a_season(() => {
    ((cy, cy_id), organizer) = (invited("Cy"), signed_in("admin"))
    enter_latest(cy)
    tab = organizer.open_tab("/people")
    tab.click("Change Cy")
    tab.click("Make organizer")
    expect tab.is_visible(cannot_promote) and cy.send(Server.account.me()).role is :grower
    tab.click("Change Cy")
    tab.click("Make steward")
    expect cy.send(Server.account.me()).role is :steward
    tab.close()

    promoting = Server.people.set_role(cy_id, :organizer)
    wait(240h + 59m)
    expect organizer.send(promoting) fails e and e.message == cannot_promote
    wait(1m)
    organizer.send(promoting)
    expect cy.send(Server.account.me()).role is :organizer and own_row(cy).name == "Cy"
    expect not organizer.open_tab("/").is_visible(cannot_enter)
  })
}

test "inviting an entrant again doesn't make them an organizer" {
  play_a_season(() => {
    (cy, _) = invited("Cy")
    enter_latest(cy)
    inviting = Server.people.invite("Cy", "cy@example.com", :organizer)
    expect signed_in("admin").send(inviting) fails e and e.code == "taken"
    expect cy.send(Server.account.me()).role is :grower
  })
}

test "of entering and being made an organizer at once, just one is heard" {
  play_a_season(() => {
    (di, di_id) = invited("Di")
    sent = [
      di.new_call(Server.entries.enter(1)),
      signed_in("admin").new_call(Server.people.set_role(di_id, :organizer)),
    ]
    first = each(0, 1)
    simulate(only: [], () => {
      statuses = tasks.map_index(2, i => sent[(first + i) % 2].send().status())
      (entering, promoting) = (statuses[first], statuses[1 - first])
      outcome =
        (entering, promoting, latest_board(di).rows.size, di.send(Server.account.me()).may_organize)
      expect outcome == (200, 400, 1, false) or outcome == (403, 200, 0, true)
    })
  })
}

test "a call to enter is refused if its sender was made an organizer while it was arriving" {
  play_a_season(() => {
    ((di, di_id), organizer) = (invited("Di"), signed_in("admin"))
    statuses = tasks.map_index(2, i => {
      if i == 0 {
        return di.with_slow_body(2s).post_call(Server.entries.enter(1)).status()
      }

      wait(1s)
      organizer.post_call(Server.people.set_role(di_id, :organizer)).status()
    })

    expect statuses == [403, 200] and latest_board(di).rows.is_empty()
  })
}

// ## Data from a release that let organizers enter

test "an organizer who had already entered plays that season out, and can't enter the next" {
  play_a_season(() => {
    olga = organizer_who_entered()
    enter_latest(olga)
    weigh_in(signed_in("admin"), olga, [900, 1_200])
    olga.send(Server.people.set_role(invited("Cy").1, :organizer))
    wait(241h)
    expect own_row(olga).standing.is_leading and own_row(olga).standing.grams == 1_200

    olga.send(Server.seasons.open(closing_in(24h, "Autumn")))
    expect enter_latest(olga) fails e and e.message == cannot_enter
  })
}
