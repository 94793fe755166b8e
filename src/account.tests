import random
import tasks
import test_tabs { css, open_tab }
import server/scenarios { anonymous, checkpoint }
import ./helpers/accounts { join_by_form, joined, post_join, rename_to, sign_in_by_form, signed_in }
import ./helpers/inbox { mailed_code }
import ./main { play }
import ./people

test "signing in takes the right password, which its owner can change" with scenarios, test_tabs {
  play(() => {
    (_, tab) = (joined("ann"), open_tab("/"))
    sign_in_by_form(tab, "ann", "a-wrong-one")
    expect tab.is_visible("Those details don't match an account.")
    sign_in_by_form(tab, "ann", "a-password")
    tab.visit("/account")
    tab.type("Current password", "a-password")
    tab.type("New password", "another-password")
    tab.click("Change password")
    expect tab.is_visible("Your password has been changed.")
  })
}

test "nobody joins without the code that was mailed to their address" with scenarios {
  play(() => {
    since = checkpoint()
    _ = post_join("ann", none)
    code = if anyone_may_join { mailed_code("ann", since) } else { "" }
    refusal = if anyone_may_join { "That code is wrong" } else { "You need an invitation" }
    expect post_join("bo", code).contains(refusal)
    expect anonymous().send(Server.account.sign_in("bo@example.com", "a-password")) fails _
  })
}

test "nobody can take a name that someone else has, however it's spelled" with scenarios {
  play(() => {
    (ann, bo) = (joined("ann"), joined("bo"))
    rename_to(ann, "Ann Lee")
    rename_to(ann, "Ann LEE")
    expect rename_to(bo, " ann lee") fails e and e.field == "name"
    inviting = Server.people.invite("Ann Lee", "cy@example.com", :grower)
    expect signed_in("admin").send(inviting) fails e and e.field == "name"
    expect bo.send(Server.account.me()).name == "bo"
  })
}

const hides_one: Text = "That name has an invisible character in it. Try typing it by hand."

test "nobody can join, be invited or be renamed as a look-alike" with scenarios {
  (name, reason): (UserName, Text) = each(
    ("A\u{200B}nn", hides_one),
    ("\u{410}nn", "Write the name in just one alphabet."),
    ("\u{FF21}nn", "That looks too much like someone else's name. Add an initial or a place."),
    ("\u{412}\u{43E}", "That looks too much like someone else's name. Add an initial or a place."),
  )
  expect_refused_everywhere(name, reason)
}

test "nobody can take a name that hides a character" with scenarios {
  name: UserName = each("Ann\u{FFFC}", "A\u{FFFC}nn", "Ann\u{1D159}", "Zed\u{FFFC}", "\u{FFFC}")
  expect_refused_everywhere(name, hides_one)
}

test "nobody can take a name that's only an accent" with scenarios {
  expect_refused_everywhere("\u{301}", "A name needs more than an accent.")
}

// Tries the name in joining, renaming and inviting, once Ann, Bo and Cy have joined.
fn expect_refused_everywhere(name: UserName, reason: Str) {
  play(() => {
    (_, _, cy) = (joined("Ann"), joined("Bo"), joined("Cy"))
    expect rename_to(cy, name) fails e and e.field == "name" and e.message == reason
    inviting = Server.people.invite(name, "di@example.com", :grower)
    expect signed_in("admin").send(inviting) fails e and e.message == reason

    if anyone_may_join {
      since = checkpoint()
      _ = post_join("ed", none)
      joining = Server.account.join(name, "ed@example.com", "a-password", mailed_code("ed", since))
      expect anonymous().send(joining) fails e and e.message == reason
    }

    expect signed_in("admin").send(Server.people.list()).map(it => it.name).sorted()
      == ["Ann", "Bo", "Cy", "Organizer"]
  })
}

// Each has a mailbox of their own, since a name may not suit an address.
fn join_as(name: UserName, mailbox: Str) {
  address: Text = "{mailbox}@example.com"
  if not anyone_may_join {
    return signed_in("admin").send(Server.people.invite(name, address, :grower))
  }

  since = checkpoint()
  _ = post_join(mailbox, none)
  anonymous().send(Server.account.join(name, address, "a-password", mailed_code(mailbox, since)))
}

test "people with real names join beside each other, and keep their spelling" with scenarios {
  names: List<UserName> = [
    "Ann", "Jose", "José", "O’Brien", "Mary-Jo", "Ann & Bob", "Ann (No. 2)", "Tom 🍅", "李明",
    "प्रिया", "محمد",
  ]
  play(() => {
    for i, name in names { join_as(name, "user{i}") }
    saved = signed_in("admin").send(Server.people.list()).map(it => it.name)
    expect names.filter(it => not saved.has(it)) == []
  })
}

test "a name may have a wide space or an emoji's U+FE0F, and neither makes it a new name"
    with scenarios {
  (first, second): (UserName, UserName) = each(
    ("山田\u{3000}太郎", "山田 太郎"),
    ("山田 太郎", "山田\u{3000}太郎"),
    ("Ann \u{2764}\u{FE0F}", "Ann \u{2764}"),
    ("Ann \u{2764}", "Ann \u{2764}\u{FE0F}"),
    ("Bob \u{1F336}\u{FE0F}", "Bob \u{1F336}"),
  )
  play(() => {
    _ = joined("Ann")
    join_as(first, "first")
    expect signed_in("admin").send(Server.people.list()).any(it => it.name == first)
    expect join_as(second, "second") fails e and e.message.starts_with("That looks too much like")
  })
}

test "a name can have 40 characters and no more, however many bytes they take"
    with scenarios, test_tabs {
  play(() => {
    ann = joined("Ann")
    tab = ann.open_tab("/account")
    for (length, told) in [
      (41, "Enter a name of up to 40 characters."),
      (40, "Your name has been changed."),
    ] {
      tab.type("Your name on the board", "é".repeat(length))
      tab.click("Change name")
      expect tab.is_visible(told)
    }

    expect ann.send(Server.account.me()).name == "é".repeat(40)
    expect UserName.of("é".repeat(41)) is none
  })
}

test "a name may have an emoji with a skin tone or a flag, but not one with a joiner"
    with scenarios {
  play(() => {
    ann = joined("Ann")
    accepted: List<UserName> = ["Ann \u{1F44D}\u{1F3FD}", "Ann \u{1F1EC}\u{1F1E7}"]
    for name in accepted {
      rename_to(ann, name)
      expect ann.send(Server.account.me()).name == name
    }

    expect rename_to(ann, "Ann \u{1F468}\u{200D}\u{1F33E}") fails e and e.message == hides_one
  })
}

test "a wide space isn't a name" {
  expect UserName.of("\u{3000}") is none and name_refusal(State {}, "", "\u{3000}") is not none
}

test "U+FE0F can't hide behind a letter" with scenarios {
  expect_refused_everywhere("Ann\u{FE0F}", hides_one)
}

test "a look-alike isn't let in by changing the case of a letter too" with scenarios {
  (taken, wanted): (UserName, UserName) =
    each(("Bill Lee", "BiII lee"), ("Olga Scott", "0lga ScOtt"), ("Вера К", "вера  К"))
  play(() => {
    rename_to(joined("ann"), taken)
    expect rename_to(joined("bo"), wanted) fails e and e.field == "name"
  })
}

// Each letter of a name, followed by what could stand in for it.
const latin_disguises: List<List<Text>> = [
  ["l", "L", "I", "1", "|"],
  ["I", "i", "l", "1"],
  ["O", "o", "0"],
  ["a", "A", "\u{251}", "\u{FF41}"],
  ["é", "É", "e\u{301}"],
  ["B B", "b  B", "B b"],
]

const cyrillic_disguises: List<List<Text>> = [
  ["В", "в"],
  ["т", "Т"],
  ["О", "о", "0"],
  ["й", "Й", "и\u{306}"],
  ["К К", "к  К", "К к"],
]

test "no mix of disguises makes a new name" (seed: u32) {
  disguises = each(latin_disguises, cyrillic_disguises)
  var rng = random.new(seed), taken = "", wanted = ""
  for _ in 0..=rng.below(8) {
    choices = disguises[rng.below(disguises.size)]
    taken.add(choices[0])
    wanted.add(choices[rng.below(choices.size)])
  }

  var db = State {}
  db.names.put("first", UserName.of(taken) else panic("it's short"))
  expect name_refusal(db, "second", wanted) is not none
  expect name_refusal(db, "second", "{wanted} 2") is none
}

test "of three people who take look-alike names at once, just one is heard" with scenarios {
  play(() => {
    wanted: List<UserName> = ["Bill", "BiII", "Bi11"]
    calls = List.filled_by(3, i => {
      joined("user{i}").new_call(Server.account.rename(Edit.of("user{i}", wanted[i])))
    })

    simulate(only: [], () => {
      expect tasks.map_index(3, i => calls[i].send().status()).sorted() == [200, 400, 400]
    })
  })
}

test "look-alikes from an earlier release still block a name, and can be renamed" {
  var db = State {}
  db.names.put("first", "A\u{200B}nn")
  db.names.put("second", "\u{410}nn")
  now = Moment.epoch()
  expect set_name(edit db, each("first", "third"), "Ann", now) fails _
  set_name(edit db, "second", "Ann B.", now)
  set_name(edit db, "first", "Ann", now)
  expect db.names.all().values() == ["Ann", "Ann B."]
}

test "someone whose name is taken can choose another, and join with the same code"
    with scenarios, test_tabs {
  play(() => {
    rename_to(joined("ann"), "bo")
    tab = open_tab("/")
    expect tab.is_visible("Create an account") == anyone_may_join
    if not anyone_may_join { return }

    join_by_form(tab, "bo")
    expect tab.is_visible("Someone already has that name. Add an initial or a place.")
    tab.type("Name", "Bo K.")
    tab.click("Join")
    expect signed_in("bo").send(Server.account.me()).name == "Bo K."
  })
}

test "a user changes their name, and signs out" with scenarios, test_tabs {
  play(() => {
    (tab, _) = (joined("ann").open_tab("/"), joined("bo"))
    tab.click("Your account")
    tab.click("Name and password")
    tab.type("Your name on the board", "Bo")
    tab.click("Change name")
    expect tab.has_text(css("main"), "Someone already has that name.")
    tab.type("Your name on the board", "Ann Lee")
    tab.click("Change name")
    expect tab.has_text(css(".shell > header"), "Ann Lee")
    tab.click("Your account")
    tab.click("Sign out")
    expect tab.is_visible("Sign in")
  })
}
