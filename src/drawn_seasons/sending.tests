// Takes each drawn step on the real server and on the model, and sees that they accept the same.
import calls { Edit, Seen }
import server/scenarios { TestClient, checkpoint, move_clock }
import ../account { UserName }
import ../attempt { AttemptId }
import ../disputed { Disputed }
import ../entries { Stake }
import ../helpers/accounts { invited, signed_in }
import ../people
import ../protests
import ../rulings
import ../seasons { Details }
import ../weighing
import ./model { Action, Model, Person, Screen, Which }

// The three lists are in the order of the model's people.
pub data Game {
  model: Model,
  clients: List<TestClient>,
  ids: List<Text>,
  mailboxes: List<Text>,
  began_at: Moment,
  signed_in_at: Int = 0,
}

pub fn new_game() -> Game {
  first = Person { name: "Organizer", role: :organizer }
  others: List<Person> = [
    Person { name: "Sam", role: :steward },
    Person { name: "Tess", role: :steward },
    Person { name: "Ann", role: :grower },
    Person { name: "Bo", role: :grower },
  ]
  clients = [signed_in("admin")] + others.map(it => invited(it.name, it.role).0)
  Game {
    model: Model { people: [first] + others },
    ids: clients.map(client => client.send(Server.account.me()).id),
    clients,
    mailboxes: ["admin"] + others.map(it => it.name),
    began_at: Moment.from_ms(checkpoint().at),
  }
}

// The calls of a whole game take under a minute, so the server is in the same minute as the model.
pub fn Game.pass(edit self, minutes: Int) {
  move_clock(minutes * 1m)
  @model.pass(minutes)

  // A game lasts longer than a session does.
  if @model.now - @signed_in_at >= 7 * 24 * 60 {
    for person in @model.enabled_people() { @clients[person] = signed_in(@mailboxes[person]) }
    @signed_in_at = @model.now
  }
}

pub fn Game.act(edit self, by: Int, action: Action) {
  is_allowed = @model.allows(by, action)
  status = @send(by, action)

  // A 500 would mean that only a rule in state.stet had stopped it.
  expect if is_allowed { status == 200 } else { status is 400 | 401 | 403 | 404 }
  if not is_allowed { return }

  @model.apply(by, action)
  if action is :set_disabled(person, false) { @clients[person] = signed_in(@mailboxes[person]) }
}

fn Game.send(self, by: Int, action: Action) -> Int {
  client = @clients[by]
  reply = match action {
    :open(minutes) => client.post_call(Server.seasons.open(@closing_in(minutes)))
    :move_closing(season, minutes) => {
      listed = @clients[@model.enabled_people()[0]].send(Server.seasons.list())
      shown = listed.first_where(it => it.number == season)?.details else @closing_in(60)
      client.post_call(Server.seasons.update(season, Edit.of(shown, @closing_in(minutes))))
    }
    :enter(season) => client.post_call(Server.entries.enter(season))
    :declare(screen) => client.post_call(Server.entries.declare(Seen.of(@stake_on(screen)), ""))
    :weigh(which, grams) => client.post_call(Server.weighing.weigh(@id_of(which), grams))
    :correct(which, grams) => client.post_call(Server.weighing.correct(@id_of(which), grams))
    :protest(which, meant) => {
      seen = Seen.of(Disputed { id: @id_of(which), grams: meant })
      client.post_call(Server.protests.protest(seen, "Look again"))
    }
    :reply(which) => client.post_call(Server.protests.reply(@id_of(which), "It's right"))
    :rule(which, shown, new_grams) => {
      seen = Seen.of(Disputed { id: @id_of(which), grams: shown })
      client.post_call(Server.rulings.rule(seen, new_grams, "I looked"))
    }
    :set_role(person, role) => client.post_call(Server.people.set_role(@ids[person], role))
    :set_disabled(person, is_disabled) =>
      client.post_call(Server.people.set_disabled(@ids[person], is_disabled))
    :rename(name) => {
      change = Edit.of(user_name(@model.people[by].name), user_name(name))
      client.post_call(Server.account.rename(change))
    }
  }

  reply.status()
}

// ## From the model's terms to the server's

fn user_name(name: Str) -> UserName { UserName.of(name) else panic("the drawn names are short") }

pub fn Game.moment_of(self, minute: Int) -> Moment { @began_at + minute * 1m }

fn Game.closing_in(self, minutes: Int) -> Details {
  Details { name: "Summer", closes_at: @moment_of(@model.now + minutes) }
}

pub fn Game.stake_on(self, screen: Screen) -> Stake {
  Stake {
    season: screen.season,
    closes_at: @moment_of(screen.closes_at),
    attempt_number: screen.next_number,
    grams: screen.grams,
    best_rival: screen.best_rival,
  }
}

pub fn Game.id_of(self, which: Which) -> AttemptId {
  AttemptId { season: which.season, grower_id: @ids[which.grower], number: which.number }
}
