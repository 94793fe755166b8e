// An organizer's screen: the open protests that they could rule on.
import calls
import widgets/dialog
import widgets/toasts
import ../../share/contest { Grams, Remark, grams_text }
import ../../src/disputed { Disputed }
import ../../src/rulings { OpenProtest }
import ./layout { Field, RemarkField, Shell }
import ./tomato { Tomato }
import ./weight_history { WeightHistory }

view ProtestsScreen() at "/protests" in Shell {
  live docket = await Server.rulings.docket()

  <title>"Protests"</title>
  <main class="flow protests">
    <header>
      <hgroup>
        <h1>"Protests"</h1>
        <p>"The soonest to lapse comes first. If nobody rules by then, the figure stands."</p>
      </hgroup>
    </header>
    if @docket.is_empty() {
      <div class="empty">
        <Tomato ripeness={:unpicked}/>
        <p>"There's no open protest for you to rule on."</p>
      </div>
    } else {
      <ul class="docket" aria-label="Open protests">
        for open in @docket { <ProtestCard open={open}/> }
      </ul>
    }
  </main>
}

type Choice = stand | change

view ProtestCard(open: OpenProtest) {
  live decision = calls.deciding_on(Disputed { id: open.id, grams: open.grams })
  var choice: Choice? = none

  fn let_stand(reason: Remark) { await rule(none, reason) }
  fn change(grams: Grams, reason: Remark) { await rule(grams, reason) }

  fn rule(new_grams: Grams?, reason: Remark) {
    (grower, weight) = (copy open.grower, grams_text(new_grams else open.grams))
    question = if new_grams is none { "Let {weight} stand" } else { "Change to {weight}" }
    if await dialog.confirm(
      "{question} for {grower}?",
      detail: "That's the last word on this weight, and you can't enter its season afterward.",
      accept: question,
    ) {
      await Server.rulings.rule(@decision.seen, new_grams, reason)
      toasts.show("{grower} has {weight}.", kind: :success)
    }
  }

  <li class="card stack">
    <hgroup>
      <h2><bdi>{open.grower}</bdi>", {grams_text(open.grams)}"</h2>
      <p>"Attempt {open.id.number} · "<a href="/seasons/{open.id.season}">{open.season}</a></p>
    </hgroup>
    <div><WeightHistory attempt={open.attempt}/></div>
    match @choice {
      none => <div class="row">
        <button aria-label="Let it stand for {open.grower}" on.click={@choice = :stand}>
          "Let it stand"
        </button>
        <button aria-label="Change it for {open.grower}" on.click={@choice = :change}>
          "Change it"
        </button>
      </div>
      some(:stand) => <form on.submit={await let_stand(form)}>
        <RemarkField label="Why it stands" name="reason" autofocus/>
        <RulingButtons on.cancel={@choice = none}/>
      </form>
      some(:change) => <form on.submit={await change(form)}>
        <Field
          label="Right weight, in grams"
          name="grams"
          inputmode="numeric"
          autocomplete="off"
          required
          autofocus
        />
        <RemarkField label="Why it changes" name="reason"/>
        <RulingButtons on.cancel={@choice = none}/>
      </form>
    }
  </li>
}

view RulingButtons(on.cancel) {
  <footer>
    <button type="button" on.click={on.cancel()}>"Cancel"</button>
    <button class="primary">"Give ruling"</button>
  </footer>
}
