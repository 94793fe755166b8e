// A steward's screen: the tomatoes that are waiting, and the weights that can still be corrected.
import locale
import widgets/dialog
import widgets/relative_time { RelativeTime }
import widgets/toasts
import ../../share/contest { Grams, grams_text }
import ../../src/weighing { Correctable, Waiting }
import ./layout { Shell }
import ./tomato { Tomato }

view ScaleScreen() at "/scale" in Shell {
  live desk = await Server.weighing.desk()

  <title>"The scale"</title>
  <main class="flow scale">
    <header>
      <hgroup>
        <h1>"The scale"</h1>
        if @desk.closes_at is some(closing) {
          <p>"Anything that's still waiting at {locale.date_time(closing)} counts as zero."</p>
        }
      </hgroup>
    </header>
    if @desk.waiting.is_empty() {
      <div class="empty">
        <Tomato ripeness={:unpicked}/>
        <p>
          if @desk.closes_at is none {
            "No season is open."
          } else {
            "Nobody is waiting. Attempts appear here as they're declared."
          }
        </p>
      </div>
    } else {
      <ul class="queue waiting" aria-label="Waiting to be weighed">
        for waiting in @desk.waiting { <WaitingRow waiting={waiting}/> }
      </ul>
      <p class="muted">"If a declared tomato is lost or splits, enter 0."</p>
    }
    if not @desk.correctable.is_empty() {
      <section>
        <h2>"Just weighed"</h2>
        <p class="muted">"You can correct a slip once. Everyone will see both figures."</p>
        <ul class="queue weighed">
          for weighed in @desk.correctable { <CorrectableRow weighed={weighed}/> }
        </ul>
      </section>
    }
  </main>
}

view WaitingRow(waiting: Waiting) {
  fn weigh(grams: Grams) {
    (grower, weight) = (copy waiting.grower, grams_text(grams))
    if await dialog.confirm(
      "Enter {weight} for {grower}?",
      detail: "It goes on the board at once.",
      accept: "Enter {weight}",
    ) {
      await Server.weighing.weigh(waiting.id, grams)
      toasts.show("{grower} is on the board with {weight}.", kind: :success)
    }
  }

  <li class="card">
    <Tomato ripeness={:green}/>
    <div class="who">
      <strong>{waiting.grower}</strong>
      <small class="muted">
        "Attempt {waiting.id.number} · "
        if not waiting.attempt.variety.is_blank() { <bdi>{waiting.attempt.variety}</bdi>" · " }
        "declared "
        <RelativeTime at={waiting.attempt.declared_at} is_past={true}/>
      </small>
    </div>
    if waiting.refusal is some(reason) {
      <p class="muted">{reason}</p>
    } else {
      <form on.submit={await weigh(form)}>
        <GramsField aria-label="Weight for {waiting.grower}"/>
        <button class="primary" aria-label="Weigh {waiting.grower}">"Weigh"</button>
      </form>
    }
  </li>
}

view CorrectableRow(weighed: Correctable) {
  var is_correcting = false

  fn correct(grams: Grams) {
    (grower, weight) = (copy weighed.grower, grams_text(grams))
    if await dialog.confirm(
      "Correct {grower} to {weight}?",
      detail: "It can't be corrected again.",
      accept: "Correct to {weight}",
    ) {
      await Server.weighing.correct(weighed.id, grams)
      toasts.show("{grower} now has {weight}.", kind: :success)
    }
  }

  <li class="card">
    <Tomato/>
    <div class="who">
      <strong><bdi>{weighed.grower}</bdi>", {grams_text(weighed.grams)}"</strong>
      <small class="muted">
        "Attempt {weighed.id.number} · can be corrected until {locale.moment_time(weighed.until)}"
      </small>
    </div>
    if @is_correcting {
      <form on.submit={await correct(form)}>
        <GramsField aria-label="Right weight for {weighed.grower}" autofocus/>
        <button>"Save"</button>
        <button type="button" class="ghost" on.click={@is_correcting = false}>"Cancel"</button>
      </form>
    } else {
      <button aria-label="Fix a slip for {weighed.grower}" on.click={@is_correcting = true}>
        "Fix a slip"
      </button>
    }
  </li>
}

// A refusal's reason goes after the label, and so stays out of the field's box.
view GramsField(...input) {
  <div class="grams">
    <label>
      <span class="input">
        <input name="grams" inputmode="numeric" autocomplete="off" required .../>
        <span>"g"</span>
      </span>
    </label>
  </div>
}
