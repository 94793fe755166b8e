// Offers a protest of a weight, or a reply to one, if the server would accept it from the viewer.
import calls { Seen }
import locale
import ../../share/contest { Remark }
import ../../src/attempt { AttemptId }
import ../../src/disputed { Disputed }
import ../../src/protests
import ./layout { RemarkField }

pub view ProtestForms(id: AttemptId, grams: Int) {
  live offer = Server.protests.offer(id)

  if @offer?.protest_until is some(deadline) {
    <ProtestForm
      id={id}
      grams={grams}
      deadline={deadline}
      rival_protests_left={@offer?.rival_protests_left}
    />
  }
  if @offer?.may_reply == true {
    <form on.submit={await Server.protests.reply(id, form)}>
      <RemarkField label="Your reply" name="text"/>
      <p class="muted">"You get one reply, and everyone will see it."</p>
      <footer><button class="primary">"Send reply"</button></footer>
    </form>
  }
}

// Someone who is typing may not notice a correction. So a protest is of the figure that they began
// with, until a refusal has told them the new one.
type Stage = not_begun | begun(grams_then: Int) | told_of_correction

view ProtestForm(id: AttemptId, grams: Int, deadline: Moment, rival_protests_left: Int?) {
  var stage = Stage.not_begun

  fn send(reason: Remark) {
    meant = if @stage is :begun(grams_then) { grams_then } else { grams }

    // allow(unchecked-edit): a refresh doesn't change the figure that they began with.
    seen = Seen.of(Disputed { id, grams: meant })
    await Server.protests.protest(seen, reason) catch refusal {
      if refusal.code == "changed_elsewhere" { @stage = :told_of_correction }
      fail refusal
    }
  }

  <div class="offer stack">
    <p>"You can protest this weight until {locale.date_time(deadline)}."</p>
    if @stage is :not_begun {
      <button on.click={@stage = :begun(grams)}>"Protest this weight"</button>
    } else {
      <form on.submit={await send(form)}>
        <RemarkField label="What's wrong with it?" name="reason" autofocus/>
        <p class="muted cost">
          "Everyone will see your protest, and it can't be withdrawn. "
          {cost_text(rival_protests_left)}
        </p>
        <footer>
          <button type="button" on.click={@stage = :not_begun}>"Cancel"</button>
          <button class="primary">"Send protest"</button>
        </footer>
      </form>
    }
  </div>
}

fn cost_text(rival_protests_left: Int?) -> Text {
  left = rival_protests_left else return "It doesn't count toward your protests of rivals."
  "You have {left.with_noun("protest", "protests")} of rivals left this season."
}
