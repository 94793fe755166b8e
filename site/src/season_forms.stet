// An organizer's two forms, which open a season and edit the one that's open.
import editing { Draft }
import router
import widgets/dialog
import ../../src/seasons { ListedSeason }
import ./layout { Field }

// A button, and the form that it opens.
pub view OpenSeason() {
  var is_showing = false

  <button class="primary" on.click={@is_showing = true}>"Open a season"</button>
  if @is_showing {
    <dialog.Dialog class="in-place" aria-label="New season" on.close={@is_showing = false}>
      <form
        on.submit={
          await Server.seasons.open(form)
          router.push("/")
        }
      >
        <h2>"New season"</h2>
        <Field
          label="Name"
          name="name"
          placeholder="Summer Heavyweights"
          required
          autocomplete="off"
        />
        <Field label="Closes at" name="closes_at" type="datetime-local" required/>
        <p class="muted">
          "Check the time, which is in your own time zone. It's fixed as soon as anyone declares."
        </p>
        <footer>
          <button type="button" on.click={@is_showing = false}>"Cancel"</button>
          <button class="primary">"Open it"</button>
        </footer>
      </form>
    </dialog.Dialog>
  }
}

pub view EditSeason(season: ListedSeason, on.close) {
  var draft = Draft.of(season.details)

  // A time that was typed before someone's declaration would otherwise stay, in a locked field.
  task restore_closing {
    run while season.is_closing_fixed

    @draft.closes_at.set(season.details.closes_at)
  }

  <dialog.Dialog aria-label="Edit the season" on.close={on.close()}>
    <form
      edits={edit @draft}
      key={season.number}
      on.submit={
        await Server.seasons.update(season.number, form)
        await on.close()
      }
    >
      <h2>"Edit the season"</h2>
      <Field label="Name" value={edit @draft.name} required autocomplete="off"/>
      <Field
        label="Closes at"
        type="datetime-local"
        value={edit @draft.closes_at}
        required
        disabled={season.is_closing_fixed}
      />
      if season.is_closing_fixed {
        <p class="muted">"Growers have declared against this time, so it can't move."</p>
      }
      <footer>
        <button type="button" on.click={on.close()}>"Cancel"</button>
        <button class="primary">"Save"</button>
      </footer>
    </form>
  </dialog.Dialog>
}
