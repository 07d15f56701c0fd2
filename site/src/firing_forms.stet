// Where a kiln leader records a firing, or corrects one.
import drafts
import editing { Draft }
import locale
import router
import time
import ../../src/firings { FiringDetails }
import ./layout { Field, Shell }

view NewFiring() at "/firings/new" in Shell {
  var today = locale.local_date(Clock.now()) else time.date(Clock.now())
  var draft = Draft<FiringDetails>.blank().preset((edit new) => new.date.set(@today))

  <title>"Record a firing"</title>
  <hgroup>
    <h1>"Record a firing"</h1>
    <p>"Record each load by itself, since pots are compared with those that shared their kiln."</p>
  </hgroup>
  <form
    class="card editor"
    edits={edit @draft}
    key={1}
    on.submit={
      id = await Server.firings.record(form)
      router.replace("/firings/{id}")
    }
  >
    <FiringFields firing={edit @draft}/>
    <drafts.Autosave name="firing"/>
    <footer>
      <button
        type="button"
        on.click={
          form.reset()
          router.push("/firings")
        }
      >
        "Cancel"
      </button>
      <button class="primary">"Record the firing"</button>
    </footer>
  </form>
}

view EditFiring(id: Text) at "/firings/{id}/edit" in Shell {
  live firing = await Server.firings.one(id)
  var draft = Draft.of(@firing.details)

  <title>"Edit a firing"</title>
  <h1>"Edit a firing"</h1>
  <form
    class="card editor"
    edits={edit @draft}
    key={id}
    on.submit={
      await Server.firings.correct(id, form)
      router.return_to("/firings/{id}")
    }
  >
    <FiringFields firing={edit @draft}/>
    <drafts.Autosave name="firing"/>
    <footer>
      <button
        type="button"
        on.click={
          form.reset()
          router.return_to("/firings/{id}")
        }
      >
        "Cancel"
      </button>
      <button class="primary">"Save"</button>
    </footer>
  </form>
}

view FiringFields(edit firing: Draft<FiringDetails>) {
  <Field label="Name" placeholder="Saturday, first load" value={edit @firing.name} required/>
  <div class="fields">
    <Field label="Date" type="date" value={edit @firing.date} required/>
    <Field label="Peak temperature (°C)" inputmode="numeric" value={edit @firing.peak}/>
  </div>
  <div class="fields">
    <Field label="Weather" placeholder="Cold and gusty" value={edit @firing.weather}/>
    <Field label="Reduction" placeholder="Sawdust, 15 minutes" value={edit @firing.reduction}/>
  </div>
  <div><label>"Notes" <textarea value={edit @firing.notes}></textarea></label></div>
}
