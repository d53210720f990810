// The screens that add a pipe and edit one.
import calls
import editing { Draft }
import locale
import router
import widgets/dialog
import ../../share/dates
import ../../src/apartments { ListedApartment }
import ../../src/office
import ../../src/pipes { Details }
import ./building_drawing { floors_from_top }
import ./layout { Field }
import ./notice_parts { PaperReminder, UtcWarning }
import ./shell { Shell }

view NewPipe() at "/checks/new" in Shell {
  live homes = await Server.apartments.list()
  var draft = Draft<Details>.blank()

  <title>"Add a pipe"</title>
  <h1>"Add a pipe"</h1>
  <form
    class="card form-card"
    edits={edit @draft}
    key={1}
    on.submit={
      id = await Server.pipes.add(form)
      router.replace("/checks/{id}")
    }
  >
    <PipeFields pipe={edit @draft} homes={@homes}/>
    <footer>
      <button type="button" on.click={router.push("/checks")}>"Cancel"</button>
      <button class="primary">"Add the pipe"</button>
    </footer>
  </form>
}

view PipeEditor(id: Text) at "/checks/{id}/edit" in Shell {
  live saved = await Server.pipes.details(id)
  live homes = await Server.apartments.list()
  live posted_day = await Server.pipes.posted_day(id)
  live covered = await Server.pipes.covered_apartments(id)
  live is_zone_chosen = await Server.office.is_zone_chosen()
  live decision = calls.deciding_on(@saved)
  var draft = Draft.of(@saved)
  live ticked = @draft.apartments.map(it => it.text())
  live added = @ticked.filter(it => not @saved.apartments.has(it))
  live needs_paper = @homes.filter(it => @added.has(it.id) and it.needs_paper)

  fn remove() {
    if await dialog.confirm("Remove {@saved.name}?", accept: "Remove", is_destructive: true) {
      await Server.pipes.remove(id, @decision.seen)
      router.replace("/checks")
    }
  }

  <title>"Edit {@saved.name}"</title>
  <h1>"Edit {@saved.name}"</h1>
  <form
    class="card form-card"
    edits={edit @draft}
    key={id}
    on.submit={
      await Server.pipes.update(id, form)
      router.return_to("/checks/{id}")
    }
  >
    <PipeFields pipe={edit @draft} homes={@homes}/>
    if @covered is some(covered) {
      labels =
        @homes.filter(it => @ticked.has(it.id) and not covered.has(it.id)).map(it => it.door.label)
      if not labels.is_empty() {
        <p class="alert warning" role="status">
          "Saving reopens this check, since the visit that completed it didn't enter {locale.list(labels)}. The whole pipe will need another visit."
        </p>
      }
    }
    if @posted_day is some(day) {
      <p class="alert">
        "An apartment that you add joins the visit that's posted for {dates.long(day)}. Nobody who's already on it is told again."
      </p>
      <UtcWarning is_zone_chosen={@is_zone_chosen}/>
      <PaperReminder labels={@needs_paper.map(it => it.door.label)}/>
    }
    <footer>
      <button type="button" class="ghost danger start" on.click={await remove()}>
        "Remove the pipe"
      </button>
      <button type="button" on.click={router.return_to("/checks/{id}")}>"Cancel"</button>
      <button class="primary">"Save"</button>
    </footer>
  </form>
}

view PipeFields(edit pipe: Draft<Details>, homes: List<ListedApartment>) {
  <div class="pair">
    <Field label="Name" placeholder="Kitchen A" value={edit @pipe.name} required/>
    <Field label="Check due by" type="date" value={edit @pipe.due} required/>
  </div>
  <Field
    label="Where it runs"
    placeholder="Behind the kitchen sink"
    hint="Tenants see this on their notice, so that they can clear the way."
    value={edit @pipe.place}
  />

  // The boxes are laid out as the building is, so a pipe's apartments are one above another.
  <fieldset>
    <legend>"Apartments along it"</legend>
    if homes.is_empty() {
      <p class="empty"><a href="/apartments">"Add the apartments first."</a></p>
    }
    <div class="floors">
      for floor in floors_from_top(homes.map(it => it.door.floor)) {
        <div class="floor">
          <small>"Floor {floor}"</small>
          for home in homes if home.door.floor == floor {
            <label>
              <input type="checkbox" value={home.id} checked={edit @pipe.apartments}/>
              {home.door.label}
            </label>
          }
        </div>
      }
    </div>
  </fieldset>
}
