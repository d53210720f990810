// One visit, where the technician records which doors opened.
import drafts
import editing { Draft }
import widgets/dialog
import widgets/toasts
import ../../share/dates
import ../../share/doors { Outcome }
import ../../src/recording { Line, Sheet }
import ../../src/visits { FullVisit }
import ./parts { in_days }
import ./shell { Shell }
import ./visit_parts { Riser, StageBadge }

view VisitScreen(id: Text) at "/visits/{id}" in Shell {
  live page = await Server.visits.one(id)
  live visit = @page.visit
  live summary = @visit.summary

  <title>"{@summary.pipe_name}, {dates.short(@summary.day)}"</title>
  <header>
    <hgroup>
      <h1>{@summary.pipe_name}</h1>
      <p>
        "{dates.long(@summary.day)}, {@summary.hours.text()} · {in_days(@summary.day, @page.today)}"
      </p>
    </hgroup>
    <StageBadge visit={@summary}/>
  </header>
  <div class="card stack sheet">
    <dl class="facts">
      if not @summary.place.is_blank() { <dt>"Where"</dt><dd>{@summary.place}</dd> }
      <dt>"Notice posted"</dt><dd>{dates.long(@visit.posted_on)}</dd>
      if not @visit.message.is_blank() { <dt>"To tenants"</dt><dd>{@visit.message}</dd> }
      if @visit.technician is some(name) { <dt>"Recorded by"</dt><dd>{name}</dd> }
      if not @visit.note.is_blank() { <dt>"Note"</dt><dd>{@visit.note}</dd> }
    </dl>
    if @summary.stage is :canceled {
      <p class="alert warning">"This visit has been canceled. Don't enter any apartment for it."</p>
    }
    if @summary.stage is :unrecorded {
      <p class="alert warning">
        "The notice was only for {dates.long(@summary.day)}. Record what happened that day, and don't enter any apartment for it now."
      </p>
    }
    if @page.may_record {
      <SheetForm visit={@visit}/>
    } else {
      <Riser stops={@visit.stops} is_posted={@summary.stage is :coming | :today | :unrecorded}/>
      if @summary.stage is :coming {
        <small class="muted">"The doors can be recorded from the day of the visit."</small>
      }
    }
  </div>
}

view SheetForm(visit: FullVisit) {
  // allow(unchecked-edit): the sheet starts blank, and the server refuses a second record.
  var draft = Draft.of(Sheet {
    doors: visit.stops.map(it => Line { apartment_id: it.apartment_id, outcome: none }),
  })

  live marked_count = @draft.doors.count(line => line.outcome.text() != "")
  live shut_count = @draft.doors.count(line => line.outcome.text() != Outcome.entered.name)

  <form
    edits={edit @draft}
    key={visit.summary.id}
    on.submit={
      if await dialog.confirm(
        "Save the record?",
        detail: consequence(@shut_count),
        accept: "Save",
      ) {
        is_complete = await Server.recording.record(visit.summary.id, form)
        toasts.show(
          if is_complete { "The check is complete." } else { "The visit is recorded." },
          kind: :success,
        )
      }
    }
  >
    // A phone may well reload the page between one floor and the next.
    <drafts.Autosave name="doors"/>
    <Riser stops={visit.stops} is_posted={true}>
      view action(stop) {
        i = @draft.doors.find_where(line => line.apartment_id.text() == stop.apartment_id)
          else return
        <div class="outcomes" role="radiogroup" aria-label="At {stop.door.label}">
          for outcome in Outcome.all {
            <label class="outcome-{outcome.name}">
              <input
                type="radio"
                aria-label="{stop.door.label}: {outcome.title}"
                value={outcome.name}
                checked={edit @draft.doors[i].outcome}
              />
              {outcome.title}
            </label>
          }
        </div>
      }
    </Riser>
    <label>"Note for the manager" <textarea value={edit @draft.note}></textarea></label>
    <footer>
      <p class="muted start" role="status">"{@marked_count} of {visit.stops.size} doors marked"</p>
      <button class="primary" disabled={@marked_count < visit.stops.size}>"Save the record"</button>
    </footer>
  </form>
}

fn consequence(shut_count: Int) -> Text {
  outcome = if shut_count == 0 {
    "Every apartment was entered, so this completes the check."
  } else {
    "{shut_count.with_noun("door", "doors")} didn't open, so the whole pipe will need another visit."
  }

  "{outcome} The record can't be changed afterward."
}
