// A visit's notices on paper, one to a door, for tenants who won't see theirs in the app.
import icons { Icon }
import time { Date }
import ../../share/building { Building }
import ../../share/dates
import ../../share/planning
import ../../src/office
import ../../src/visits { FullVisit }
import ./shell { Shell }

view PaperScreen(id: Text) at "/visits/{id}/paper" in Shell {
  live page = await Server.visits.one(id)
  live building = await Server.office.building()
  live is_current = @page.visit.summary.stage is :coming | :today

  <title>"Paper notices"</title>
  <header>
    <hgroup>
      <h1>"Paper notices"</h1>
      <p>
        "Hand them out on the day of posting, or the day that an apartment is added, so that they give full notice too."
      </p>
    </hgroup>
    if @is_current {
      <button class="primary" on.click={Window.print()}><Icon name={icons.printer}/>"Print"</button>
    }
  </header>
  if @is_current {
    if not planning.is_full_notice(@building.notice_days, @page.today, @page.visit.summary.day) {
      <p class="alert warning">
        "Today is too late for full notice. If anyone still hasn't been told, move the visit."
      </p>
    }
    <div class="sheets">
      for stop in @page.visit.stops {
        <Paper
          apartment={stop.door.label}
          visit={@page.visit}
          building={@building}
          today={@page.today}
        />
      }
    </div>
  } else {
    <p class="empty">"This visit has been canceled or is over."</p>
  }
}

view Paper(apartment: Str, visit: FullVisit, building: Building, today: Date) {
  live summary = visit.summary

  <article class="card stack paper">
    <hgroup><h2>"Notice of entry"</h2><p>"{building.name}, apartment {apartment}"</p></hgroup>
    <p>
      "A technician will enter your apartment on "
      <strong>"{dates.long(@summary.day)}, {@summary.day.year}, {@summary.hours.text()}"</strong>
      "."
    </p>
    <dl class="facts">
      <dt>"Why"</dt><dd>"Pipe check: {@summary.pipe_name}"</dd>
      if not @summary.place.is_blank() { <dt>"Where"</dt><dd>{@summary.place}</dd> }
      if not visit.message.is_blank() { <dt>"Message"</dt><dd>{visit.message}</dd> }
      <dt>"Printed"</dt><dd>{dates.long(today)}</dd>
      if not building.contact.is_blank() { <dt>"Contact"</dt><dd>{building.contact}</dd> }
    </dl>
  </article>
}
