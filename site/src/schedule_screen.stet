// The technician's first screen, which lists the visits.
import icons { Icon }
import time { Date }
import ../../share/dates
import ../../src/visits { Summary }
import ./parts { DateTile, in_days }
import ./shell { Shell }
import ./visit_parts { StageBadge }

view ScheduleScreen() at "/visits" in Shell {
  live schedule = await Server.visits.schedule()
  live today = @schedule.today

  <title>"Visits"</title>
  <hgroup><h1>"Visits"</h1><p>"Today is {dates.long(@today)}"</p></hgroup>
  if not @schedule.posted.any(it => it.stage is :today) {
    <p class="empty"><Icon name={icons.coffee}/>"There's no visit to make today."</p>
  }
  <Group title="Today" visits={@schedule.posted.filter(it => it.stage is :today)} today={@today}/>
  <Group
    title="Still to record"
    visits={@schedule.posted.filter(it => it.stage is :unrecorded)}
    today={@today}
  />
  <Group
    title="Coming up"
    visits={@schedule.posted.filter(it => it.stage is :coming)}
    today={@today}
  />
  <Group title="Recorded or canceled lately" visits={@schedule.recent} today={@today}/>
}

view Group(title: Str, visits: List<Summary>, today: Date) {
  if not visits.is_empty() {
    <section aria-label={title}>
      <h2>{title}</h2>
      <div class="visits">
        for visit in visits {
          <a class="card visit" class.now={visit.stage is :today} href="/visits/{visit.id}">
            <DateTile day={visit.day}/>
            <div>
              <strong>{visit.pipe_name}</strong>
              <small>"{dates.short(visit.day)}, {visit.hours.text()}"</small>
              <small>
                "{visit.door_count.with_noun("door", "doors")} · {in_days(visit.day, today)}"
              </small>
              if visit.stage is not :coming | :today { <StageBadge visit={visit}/> }
            </div>
          </a>
        }
      </div>
    </section>
  }
}
