// A day for every check that needs one, within the technician's limit.
import calls
import icons { Icon }
import time { Date }
import ../../share/dates
import ../../src/office
import ../../src/plans { DayLoad, Entry, Plan }
import ./check_parts { why_no_day }
import ./layout { Field }
import ./notice_parts { UtcWarning }
import ./parts { DateTile }
import ./plan_dialog { PlanDialog }
import ./shell { Shell }

view PlanScreen(edit due_by: Date? = none) at "/checks/plan" in Shell {
  live is_zone_chosen = await Server.office.is_zone_chosen()

  var left_out: List<Text> = []
  live latest = Server.plans.draft(@due_by, @left_out)
  live shown = calls.keep_previous(@latest)
  var is_posting = false

  <title>"The plan"</title>
  <header>
    <hgroup>
      <h1>"The plan"</h1>
      <p>"Checks are taken by due date, and each gets the earliest day that has room for it."</p>
    </hgroup>
    <button
      class="primary"
      disabled={@latest?.days.is_empty() else true}
      on.click={@is_posting = true}
    >
      "Post the plan"
    </button>
  </header>
  <UtcWarning is_zone_chosen={@is_zone_chosen}/>
  if @latest.failure is some(error) { <p class="alert danger" role="alert">{error.message}</p> }
  if @shown.value is some(plan) {
    <div class="due-by">
      <Field
        label="Checks due by"
        type="date"
        value={@due_by else plan.due_by}
        on.change={@due_by = value}
      />
    </div>
    <div class="stack" aria-busy={@shown.is_stale}>
      <PlannedChecks plan={plan} on.leave_out={@left_out.push(value)}/>
      <LeftOutChecks plan={plan} on.put_back={@left_out.retain(id => id != value)}/>
    </div>
    if @is_posting {
      <PlanDialog
        latest={plan}
        left_out={@left_out}
        is_zone_chosen={@is_zone_chosen}
        on.close={@is_posting = false}
      />
    }
  }
}

view PlannedChecks(plan: Plan, on.leave_out: Text) {
  live dayless = plan.entries.filter(it => it.day is none)

  if plan.days.is_empty() { <p class="empty">"This plan has nothing to post."</p> }
  for DayLoad { day, load } in plan.days key "{day}" {
    <div class="card planned-day">
      <DateTile day={day}/>
      <div>
        <hgroup><h2>{dates.long(day)}</h2><p>{load_text(plan, load)}</p></hgroup>
        <ul class="list">
          for entry in plan.entries if entry.day == day {
            <EntryRow entry={entry} on.leave_out={on.leave_out(entry.pipe_id)}/>
          }
        </ul>
      </div>
    </div>
  }
  if not @dayless.is_empty() {
    <section class="dayless">
      <h2>"No day"</h2>
      <ul class="list">
        for entry in @dayless {
          <EntryRow entry={entry} on.leave_out={on.leave_out(entry.pipe_id)}/>
        }
      </ul>
    </section>
  }
}

fn load_text(plan: Plan, load: Int) -> Text {
  limit = plan.building.daily_limit else return load.with_noun("apartment", "apartments")
  "{load.with_commas()} of {limit.with_noun("apartment", "apartments")}"
}

view EntryRow(entry: Entry, on.leave_out) {
  live details = entry.details

  <li>
    <div>
      <a href="/checks/{entry.pipe_id}">{@details.name}</a>
      <small>
        "Due {dates.with_year(@details.due)}"
        if entry.obstacle is some(obstacle) { " · {why_no_day(obstacle)}" }
      </small>
    </div>
    if entry.day is some(day) and day > @details.due {
      <span class="badge danger"><Icon name={icons.flag}/>"Late"</span>
    }
    <button class="ghost small" aria-label="Leave out {@details.name}" on.click={on.leave_out()}>
      "Leave out"
    </button>
  </li>
}

view LeftOutChecks(plan: Plan, on.put_back: Text) {
  if not plan.left_out.is_empty() {
    <section class="left-out">
      <h2>"Left out"</h2>
      <ul class="list">
        for check in plan.left_out {
          <li>
            <div>
              <a href="/checks/{check.pipe_id}">{check.name}</a>
              <small>"Due {dates.with_year(check.due)}"</small>
            </div>
            <button
              class="ghost small"
              aria-label="Put back {check.name}"
              on.click={on.put_back(check.pipe_id)}
            >
              "Put back"
            </button>
          </li>
        }
      </ul>
    </section>
  }
}
