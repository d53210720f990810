// One pipe, where the manager chooses a date for its check and follows the visit.
import icons { Icon }
import time { Date }
import ../../share/dates
import ../../share/planning { Planner }
import ../../src/checks { CheckPage }
import ./check_cards { CompleteCard, PostedCard, SuggestionCard }
import ./check_parts { concerns, LateFlag, ProgressBadge }
import ./day_picker { DayPicker }
import ./parts { in_days }
import ./post_dialog { PostDialog }
import ./shell { Shell }
import ./visit_parts { StageBadge }

view CheckScreen(id: Text) at "/checks/{id}" in Shell {
  live page = await Server.checks.one(id)
  live check = @page.check
  live planner = Planner {
    building: @page.building,
    today: @page.today,
    closed: @page.closed,
    marked: @page.rows.flat_map(row => row.marked),
    door_count: @page.rows.size,
    full: @page.full,
  }

  // The day stays as it was chosen, even if the suggestion moves on while the dialog is open.
  var chosen: Date? = none

  <title>{@check.name}</title>
  <header>
    <hgroup>
      <h1>{@check.name}</h1>
      <p>
        "Due {dates.with_year(@check.due)}"
        if @check.progress is not :complete { " · {in_days(@check.due, @page.today)}" }
      </p>
    </hgroup>
    <div class="row">
      <span class="badges"><ProgressBadge check={@check}/><LateFlag check={@check}/></span>
      <a class="button" href="/checks/{id}/edit"><Icon name={icons.pencil}/>"Edit"</a>
    </div>
  </header>
  for concern in concerns(@check) key concern.text {
    <p class="alert concern" class.danger={concern.is_late} class.warning={not concern.is_late}>
      {concern.text}
    </p>
  }

  if @page.posted is some(visit) {
    <PostedCard visit={visit} check={@check} today={@page.today}/>
  } else if @page.completed_by is some(visit_id) {
    <CompleteCard check={@check} visit_id={visit_id}/>
  } else {
    <SuggestionCard check={@check} planner={@planner} on.choose={@chosen = value}/>
  }
  if @check.progress is :needs_date | :posted {
    <DayPicker
      key={id}
      rows={@page.rows}
      check={@check}
      planner={@planner}
      on.choose={@chosen = value}
    />
  }
  <History page={@page}/>

  if @chosen is some(day) {
    <PostDialog page={@page} planner={@planner} day={day} on.close={@chosen = none}/>
  }
}

view History(page: CheckPage) {
  if not page.history.is_empty() {
    <section>
      <h2>"Earlier visits"</h2>
      <ul class="list history">
        for visit in page.history {
          <li>
            <div><a href="/visits/{visit.id}">{dates.with_year(visit.day)}</a></div>
            <StageBadge visit={visit}/>
          </li>
        }
      </ul>
    </section>
  }
}
