// The card at the top of a pipe's screen, which says what comes next.
import time { Date }
import widgets/dialog
import widgets/toasts
import ../../share/dates
import ../../share/planning { Obstacle, Planner }
import ../../src/checks { Check }
import ../../src/pipes
import ../../src/posting
import ../../src/visits { FullVisit }
import ./check_parts { why_no_day }
import ./layout { Field }
import ./notice_parts { PaperReminder }
import ./parts { DateTile, in_days }
import ./visit_parts { Riser }

pub view SuggestionCard(check: Check, planner: Planner, on.choose: Date) {
  <div class="card lead">
    if check.day is some(day) {
      <DateTile day={day}/>
      <hgroup>
        <p>
          "The earliest date with full notice that suits everyone"
          if planner.building.daily_limit is not none { " and has room" }
        </p>
        <h2>{dates.long(day)}</h2>
        <p class="margin">{margin(planner, day, check.due)}</p>
      </hgroup>
      <button class="primary" on.click={on.choose(day)}>"Post this date"</button>
    } else if check.obstacle is some(obstacle) {
      <hgroup><h2>{why_no_day(obstacle)}</h2><p>{way_around(obstacle)}</p></hgroup>
    }
  </div>
}

table way_around(obstacle: Obstacle) -> Str {
  :too_large      => `Raise "Apartments a day" in Settings.`
  :no_working_day => "Reopen some days in Settings."
  :no_day_suits   => "See below which apartments to talk to."
  :days_full      => `Move another visit, or raise "Apartments a day" in Settings.`
}

// Says how much room a visit on this day leaves before the check is due.
pub fn margin(planner: Planner, day: Date, due: Date) -> Text {
  if day > due {
    return "That's {time.days_between(due, day).with_noun("day", "days")} after the check is due."
  }

  if (Planner { ..planner, today: day }).lateness(due, none) is none {
    "It's on time, with room for another attempt."
  } else {
    "It's on time, but another attempt wouldn't be."
  }
}

pub view PostedCard(visit: FullVisit, check: Check, today: Date) {
  live summary = visit.summary
  live residents = visit.stops.flat_map(stop => stop.residents)
  live needs_paper = visit.stops.filter(stop => stop.added_on == today and stop.needs_paper)

  fn cancel() {
    (id, day) = (copy @summary.id, dates.long(@summary.day))
    detail = "Its tenants will be told. Another date needs full notice again."
    if await dialog.confirm(
      "Cancel the visit on {day}?",
      detail: detail,
      accept: "Cancel it",
      decline: "Keep it",
      is_destructive: true,
    ) {
      await Server.posting.cancel(id)
    }
  }

  <div class="card stack">
    <div class="lead">
      <DateTile day={@summary.day}/>
      <hgroup>
        <p>
          if check.attempt > 1 { "Attempt {check.attempt}, posted" } else { "Posted" }
          " on {dates.short(visit.posted_on)} · read by {@residents.count(it => it.is_read)} of {@residents.size}"
        </p>
        <h2>"{dates.long(@summary.day)}, {@summary.hours.text()}"</h2>
        <p>
          "The visit {if @summary.day < today { "was" } else { "is" }} {in_days(@summary.day, today)}."
        </p>
      </hgroup>
      <div class="row">
        if @summary.stage is not :unrecorded {
          <a class="button" href="/visits/{@summary.id}/paper">"Paper notices"</a>
        }
        <button class="ghost danger" on.click={await cancel()}>"Cancel the visit"</button>
      </div>
    </div>
    <PaperReminder labels={@needs_paper.map(stop => stop.door.label)}/>
    <Riser stops={visit.stops} is_posted={true}/>
  </div>
}

pub view CompleteCard(check: Check, visit_id: Text) {
  live day = check.day else check.due

  <div class="card lead">
    <DateTile day={@day}/>
    <hgroup>
      <p>"Every apartment was entered on one visit"</p>
      <h2>"Completed on {dates.with_year(@day)}"</h2>
    </hgroup>
    // allow(unchecked-edit): the date is only a suggestion, and `visit_id` stops a second plan.
    <form
      class="next"
      on.submit={
        await Server.pipes.plan_next(check.id, visit_id, form)
        toasts.show("The next check is planned.", kind: :success)
      }
    >
      <Field
        label="Next check due by"
        name="due"
        type="date"
        value="{@day.plus_months(12) else @day}"
        required
      />
      <button class="primary">"Plan it"</button>
    </form>
  </div>
}
