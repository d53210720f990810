// The calendar on which a tenant marks the days that don't suit them.
import icons { Icon }
import locale
import time { Date, YearMonth }
import ../../share/dates
import ../../src/days
import ./layout { Field }

pub view MarkedDays(today: Date, marked: List<Date>, visit_days: List<Date>) {
  var months_on = 0
  live shown = [0, 1].filter_map(n => today.year_month().plus_months(@months_on + n))

  <section>
    <header>
      <hgroup>
        <h2>"Days that don't suit you"</h2>
        <p>
          "Tap a day, and no new visit can be posted for it. Only you and the manager can see these."
        </p>
      </hgroup>
      <div class="row">
        <button
          class="icon"
          aria-label="Earlier months"
          disabled={@months_on == 0}
          on.click={@months_on -= 1}
        >
          <Icon name={icons.chevron_left}/>
        </button>
        <button
          class="icon"
          aria-label="Later months"
          disabled={@months_on == 11}
          on.click={@months_on += 1}
        >
          <Icon name={icons.chevron_right}/>
        </button>
      </div>
    </header>
    <div class="calendar">
      for month in @shown key "{month}" {
        <Month month={month} today={today} marked={marked} visit_days={visit_days}/>
      }
      <div class="stack">
        <Stretches marked={marked}/>
        <AwayForm/>
      </div>
    </div>
  </section>
}

view Month(month: YearMonth, today: Date, marked: List<Date>, visit_days: List<Date>) {
  live first = month.first_day()
  live name = locale.date(@first, :month_and_year)

  <div class="month" role="group" aria-label={@name}>
    <h3>{@name}</h3>
    for weekday in 1..=7 {
      <small aria-hidden="true">{locale.weekday_name(weekday, short: true)}</small>
    }
    for day in @first.through(month.last_day()) key "{day}" {
      <Day day={day} today={today} is_saved={marked.has(day)} has_visit={visit_days.has(day)}/>
    }
  </div>
}

view Day(day: Date, today: Date, is_saved: Bool, has_visit: Bool) {
  // A tap shows at once, and goes back if it can't be saved.
  live is_marked = Server.days.mark.pending_for(day)?.is_unsuitable else is_saved

  <button
    class="plain day"
    style.grid-column="{day.weekday()}"
    class.visit={has_visit}
    aria-label="{dates.long(day)}{if has_visit { ", which has a visit" } else { "" }}"
    aria-pressed={@is_marked}
    aria-current={if day == today { "date" }}
    disabled={day < today or day > dates.horizon(today)}
    on.click={Server.days.mark(day, day, not @is_marked)}
  >
    "{day.day}"
  </button>
}

view Stretches(marked: List<Date>) {
  <h3>"You've marked"</h3>
  if marked.is_empty() {
    <p class="muted">"No days, so any working day may be chosen."</p>
  }
  <ul class="list stretches">
    for (first, last) in dates.stretches(marked) key "{first}" {
      words = if first == last {
        dates.short(first)
      } else {
        "{dates.short(first)} to {dates.short(last)}"
      }
      <li>
        <p>{words}</p>
        <button
          class="ghost small"
          aria-label="Clear {words}"
          on.click={await Server.days.mark(first, last, false)}
        >
          "Clear"
        </button>
      </li>
    }
  </ul>
}

view AwayForm() {
  fn mark(first: Date, last: Date) { await Server.days.mark(first, last, true) }

  <h3>"Away for a while?"</h3>
  <form
    data-never-store=""
    on.submit={
      await mark(form)
      form.reset()
    }
  >
    <div class="pair">
      <Field label="First day" name="first" type="date" required/>
      <Field label="Last day" name="last" type="date" required/>
    </div>
    <button>"Mark these days"</button>
  </form>
}
