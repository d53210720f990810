// Three weeks of days against a pipe's apartments. A column that's clear from top to bottom can be
// posted.
import icons { Icon }
import locale
import time { Date }
import ../../share/dates
import ../../share/planning { Planner }
import ../../src/checks { ApartmentDays, Check }

const days_shown = 21

pub view DayPicker(rows: List<ApartmentDays>, check: Check, planner: Planner, on.choose: Date) {
  // It opens a little before the day that matters most, however far off that is.
  var wanted_first = dates.plus(check.day else planner.today, -10)
  live first = max(@wanted_first, planner.today)
  live last = dates.plus(@first, days_shown - 1)

  <section>
    <header>
      <hgroup>
        <h2>
          if check.progress is :posted { "Move it to another day" } else { "Or choose another day" }
        </h2>
        <p>"{dates.short(@first)} to {dates.short(@last)}"</p>
      </hgroup>
      <div class="row">
        <button
          class="icon"
          aria-label="Earlier days"
          disabled={@first == planner.today}
          on.click={@wanted_first = dates.plus(@first, -14)}
        >
          <Icon name={icons.chevron_left}/>
        </button>
        <button
          class="icon"
          aria-label="Later days"
          disabled={@last >= dates.horizon(planner.today)}
          on.click={@wanted_first = dates.plus(@first, 14)}
        >
          <Icon name={icons.chevron_right}/>
        </button>
      </div>
    </header>
    <div class="picker">
      <div class="doors">
        <span class="head"></span>
        for row in rows {
          <span class="cell">
            <strong>{row.label}</strong>
            <small class="wide-only">
              if row.needs_paper { "Needs paper" } else { {row.tenants} }
            </small>
          </span>
        }
      </div>
      for day in @first.through(@last) key "{day}" {
        <DayColumn
          day={day}
          rows={rows}
          check={check}
          planner={planner}
          on.choose={on.choose(day)}
        />
      }
    </div>
    <p class="legend">
      <span><i class="open"></i>"Can be posted"</span>
      <span><i class="marked"></i>"Doesn't suit"</span>
      <span><i class="too_soon"></i>"Too soon for notice"</span>
      <span><i class="day_off"></i>"Not a working day"</span>
      if not planner.closed.is_empty() { <span><i class="closed"></i>"Closed"</span> }
      if planner.building.daily_limit is not none { <span><i class="full"></i>"No room"</span> }
    </p>
  </section>
}

view DayColumn(day: Date, rows: List<ApartmentDays>, check: Check, planner: Planner, on.choose) {
  live verdict = planner.verdict(day)
  live label = "{dates.long(day)} {verdict_text(planner, rows, day)}"

  <button
    class="plain column {@verdict.name}"
    class.current={check.day == day}
    class.due={check.due == day}
    aria-label={@label}
    title={@label}
    disabled={@verdict is not :open}
    on.click={on.choose()}
  >
    <span class="head">
      <small>{locale.date(day, :short_weekday)}</small>
      <strong>"{day.day}"</strong>
      if check.due == day { <em>"Due"</em> }
    </span>
    for row in rows {
      is_marked = row.marked.has(day)
      <span class="cell" class.marked={is_marked}>
        if is_marked { <Icon name={icons.x}/> }
      </span>
    }
  </button>
}

pub fn verdict_text(planner: Planner, rows: [ApartmentDays], day: Date) -> Text {
  planner.verdict(day).text(rows.filter(row => row.marked.has(day)).map(row => row.label))
}
