// The manager's first screen, which shows how every check stands.
import icons { Icon }
import time { Date }
import extra/data_table
import ../../share/dates
import ../../src/checks { Check }
import ../../src/plans { Miss }
import ./building_drawing { BuildingDrawing }
import ./check_parts { concerns, LateFlag, ProgressBadge }
import ./notice_parts { UtcWarning }
import ./shell { Shell }

view ChecksScreen() at "/checks" in Shell {
  live overview = await Server.checks.overview()
  live all = @overview.checks

  <title>"Pipe checks"</title>
  <header>
    <hgroup>
      <h1>"Pipe checks"</h1>
      <p>"{@overview.building} · {dates.long(@overview.today)}"</p>
    </hgroup>
    <div class="row">
      if not @all.is_empty() {
        <a class="button" href="/checks/plan">
          <Icon name={icons.calendar_range}/>"Plan the checks"
        </a>
      }
      <a class="button primary" href="/checks/new"><Icon name={icons.plus}/>"Add a pipe"</a>
    </div>
  </header>
  <UtcWarning is_zone_chosen={@overview.is_zone_chosen}/>
  if @all.is_empty() {
    <FirstSteps/>
  } else {
    <Totals all={@all}/>
    <Attention all={@all} crowded_out={@overview.crowded_out} today={@overview.today}/>
    <section><h2>"All pipes"</h2><CheckTable all={@all}/></section>
    <section><h2>"The building"</h2><BuildingDrawing checks={@all}/></section>
  }
}

view FirstSteps() {
  <div class="card stack form-card">
    <h2>"Set up your building"</h2>
    <ol class="steps">
      <li>
        <a href="/settings">"Check the settings"</a>
        <small>"How much notice tenants are owed, and your time zone."</small>
      </li>
      <li><a href="/apartments">"List the apartments"</a><small>"A floor at a time."</small></li>
      <li>
        <a href="/people">"Invite tenants and a technician"</a>
        <small>"Each is mailed a link to choose a password."</small>
      </li>
      <li>
        <a href="/checks/new">"Add your first pipe"</a>
        <small>"The app then suggests a date for its check."</small>
      </li>
    </ol>
  </div>
}

view Totals(all: List<Check>) {
  live late_count = all.count(it => it.lateness is not none)

  <dl class="stats">
    <div><dt>"Can't be on time"</dt><dd class.danger={@late_count > 0}>"{@late_count}"</dd></div>
    <div><dt>"Need a date"</dt><dd>"{all.count(it => it.progress is :needs_date)}"</dd></div>
    <div><dt>"Posted"</dt><dd>"{all.count(it => it.progress is :posted | :unrecorded)}"</dd></div>
    <div>
      <dt>"Complete"</dt><dd>"{all.count(it => it.progress is :complete)} of {all.size}"</dd>
    </div>
  </dl>
}

view Attention(all: List<Check>, crowded_out: List<Miss>, today: Date) {
  live troubled = all.filter(it => not concerns(it).is_empty())

  if not @troubled.is_empty() or not crowded_out.is_empty() {
    <section>
      <h2>"Needs your attention"</h2>
      <div class="troubles">
        for check in @troubled {
          <a class="trouble" class.late={check.lateness is not none} href="/checks/{check.id}">
            <Icon name={if check.lateness is none { icons.triangle_alert } else { icons.flag }}/>
            <strong>{check.name}</strong>
            <span>{concerns(check).map(it => it.text).join(" ")}</span>
          </a>
        }
        for miss in crowded_out {
          check = all.first_where(it => it.id == miss.pipe_id) else continue
          <a class="trouble" href="/checks/plan?due_by={dates.horizon(today)}">
            <Icon name={icons.triangle_alert}/>
            <strong>{check.name}</strong>
            <span>
              "It's due on {dates.short(check.due)}, but a plan of all the checks would give it "
              if miss.day is some(day) { "{dates.short(day)}." } else { "no day." }
            </span>
          </a>
        }
      </div>
    </section>
  }
}

view CheckTable(all: List<Check>) {
  live columns = [
    data_table.column("name", "Pipe"),
    data_table.column("apartments", "Apartments", cell_class: "wrap", has_data: false),
    data_table.column("due", "Due"),
    data_table.column("day", "Visit"),
    data_table.column("progress", "Status"),
  ]
  live table = data_table.table(all, it => it.id, @columns)

  <data_table.Table table={@table} label="Pipes">
    view cell(check, field) {
      match field {
        "name" => <a class="row-link" href="/checks/{check.id}"><strong>{check.name}</strong></a>
        "apartments" => <span class="muted">
          {check.doors.reversed().map(it => it.label).join(", ")}
        </span>
        "due" => "{dates.with_year(check.due)}"
        "day" => match check.day {
          some(day) if check.progress is :needs_date => <span class="muted">
            "Earliest: {dates.short(day)}"
          </span>
          some(day) => "{dates.short(day)}"
          none => <span class="muted">
            match check.obstacle {
              some(:too_large | :days_full) => "No day has room"
              some(:no_working_day) => "No day is open"
              else => "No day suits"
            }
          </span>
        }
        else => <span class="badges"><ProgressBadge check={check}/><LateFlag check={check}/></span>
      }
    }
  </data_table.Table>
  if @table.page_count > 1 { <data_table.Footer table={@table}/> }
}
