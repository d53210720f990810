// The manager's settings for the building.
import editing { Draft }
import locale
import widgets/toasts
import ../../share/building { Building, Hours }
import ../../src/days_off
import ../../src/office
import ./days_off_card { DaysOffCard }
import ./layout { Field }
import ./shell { Shell }

view SettingsScreen() at "/settings" in Shell {
  live saved = await Server.office.building()
  live zones = await Server.office.zones()
  live is_zone_chosen = await Server.office.is_zone_chosen()
  live closed = await Server.days_off.list()

  <title>"Settings"</title>
  <hgroup>
    <h1>"Settings"</h1>
    <p>
      "Posted visits keep their days and hours. A longer notice period or another time zone is refused if it would cut a coming visit's notice short."
    </p>
  </hgroup>
  if not @is_zone_chosen { <UtcQuestion/> }
  <SettingsForm saved={@saved} zones={@zones}/>
  <DaysOffCard closed={@closed}/>
}

view UtcQuestion() {
  fn confirm() {
    await Server.office.confirm_utc()
    toasts.show("UTC is saved as the building's time zone.", kind: :success)
  }

  <div class="alert warning form-card">
    <span>
      "Days are counted in UTC. If the building is in another time zone, save that below."
    </span>
    <button on.click={await confirm()}>"UTC is right"</button>
  </div>
}

view SettingsForm(saved: Building, zones: List<Text>) {
  var draft = Draft.of(saved)

  <form
    class="card form-card"
    edits={edit @draft}
    key={1}
    on.submit={
      await Server.office.update(form)
      toasts.show("The settings are saved.", kind: :success)
    }
  >
    <Field label="Building" value={edit @draft.name} required/>
    <Field
      label="How tenants reach you"
      hint="This is on every notice."
      value={edit @draft.contact}
    />
    <div class="field">
      <label>
        "Time zone"
        <select value={edit @draft.zone}>
          for zone in zones { <option value={zone}>{zone}</option> }
        </select>
      </label>
      if locale.zone_name() is some(own) and zones.has(own) and own != @draft.zone.text() {
        <button type="button" class="link start" on.click={@draft.zone.set(own)}>
          "Use this device's zone, {own}"
        </button>
      }
    </div>
    <Field
      label="Days of notice"
      hint="Whole days between posting and the visit. With 2, a notice that's posted on Monday allows entry on Thursday."
      type="number"
      value={edit @draft.notice_days}
      required
    />
    <Field
      label="Apartments a day"
      hint="The most that the technician can enter in one day. Leave it blank for no limit."
      type="number"
      value={edit @draft.daily_limit}
    />
    <fieldset>
      <legend>"Working days"</legend>
      <div class="row weekdays">
        for weekday in 1..=7 {
          <label>
            <input type="checkbox" value={weekday} checked={edit @draft.workdays}/>
            {locale.weekday_name(weekday, short: true)}
          </label>
        }
      </div>
    </fieldset>
    <fieldset>
      <legend>"Usual hours of a visit"</legend>
      <div class="pair">
        <Field label="From" type="time" value={edit @draft.hours.from} required/>
        <Field label="Until" type="time" value={edit @draft.hours.until} required/>
      </div>
    </fieldset>
    <footer><button class="primary">"Save"</button></footer>
  </form>
}
