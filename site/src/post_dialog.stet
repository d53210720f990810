// The last look at a notice before it goes to the tenants.
import calls
import locale
import time { Date, TimeOfDay }
import widgets/dialog
import widgets/toasts
import ../../share/building { Remark }
import ../../share/dates
import ../../share/planning { Planner }
import ../../src/checks { CheckPage }
import ../../src/posting
import ./check_cards { margin }
import ./day_picker { verdict_text }
import ./notice_parts { hours_between, NoticeFields, PaperReminder, UtcWarning }

pub view PostDialog(page: CheckPage, planner: Planner, day: Date, on.close) {
  live decision = calls.deciding_on(page.seen)
  live is_open = planner.verdict(day) is :open
  live needs_paper = page.rows.filter(row => row.needs_paper).map(row => row.label)

  fn post(from: TimeOfDay, until: TimeOfDay, message: Remark) {
    await Server.posting.post(@decision.seen, day, hours_between(from, until), message)
    toasts.show("The notice is posted for {dates.long(day)}.", kind: :success)
    await on.close()
  }

  <dialog.Dialog aria-label="New notice" on.close={on.close()}>
    <hgroup>
      <h2>{dates.long(day)}</h2>
      <p>"{page.check.name}: {locale.list(page.rows.reversed().map(row => row.label))}"</p>
    </hgroup>
    // allow(unchecked-edit): this makes a new notice, and the usual hours are only a suggestion.
    <form on.submit={await post(form)}>
      <UtcWarning is_zone_chosen={page.is_zone_chosen}/>
      if @is_open {
        <p class="alert" class.warning={day > page.check.due}>
          {margin(planner, day, page.check.due)}
        </p>
      } else {
        <p class="alert danger" role="alert">
          "This day now {verdict_text(planner, page.rows, day)}. Choose another."
        </p>
      }
      <NoticeFields hours={page.building.hours}/>
      if page.posted is some(visit) {
        <p class="muted">"This cancels the visit on {dates.long(visit.summary.day)}."</p>
      }
      <PaperReminder labels={@needs_paper}/>
      <footer>
        <button type="button" on.click={on.close()}>"Cancel"</button>
        <button class="primary" disabled={not @is_open}>"Post the notice"</button>
      </footer>
    </form>
  </dialog.Dialog>
}
