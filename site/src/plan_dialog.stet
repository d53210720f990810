// The last look at a plan before its notices go to the tenants.
import locale
import router
import time { TimeOfDay }
import widgets/dialog
import widgets/toasts
import ../../share/building { Remark }
import ../../share/dates
import ../../src/plans { Plan }
import ./notice_parts { hours_between, NoticeFields, PaperReminder, UtcWarning }

pub view PlanDialog(latest: Plan, left_out: List<Text>, is_zone_chosen: Bool, on.close) {
  // The days stay as they were shown, even if the screen's plan moves on while this is open.
  var plan = copy latest
  var refusal: Text? = none
  var is_approved = true

  live dated = @plan.entries.filter(it => it.day is not none)
  live visits = @dated.size.with_noun("visit", "visits")
  live doors = Set.of(@dated.flat_map(it => it.details.apartments))
  live needs_paper =
    latest.needs_paper.filter(it => @doors.has(it.apartment_id)).map(it => it.label)

  fn post(from: TimeOfDay, until: TimeOfDay, message: Remark) {
    await Server.plans.post(@plan.entries, hours_between(from, until), message) catch error {
      if error.code != "stale-plan" { fail error }
      Server.refresh()
      fresh = await Server.plans.draft(@plan.due_by, left_out)

      // A double click mustn't post days that nobody has looked at.
      (@plan, @refusal, @is_approved) = (fresh, error.message, false)
      return
    }

    toasts.show("The plan is posted, with {@visits}.", kind: :success)
    router.push("/checks")
  }

  <dialog.Dialog aria-label="Post the plan" on.close={on.close()}>
    <h2>"Post {@visits}"</h2>
    // allow(unchecked-edit): this makes new notices, and the usual hours are only a suggestion.
    <form on.submit={await post(form)}>
      <UtcWarning is_zone_chosen={is_zone_chosen}/>
      <NoticeFields hours={@plan.building.hours}/>
      if @refusal is some(reason) {
        <p class="alert danger" role="alert">"{reason} Here is a fresh plan."</p>
      }
      <Days plan={@plan}/>
      <PaperReminder labels={@needs_paper}/>
      if @refusal is not none and not @dated.is_empty() {
        <label><input type="checkbox" checked={edit @is_approved}/>"Use the fresh plan"</label>
      }
      <footer>
        <button type="button" on.click={on.close()}>"Cancel"</button>
        <button class="primary" disabled={not @is_approved}>"Post the notices"</button>
      </footer>
    </form>
  </dialog.Dialog>
}

view Days(plan: Plan) {
  live dayless = plan.entries.filter(it => it.day is none).map(it => it.details.name)

  if plan.days.is_empty() { <p>"This plan has nothing to post."</p> }
  <dl class="facts">
    for it in plan.days key "{it.day}" {
      names = plan.entries
        .filter(entry => entry.day == it.day)
        .map(entry => entry.details.name + if it.day > entry.details.due { " (late)" } else { "" })
      <dt>{dates.short(it.day)}</dt><dd>{locale.list(names)}</dd>
    }
    if not @dayless.is_empty() { <dt>"No day"</dt><dd>{locale.list(@dayless)}</dd> }
  </dl>
}
