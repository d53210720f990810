// The last look at a plan before its notices go to the tenants.
import locale
import router
import time { TimeOfDay }
import widgets/dialog
import widgets/toasts
import ../../share/building { Hours, Remark }
import ../../share/dates
import ../../src/plans { Plan, Unreached }
import ./check_parts { UtcWarning }
import ./post_dialog { hours_between, NoticeFields, PaperReminder }

// What was typed comes back with the reason, so that it needn't be typed again for a fresh plan.
pub data Refusal { reason: Text, hours: Hours, message: Text }

pub view PlanDialog(
  plan: Plan,
  unreached: List<Unreached>,
  is_zone_chosen: Bool,
  earlier: Refusal?,
  on.refuse: Refusal,
  on.close,
) {
  live dated = plan.entries.filter(it => it.day is not none)
  live doors = Set.of(@dated.flat_map(it => it.details.apartments))
  live visits = @dated.size.with_noun("visit", "visits")

  fn post(from: TimeOfDay, until: TimeOfDay, message: Remark) {
    (hours, posted) = (hours_between(from, until), copy @visits)
    await Server.plans.post(plan.entries, hours, message) catch error {
      if error.code != "stale-plan" { fail error }
      await on.refuse(Refusal { reason: error.message, hours, message })
      return
    }

    toasts.show("The plan is posted, with {posted}.", kind: :success)
    router.push("/checks")
  }

  <dialog.Dialog aria-label="Post the plan" on.close={on.close()}>
    <h2>"Post {@visits}"</h2>
    // allow(unchecked-edit): this makes new notices, and the usual hours are only a suggestion.
    <form on.submit={await post(form)}>
      if not is_zone_chosen { <UtcWarning/> }
      <dl class="facts">
        for it in plan.days key "{it.day}" {
          names = @dated
            .filter(entry => entry.day == it.day)
            .map(
              entry => entry.details.name + if it.day > entry.details.due { " (late)" } else { "" }
            )
          <dt>{dates.short(it.day)}</dt><dd>{locale.list(names)}</dd>
        }
      </dl>
      <NoticeFields
        hours={earlier?.hours else plan.building.hours}
        message={earlier?.message else ""}
      />
      <PaperReminder
        labels={unreached.filter(it => @doors.has(it.apartment_id)).map(it => it.label)}
      />
      <footer>
        <button type="button" on.click={on.close()}>"Cancel"</button>
        <button class="primary">"Post the notices"</button>
      </footer>
    </form>
  </dialog.Dialog>
}
