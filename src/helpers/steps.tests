// What people do and read in a scene, without opening the page. A day is a day of March, and an
// apartment is given by its number.
//
// `Server.FILE.NAME(…)` makes the call that the page would. A client's `send` sends it and returns
// the result, or fails as it would on the page, and `post_call` returns the whole reply. A
// `call_to_` helper only makes its call, so that a test can send that later, twice or as someone
// else.
import calls { Edit, ExportCall, Seen }
import server/scenarios { TestClient }
import ../../share/building { Building }
import ../../share/dates { march }
import ../apartments { Door }
import ../checks { Check }
import ../days
import ../days_off
import ../notices
import ../office
import ../pipes { Details }
import ../plans { Plan }
import ../posting
import ../recording { Line, Sheet }

// ## The settings and the days off

pub fn set_building(manager: TestClient, changed: Building) {
  _ = manager.send(Server.office.update(Edit.of(manager.send(Server.office.building()), changed)))
}

pub fn set_limit(manager: TestClient, daily_limit: building.DailyLimit?) {
  set_building(manager, Building { ..manager.send(Server.office.building()), daily_limit })
}

pub fn set_notice(manager: TestClient, notice_days: building.NoticeDays) {
  set_building(manager, Building { ..manager.send(Server.office.building()), notice_days })
}

pub fn close(manager: TestClient, first: Int, last: Int? = none) {
  manager.send(Server.days_off.set(march(first), march(last else first), true))
}

pub fn reopen(manager: TestClient, day: Int) {
  manager.send(Server.days_off.set(march(day), march(day), false))
}

// ## Apartments and pipes

pub fn apartment_id(manager: TestClient, label: Str) -> Text {
  listed = manager.send(Server.apartments.list())
  copy (listed.first_where(it => it.door.label == label) else panic("no such apartment")).id
}

pub fn set_door(manager: TestClient, label: Str, door: Door) {
  listed = manager.send(Server.apartments.list()).filter(it => it.door.label == label)
  _ = manager.send(Server.apartments.update(listed[0].id, Edit.of(listed[0].door, door)))
}

// Returns the new pipe's id.
pub fn add_pipe(manager: TestClient, name: Str, labels: [Str], due: Int) -> Text {
  ids = labels.map(label => apartment_id(manager, label))
  manager.send(Server.pipes.add(Details {
    name,
    place: "Under the sink",
    apartments: ids,
    due: march(due),
  }))
}

pub fn set_apartments(manager: TestClient, id: Str, labels: [Str]) {
  saved = manager.send(Server.pipes.details(id))
  edited = Details { ..saved, apartments: labels.map(label => apartment_id(manager, label)) }
  _ = manager.send(Server.pipes.update(id, Edit.of(saved, edited)))
}

pub fn set_due(manager: TestClient, id: Str, due: Int) {
  saved = manager.send(Server.pipes.details(id))
  _ = manager.send(Server.pipes.update(id, Edit.of(saved, Details { ..saved, due: march(due) })))
}

pub fn check_of(manager: TestClient, pipe_id: Str) -> Check {
  manager.send(Server.checks.one(pipe_id)).check
}

// ## Visits

pub fn call_to_post(manager: TestClient, pipe_id: Str, day: Int) -> ExportCall<()> {
  seen = Seen.of(manager.send(Server.checks.one(pipe_id)).seen)
  Server.posting.post(seen, march(day), Building {}.hours, "")
}

pub fn post_for(manager: TestClient, pipe_id: Str, day: Int) {
  manager.send(call_to_post(manager, pipe_id, day))
}

pub fn posted_id(manager: TestClient, pipe_id: Str) -> Text {
  copy manager.send(Server.checks.one(pipe_id)).seen.posted_id else ""
}

pub fn call_to_cancel(manager: TestClient, pipe_id: Str) -> ExportCall<()> {
  Server.posting.cancel(posted_id(manager, pipe_id))
}

pub fn cancel_visit(manager: TestClient, pipe_id: Str) {
  manager.send(call_to_cancel(manager, pipe_id))
}

pub fn plan_of(manager: TestClient, left_out: List<Text> = []) -> Plan {
  manager.send(Server.plans.draft(none, left_out))
}

pub fn call_to_post_plan(plan: Plan) -> ExportCall<()> {
  Server.plans.post(plan.entries, plan.building.hours, "")
}

// Records the pipe's posted visit. Every door opens but those that are `shut`.
pub fn call_to_record(manager: TestClient, pipe_id: Str, shut: [Str] = []) -> ExportCall<Bool> {
  shut_ids = shut.map(label => apartment_id(manager, label))
  doors = manager.send(Server.pipes.details(pipe_id)).apartments.map(id => Line {
    apartment_id: id,
    outcome: if shut_ids.has(id) { :no_answer } else { :entered },
  })

  Server.recording.record(posted_id(manager, pipe_id), Sheet { doors })
}

// ## Tenants

pub fn mark(tenant: TestClient, first: Int, last: Int? = none) {
  tenant.send(Server.days.mark(march(first), march(last else first), true))
}

// The day and the fate of each of their notices, as in "4 coming".
pub fn fates(tenant: TestClient) -> List<Text> {
  tenant.send(Server.notices.mine()).notices.map(it => "{it.day.day} {it.fate.name}")
}
