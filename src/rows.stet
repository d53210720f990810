// The rows that the server saves. A form shows the message that follows each `where`.
import time { Date }
import unicode
import server/store
import ../share/building { Hours, Name, Remark }
import ../share/doors { Outcome }

pub type UserName = Text
  where not it.is_blank() and it.char_count() <= 100, "Enter a name of up to 100 characters."

// What has become of the last link to someone who hasn't accepted. The text is a manager's id,
// which an earlier release didn't save.
pub type Invitation = sent_by(Text) | sent_earlier | ended

pub data InvitationIndexes { sender: store.Index<Text> }

pub InvitationIndexes is store.Indexes<Text, Invitation> {
  fn add_keys(edit self, _id: Text, invitation: Invitation) {
    if invitation is :sent_by(sender_id) { @sender.add(sender_id) }
  }
}

// ## Apartments

pub type DoorLabel = Text
  where not it.is_blank() and it.char_count() <= 12, "An apartment's number has 1 to 12 characters."

pub type Floor = Int where -9 <= it <= 200, "Enter a floor from -9 to 200."

pub data Apartment { label: DoorLabel, floor: Floor }

pub data ApartmentIndexes { label: store.Index<Text> }

pub ApartmentIndexes is store.Indexes<Text, Apartment> {
  fn add_keys(edit self, _id: Text, apartment: Apartment) {
    @label.add_unique(unicode.name_key(apartment.label))
  }
}

// Where a tenant lives. An apartment may have any number of tenants.
pub data Home { apartment_id: Text }

pub data HomeIndexes { apartment: store.Index<Text> }

pub HomeIndexes is store.Indexes<Text, Home> {
  fn add_keys(edit self, _tenant_id: Text, home: Home) { @apartment.add(home.apartment_id) }
}

// The days that don't suit one tenant, in order. They may show when a home is empty.
pub data Diary { days: List<Date> }

// ## Pipes

pub type ApartmentIds = List<Text> where 1 <= it.size <= 250, "Choose from 1 to 250 apartments."

// Whether a check is done. The text is the id of the visit that completed it, and completion.stet
// says how one case leads to another.
pub type Completion = open | complete(Text) | reopened(Text)

// `place` says where the pipe runs inside an apartment, so that tenants can clear the way.
// `completion` is that of the check that's `due`.
pub data Pipe {
  name: Name,
  place: Remark,
  apartments: ApartmentIds,
  due: Date,
  completion: Completion = :open,
}

pub Pipe is store.Row {
  version = 2

  fn upgrade(take old: PipeV1) -> Pipe {
    completion: Completion = match (old.completed_by, old.reopened_from) {
      (some(visit_id), _) => :complete(visit_id)
      (none, some(visit_id)) => :reopened(visit_id)
      (none, none) => :open
    }

    Pipe { name: old.name, place: old.place, apartments: old.apartments, due: old.due, completion }
  }
}

// A pipe as earlier releases saved it.
data PipeV1 {
  name: Name,
  place: Remark,
  apartments: ApartmentIds,
  due: Date,
  completed_by: Text? = none,
  reopened_from: Text? = none,
}

pub PipeV1 is store.Row

pub data PipeIndexes { name: store.Index<Text>, apartment: store.Index<Text> }

pub PipeIndexes is store.Indexes<Text, Pipe> {
  fn add_keys(edit self, _id: Text, pipe: Pipe) {
    @name.add_unique(unicode.name_key(pipe.name))
    for id in pipe.apartments { @apartment.add(id) }
  }
}

// ## Visits

// An apartment that joined a visit after its posting. If it has no tenant listed, nothing else
// says when its notice began.
pub data Addition { apartment_id: Text, added_on: Date, added_at: Moment }

// What a visit's notices say. It has its own copy of the pipe's details, which may change later.
// `posted_at` is for a change of time zone, and is none in a visit that an earlier release saved.
pub data Terms {
  pipe_id: Text,
  pipe_name: Text,
  place: Text,
  apartments: List<Text>,
  day: Date,
  hours: Hours,
  message: Text,
  posted_on: Date,
  posted_at: Moment? = none,
  additions: List<Addition> = [],  // These are in `apartments` too.
}

pub data DoorResult { apartment_id: Text, outcome: Outcome }
pub data Report { doors: List<DoorResult>, note: Text, technician_id: Text }

pub fn Report.entered_all(self, apartments: [Text]) -> Bool {
  claim result == every id in apartments {
    any door in @doors { door.apartment_id == id and door.outcome is :entered }
  }

  apartments.all(id => @doors.has(DoorResult { apartment_id: id, outcome: :entered }))
}

pub fn Report.outcome_at(self, apartment_id: Str) -> Outcome? {
  @doors.first_where(door => door.apartment_id == apartment_id)?.outcome
}

pub type Status = posted | canceled | recorded(Report)

pub data Visit { terms: Terms, status: Status = :posted }

// Both are by the pipe's id. Since `posted` is unique, a pipe can't have two visits posted.
pub data VisitIndexes { pipe: store.Index<Text>, posted: store.Index<Text> }

pub VisitIndexes is store.Indexes<Text, Visit> {
  fn add_keys(edit self, _id: Text, visit: Visit) {
    @pipe.add(visit.terms.pipe_id)
    if visit.status is :posted { @posted.add_unique(visit.terms.pipe_id) }
  }
}

// One tenant's notice of one visit. `apartment` is its number when the notice was given.
// `given_on` and `given_at` may be none in one that an earlier release saved.
pub data Notice {
  apartment_id: Text,
  apartment: Text,
  is_read: Bool = false,
  note: Remark = "",
  given_on: Date? = none,
  given_at: Moment? = none,
}

// A mail that the relay has in full, and hasn't answered. It's `lost` once the server finds that no
// answer can come, as after a crash or a broken connection.
pub type Handover = under_way | lost(Moment)
