// A tenant's notices.
import editing { Draft }
import icons { Icon }
import time { Date }
import ../../share/dates
import ../../src/notices { MyNotice }
import ./parts { DateTile, in_days }

pub view CurrentNotices(notices: List<MyNotice>, today: Date, marked: List<Date>, contact: Str) {
  // A canceled notice stays at the top until its day, so that nobody waits in for nothing. But one
  // that was replaced for the same day would tell them not to expect a visit that's still coming.
  live coming = notices.filter(it => it.fate is :coming)
  live canceled = notices
    .filter(it => it.fate is :canceled and it.day >= today)
    .filter(it => not @coming.any(other => other.day == it.day and other.pipe_name == it.pipe_name))

  for notice in @canceled {
    <p class="alert canceled">
      "The notice for {notice.pipe_name} on {dates.long(notice.day)}, {notice.hours.text()}, has been canceled."
    </p>
  }
  if @coming.is_empty() {
    <p class="empty"><Icon name={icons.circle_check}/>"No visit is planned for your apartment."</p>
  }
  if not @coming.is_empty() {
    <div class="notices">
      for notice in @coming {
        <NoticeCard
          notice={notice}
          today={today}
          is_marked={marked.has(notice.day)}
          contact={contact}
        />
      }
    </div>
    <p class="muted">
      "Every apartment along a pipe has to be entered on the same day. If one door stays shut, everyone gets a new notice and another visit."
    </p>
  }
}

view NoticeCard(notice: MyNotice, today: Date, is_marked: Bool, contact: Str) {
  var is_writing = false

  <article class="card notice">
    <DateTile day={notice.day}/>
    <div class="stack">
      <hgroup>
        <p class="kind">"Notice of entry · {in_days(notice.day, today)}"</p>
        <h2>"{dates.long(notice.day)}, {notice.hours.text()}"</h2>
      </hgroup>
      <dl class="facts">
        <dt>"Why"</dt><dd>"Pipe check: {notice.pipe_name}"</dd>
        if not notice.place.is_blank() { <dt>"Where"</dt><dd>{notice.place}</dd> }
        if not notice.message.is_blank() { <dt>"Message"</dt><dd>{notice.message}</dd> }
        <dt>"Posted"</dt><dd>{dates.long(notice.posted_on)}</dd>
        if not contact.is_blank() { <dt>"Contact"</dt><dd>{contact}</dd> }
        if not notice.note.is_blank() { <dt>"Your note"</dt><dd>{notice.note}</dd> }
      </dl>
      if is_marked {
        <p class="alert warning">
          "You've marked this day, and the manager can see that. The notice was already posted, so it stands unless they move it."
        </p>
      }
      if @is_writing {
        <NoteForm notice={notice} on.close={@is_writing = false}/>
      } else {
        <div class="row">
          if notice.is_read {
            <span class="status success">"The manager knows that you've read this"</span>
          } else {
            <button class="primary" on.click={await Server.notices.confirm(notice.visit_id)}>
              "I've read this"
            </button>
          }
          <button on.click={@is_writing = true}>
            if notice.note.is_blank() { "Leave a note" } else { "Edit your note" }
          </button>
        </div>
      }
    </div>
  </article>
}

view NoteForm(notice: MyNotice, on.close) {
  var draft = Draft.of(notice.note)

  <form
    edits={edit @draft}
    key={notice.visit_id}
    on.submit={
      await Server.notices.set_note(notice.visit_id, form)
      on.close()
    }
  >
    <label>
      "Note for the technician and the manager"
      <textarea
        value={edit @draft}
        placeholder="Knock loudly. Don't let the cat out."
        autofocus
      ></textarea>
    </label>
    <footer>
      <button type="button" on.click={on.close()}>"Cancel"</button>
      <button class="primary">"Save the note"</button>
    </footer>
  </form>
}

pub view PastNotices(notices: List<MyNotice>, today: Date) {
  live past =
    notices.filter(it => it.fate is not :coming and (it.fate is not :canceled or it.day < today))

  if not @past.is_empty() {
    <section>
      <h2>"Earlier notices"</h2>
      <ul class="list past">
        for notice in @past.reversed() {
          <li>
            <div>
              {notice.pipe_name}
              <small>"{dates.with_year(notice.day)} · Apartment {notice.apartment}"</small>
            </div>
            match notice.fate {
              :canceled => <span class="badge">"Canceled"</span>
              :entered => <span class="badge success">"Your apartment was entered"</span>
              :not_entered => <span class="badge warning">"The technician couldn't get in"</span>
              :coming | :unrecorded => <span class="badge">"Not recorded yet"</span>
            }
          </li>
        }
      </ul>
    </section>
  }
}
