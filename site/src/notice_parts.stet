// What the screens and the forms that give notices share.
import calls
import locale
import time { TimeOfDay }
import ../../share/building { Hours }
import ./layout { Field }

pub view UtcWarning(is_zone_chosen: Bool) {
  if not is_zone_chosen {
    <p class="alert warning">
      <span>
        "Days are counted in UTC, so a notice may be a day short where you are. "
        <a href="/settings">"Choose the time zone in Settings"</a>"."
      </span>
    </p>
  }
}

pub view PaperReminder(labels: List<Text>) {
  if not labels.is_empty() {
    <p class="muted">
      "No tenant has accepted an invitation for {locale.list(labels)}. If anyone lives there, give them a paper notice today."
    </p>
  }
}

pub view NoticeFields(hours: Hours) {
  <div class="pair">
    <Field label="From" name="from" type="time" value="{hours.from}" required/>
    <Field label="Until" name="until" type="time" value="{hours.until}" required/>
  </div>
  <label>
    "Message to the tenants"
    <textarea name="message" placeholder="The water will be off for about an hour."></textarea>
  </label>
}

pub fn hours_between(from: TimeOfDay, until: TimeOfDay) -> Hours {
  if until <= from {
    fail calls.invalid("The visit has to end after it starts.", field: "until")
  }

  Hours { from, until }
}
