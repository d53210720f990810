// The days that a manager has closed, and the form that closes or reopens a span of them.
import time { Date }
import widgets/toasts
import ../../share/dates
import ../../src/days_off
import ./layout { Field }

type Wish = close | reopen

pub view DaysOffCard(closed: List<Date>) {
  fn set(first: Date, last: Date?, wish: Wish) {
    await Server.days_off.set(first, last else first, wish is :close)
    toasts.show("The days off are saved.", kind: :success)
  }

  <div class="card stack form-card">
    <hgroup><h2>"Days off"</h2><p>"No visit can be posted for a day that's closed."</p></hgroup>
    if closed.is_empty() {
      <p class="muted">"No days are closed."</p>
    } else {
      <ul class="list days-off">
        for (first, last) in dates.stretches(closed) key "{first}" {
          words = if first == last {
            dates.with_year(first)
          } else {
            "{dates.with_year(first)} to {dates.with_year(last)}"
          }
          <li>
            <p>{words}</p>
            <button
              class="ghost small"
              aria-label="Reopen {words}"
              on.click={await set(first, last, :reopen)}
            >
              "Reopen"
            </button>
          </li>
        }
      </ul>
    }
    <form
      on.submit={
        await set(form)
        form.reset()
      }
    >
      <div class="pair">
        <Field label="First day" name="first" type="date" required/>
        <Field label="Last day" hint="Leave it blank for one day." name="last" type="date"/>
      </div>
      <footer>
        <button name="wish" value="close">"Close these days"</button>
        <button name="wish" value="reopen">"Reopen these days"</button>
      </footer>
    </form>
  </div>
}
