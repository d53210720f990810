// A tenant's one screen.
import ../../src/days
import ../../src/notices
import ./marked_days { MarkedDays }
import ./notice_cards { CurrentNotices, PastNotices }
import ./shell { Shell }

view TenantScreen() at "/home" in Shell {
  live mine = await Server.days.mine()
  live inbox = await Server.notices.mine()

  <title>"Your apartment"</title>
  if @mine.apartment is some(apartment) {
    <hgroup><h1>"Apartment {apartment}"</h1><p>{@mine.building}</p></hgroup>
    <CurrentNotices
      notices={@inbox.notices}
      today={@mine.today}
      marked={@mine.marked}
      contact={@inbox.contact}
    />
    <MarkedDays
      today={@mine.today}
      marked={@mine.marked}
      visit_days={@inbox.notices.filter(it => it.fate is :coming).map(it => it.day)}
    />
  } else {
    <h1>{@mine.building}</h1>
    <p class="empty">"Your account isn't linked to an apartment. Ask your property manager."</p>
  }
  <PastNotices notices={@inbox.notices} today={@mine.today}/>
}
