// A tenant's one screen.
import ../../src/days
import ./marked_days { MarkedDays }
import ./shell { Shell }

view TenantScreen() at "/home" in Shell {
  live mine = await Server.days.mine()

  <title>"Your apartment"</title>
  if @mine.apartment is some(apartment) {
    <hgroup><h1>"Apartment {apartment}"</h1><p>{@mine.building}</p></hgroup>
    <MarkedDays today={@mine.today} marked={@mine.marked}/>
  } else {
    <h1>{@mine.building}</h1>
    <p class="empty">"Your account isn't linked to an apartment. Ask your property manager."</p>
  }
}
