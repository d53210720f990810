// The first address sends each person on to their own first screen.
import router
import ../../src/account
import ./shell { Shell }

view Home() at "/" in Shell {
  live me = await Server.account.me()

  task redirect {
    match @me.role {
      :manager => router.replace("/checks")
      :tenant => router.replace("/home")
      :technician => router.replace("/visits")
    }
  }

  <p class="sr-only">"Opening your first screen…"</p>
}
