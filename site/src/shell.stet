// The frame around every screen that needs an account.
import avatar { Avatar }
import drafts
import icons { Icon }
import router
import widgets/dialog
import widgets/toasts
import ../../src/account
import ./layout { Layout }

pub view Shell(children: view()) in Layout {
  live me = await Server.account.me()

  // Shows what other people have done meanwhile.
  task live { await Server.follow_changes() }

  // What's shown depends on the date too, which changes without anything being saved.
  task keep_up_with_the_clock {
    loop {
      await sleep(5m)
      Server.refresh()
    }
  }

  <div class="shell">
    <header>
      <a class="brand" href="/"><Icon name={icons.door_open}/>"Entry Notices"</a>
      if @me.role is :technician {
        <nav>
          <a href="/visits" aria-current={current("visits")}>
            <Icon name={icons.calendar_days}/>"Visits"
          </a>
        </nav>
      }
      if @me.role is :manager {
        <nav>
          <a href="/checks" aria-current={current("checks")}>
            <Icon name={icons.clipboard_check}/>"Checks"
          </a>
          <a href="/visits" aria-current={current("visits")}>
            <Icon name={icons.calendar_days}/>"Visits"
          </a>
          <a href="/apartments" aria-current={current("apartments")}>
            <Icon name={icons.building}/>"Apartments"
          </a>
          <a href="/people" aria-current={current("people")}><Icon name={icons.users}/>"People"</a>
          <a href="/settings" aria-current={current("settings")}>
            <Icon name={icons.settings}/>"Settings"
          </a>
        </nav>
      }
      <div class="row end account">
        <a href="/account" aria-label="Your account">
          <Avatar name={@me.name}/>
          <span class="wide-only">{@me.name}</span>
        </a>
        <button class="ghost small" on.click={Server.sign_out("/")}>"Sign out"</button>
      </div>
    </header>
    <main class="flow"><drafts.UnsavedDrafts/> children()</main>
  </div>
  <dialog.ConfirmDialog/>
  <toasts.ToastList/>
}

fn current(section: Str) -> Literal? {
  if router.segments().first() == section { "page" } else { none }
}
