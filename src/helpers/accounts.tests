// The people in a scene. Ann's address is ann@example.com, and every password is "a-password".
import calls { Edit }
import test_tabs { BrowserTab }
import server/scenarios { TestClient, anonymous, as_user, checkpoint, wait }
import ../../share/roles { Role }
import ../account
import ../people { Person, Profile }
import ../reset
import ./inbox { mailed_code }
import ./steps { apartment_id }

// ## Signing in

// The settings in `play` add a manager, who is `signed_in("manager")`.
pub fn signed_in(name: Str) -> TestClient {
  signing_in = Server.account.sign_in("{name}@example.com", "a-password")
  as_user(name).with_login(anonymous().post_call(signing_in))
}

pub fn sign_in_by_form(tab: BrowserTab, name: Str, password: Str) {
  tab.type("Email", "{name}@example.com")
  tab.type("Password", password)
  tab.click("Sign in")
}

// ## Inviting

// Returns someone whom the manager has invited, and their account's id. `home` is an apartment's
// number.
pub fn invited(name: Str, role: Role = :tenant, home: Str? = none) -> (TestClient, Text) {
  manager = signed_in("manager")
  expect accepts(invitation(manager, name, role, home))
  (signed_in(name), id_of(manager, name))
}

pub fn technician() -> TestClient { invited("tess", :technician).0 }

// Invites someone, and returns the code in their link.
pub fn invitation(manager: TestClient, name: Str, role: Role = :tenant, home: Str? = none) -> Text {
  since = checkpoint()
  profile = Profile { name, role, apartment_id: home.map(label => apartment_id(manager, label)) }
  manager.send(Server.people.invite("{name}@example.com", profile))
  mailed_code(name, since)
}

pub fn new_link(manager: TestClient, name: Str) -> Text {
  wait(1m)  // for any other mail to them
  since = checkpoint()
  manager.send(Server.people.send_new_link(id_of(manager, name)))
  mailed_code(name, since)
}

// Uses a link, and returns whether it worked.
pub fn accepts(code: Str) -> Bool {
  anonymous().send(Server.reset.set_password(code, "a-password")) catch refusal {
    expect refusal.code == "bad-link"
    return false
  }

  true
}

// ## The list of people

pub fn person(manager: TestClient, name: Str) -> Person {
  everyone = manager.send(Server.people.list())
  copy (everyone.first_where(it => it.email == "{name}@example.com") else panic("not listed"))
}

pub fn id_of(manager: TestClient, name: Str) -> Text { copy person(manager, name).id }

pub fn set_role(manager: TestClient, name: Str, role: Role) {
  Person { id, profile, .. } = person(manager, name)
  _ = manager.send(Server.people.update(id, Edit.of(profile, Profile { ..profile, role })))
}

pub fn move_to(manager: TestClient, name: Str, home: Str?) {
  Person { id, profile, .. } = person(manager, name)
  moved = Profile { ..profile, apartment_id: home.map(label => apartment_id(manager, label)) }
  _ = manager.send(Server.people.update(id, Edit.of(profile, moved)))
}
