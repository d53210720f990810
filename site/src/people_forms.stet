// The dialogs that invite someone and edit their account.
import editing { Draft }
import widgets/dialog
import widgets/toasts
import ../../share/roles { Role }
import ../../src/apartments { ListedApartment }
import ../../src/people { Person, Profile }
import ./layout { Field }
import ./notice_parts { UtcWarning }

pub view Invite(homes: List<ListedApartment>, is_zone_chosen: Bool, on.close) {
  var draft = Draft<Profile>.blank().preset((edit new) => new.role.set(:tenant))

  <dialog.Dialog aria-label="Invitation" on.close={on.close()}>
    <h2>"Invite someone"</h2>
    <form
      edits={edit @draft}
      key={1}
      on.submit={
        await Server.people.invite(form)
        toasts.show("They've been mailed a link to choose a password.", kind: :success)
        on.close()
      }
    >
      <Field label="Email" name="email" type="email" required autocomplete="off"/>
      <ProfileFields profile={edit @draft} homes={homes} is_zone_chosen={is_zone_chosen}/>
      <footer>
        <button type="button" on.click={on.close()}>"Cancel"</button>
        <button class="primary">"Send invitation"</button>
      </footer>
    </form>
  </dialog.Dialog>
}

pub view PersonEditor(
  person: Person,
  homes: List<ListedApartment>,
  is_zone_chosen: Bool,
  on.close,
) {
  var draft = Draft.of(person.profile)

  <dialog.Dialog aria-label="Edit the account" on.close={on.close()}>
    <hgroup><h2>{person.profile.name}</h2><p>{person.email}</p></hgroup>
    <form
      edits={edit @draft}
      key={person.id}
      on.submit={
        await Server.people.update(person.id, form)
        on.close()
      }
    >
      <ProfileFields
        profile={edit @draft}
        homes={homes}
        is_zone_chosen={is_zone_chosen}
        is_me={person.is_me}
      />
      if not person.is_me { <div class="row"><AccountButtons person={person}/></div> }
      <footer>
        <button type="button" on.click={on.close()}>"Cancel"</button>
        <button class="primary">"Save"</button>
      </footer>
    </form>
  </dialog.Dialog>
}

view ProfileFields(
  edit profile: Draft<Profile>,
  homes: List<ListedApartment>,
  is_zone_chosen: Bool,
  is_me: Bool = false,
) {
  <Field label="Name" value={edit @profile.name} required autocomplete="off"/>
  <div class="pair">
    <label>
      "Role"
      <select value={edit @profile.role} disabled={is_me}>
        for role in Role.all { <option value={role.name}>{role.title}</option> }
      </select>
    </label>
    if @profile.role.value() is some(:tenant) {
      <label>
        "Apartment"
        <select value={edit @profile.apartment_id}>
          <option value="">"None"</option>
          for home in homes { <option value={home.id}>{home.door.label}</option> }
        </select>
      </label>
    }
  </div>

  // Giving a tenant an apartment gives them a notice of each visit that's posted for it.
  if @profile.role.value() is some(:tenant) { <UtcWarning is_zone_chosen={is_zone_chosen}/> }
  if @profile.role.value() is some(:manager) and not is_me {
    <small class="muted">"A manager can demote or disable any other manager, including you."</small>
  }
}

view AccountButtons(person: Person) {
  fn disable() {
    detail = if person.profile.role is :manager {
      "They'll be signed out. Anyone who hasn't used a link that they sent will need a new one."
    } else {
      "They'll be signed out. A tenant is also moved out, and gets no more notices."
    }

    if await dialog.confirm(
      "Disable {person.profile.name}?",
      detail: detail,
      accept: "Disable",
      is_destructive: true,
    ) {
      await Server.people.set_disabled(person.id, true)
    }
  }

  match person.standing {
    :active => <button type="button" class="small" on.click={await disable()}>
      "Disable account"
    </button>
    :disabled => <button
      type="button"
      class="small"
      on.click={await Server.people.set_disabled(person.id, false)}
    >
      "Enable account"
    </button>
    :invited => {
      <button
        type="button"
        class="small"
        on.click={
          await Server.people.send_new_link(person.id)
          toasts.show("A new link is on its way.", kind: :success)
        }
      >
        "Send a new link"
      </button>
      <button type="button" class="small" on.click={await Server.people.withdraw(person.id)}>
        "Withdraw invitation"
      </button>
    }
  }
}
