// The dialogs that add apartments and edit one.
import calls
import editing { Draft }
import widgets/combobox
import widgets/dialog
import ../../src/apartments { ListedApartment }
import ./layout { Field }

pub view NewApartments(on.close) {
  var labels: List<combobox.Option> = []

  <dialog.Dialog aria-label="Add a floor's apartments" on.close={on.close()}>
    <h2>"Add apartments"</h2>
    // allow(unchecked-edit): this only adds, and the numbers start out empty.
    <form
      on.submit={
        await Server.apartments.add(form)
        on.close()
      }
    >
      <Field label="Floor" name="floor" type="number" required/>
      <div class="field">
        <label for="labels">"Apartment numbers"</label>
        <combobox.MultiSelect
          id="labels"
          name="labels"
          allows_custom={true}
          options={[]}
          chosen={@labels}
          on.change={@labels = value}
        />
        <small>"Put commas between them, as in 3A, 3B, 3C."</small>
      </div>
      <footer>
        <button type="button" on.click={on.close()}>"Cancel"</button>
        <button class="primary">"Add"</button>
      </footer>
    </form>
  </dialog.Dialog>
}

pub view ApartmentEditor(apartment: ListedApartment, on.close) {
  live decision = calls.deciding_on(apartment.door)
  var draft = Draft.of(apartment.door)

  <dialog.Dialog aria-label="Edit the apartment" on.close={on.close()}>
    <h2>"Apartment {apartment.door.label}"</h2>
    <form
      edits={edit @draft}
      key={apartment.id}
      on.submit={
        await Server.apartments.update(apartment.id, form)
        on.close()
      }
    >
      <Field label="Number" value={edit @draft.label} required/>
      <Field label="Floor" type="number" value={edit @draft.floor} required/>
      <footer>
        <button
          type="button"
          class="ghost danger start"
          on.click={await Server.apartments.remove(apartment.id, @decision.seen)}
        >
          "Remove"
        </button>
        <button type="button" on.click={on.close()}>"Cancel"</button>
        <button class="primary">"Save"</button>
      </footer>
    </form>
  </dialog.Dialog>
}
