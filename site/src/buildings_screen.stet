// The first screen lists the team's buildings.
import icons { Icon }
import widgets/dialog
import ../../src/account
import ../../src/buildings { Listing }
import ./layout { Field, Shell }

view BuildingsScreen() at "/" in Shell {
  live me = await Server.account.me()
  live listings = await Server.buildings.list()
  var is_adding = false

  <title>"Buildings"</title>
  <header>
    <h1>"Buildings"</h1>
    if @me.is_lead {
      <button class="primary" on.click={@is_adding = true}>
        <Icon name={icons.plus}/>"Add a building"
      </button>
    }
  </header>
  if @listings.is_empty() {
    <div class="empty">
      <Icon name={icons.building}/>
      <h2>"No buildings yet"</h2>
      <p>"Each building that a lead adds gets its own register of wall types."</p>
    </div>
  }
  <div class="buildings">
    for listing in @listings { <BuildingCard listing={listing}/> }
  </div>
  if @is_adding { <NewBuildingDialog on.close={@is_adding = false}/> }
}

view BuildingCard(listing: Listing) {
  <article class="card building">
    <h2>{listing.details.name}</h2>
    <p class="muted">{listing.details.client}</p>
  </article>
}

view NewBuildingDialog(on.close) {
  <dialog.AlertDialog aria-label="New building" on.close={on.close()}>
    <h2>"New building"</h2>
    <form
      on.submit={
        _ = await Server.buildings.add(form)
        on.close()
      }
    >
      <Field label="Name" name="name" required/>
      <Field label="Client" name="client"/>
      <Field label="Address" name="address"/>
      <footer>
        <button type="button" on.click={on.close()}>"Cancel"</button>
        <button class="primary">"Add building"</button>
      </footer>
    </form>
  </dialog.AlertDialog>
}
