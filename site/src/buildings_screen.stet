// The first screen lists the team's buildings.
import icons { Icon }
import text_search
import ../../src/account
import ../../src/buildings { Listing }
import ../../src/samples
import ./building_forms { NewBuildingDialog }
import ./layout { Shell }
import ./words { byline, whose_and_where }

view BuildingsScreen(edit search: Text = "") at "/" in Shell {
  live me = await Server.account.me()
  live listings = await Server.buildings.list()
  live found = @listings.filter(
    it => text_search.contains("{it.details.name} {whose_and_where(it.details)}", @search.trim())
  )
  var is_adding = false

  <title>"Buildings"</title>
  <header>
    <h1>"Buildings"</h1>
    if @me.is_lead {
      if not @listings.any(it => it.is_sample) {
        <button class="ghost" on.click={await Server.samples.load()}>
          "Load sample buildings"
        </button>
      }
      <button class="primary" on.click={@is_adding = true}>
        <Icon name={icons.plus}/>"Add a building"
      </button>
    }
  </header>
  if @listings.is_empty() {
    <div class="empty">
      <Icon name={icons.building}/>
      <h2>"No buildings yet"</h2>
      <p>"Each building that a lead adds gets its own register of wall types."</p>
    </div>
  } else {
    <input
      type="search"
      class="short-form"
      aria-label="Search"
      placeholder="Search by name, client or address"
      value={edit @search}
    />
    if @found.is_empty() { <p class="empty">"No building matches that."</p> }
  }
  <div class="buildings">
    for listing in @found { <BuildingCard listing={listing}/> }
  </div>
  if @is_adding { <NewBuildingDialog on.close={@is_adding = false}/> }
}

view BuildingCard(listing: Listing) {
  <article class="card building">
    <h2><a href="/buildings/{listing.id}">{listing.details.name}</a></h2>
    <p class="muted">{whose_and_where(listing.details)}</p>
    <p class="counts">
      {listing.wall_count.with_noun("wall type", "wall types")}
      " · {listing.pair_count.with_noun("pair", "pairs")}"
    </p>
    <div class="last-figure">
      if listing.last_figure is some(line) {
        <small class="muted">"Latest figure"</small>
        <p>"{line.stamp.author.name} {line.deed}."</p>
      } else {
        <p class="muted">"No figure has been adopted yet."</p>
      }
    </div>
    <small class="muted">"Last entry by {byline(listing.last_entry)}"</small>
    <div class="row">
      if listing.review_count > 0 {
        <span class="badge warning">
          "{listing.review_count.with_noun("figure", "figures")} to review"
        </span>
      }
      if listing.is_design_out_of_date { <span class="badge warning">"Design out of date"</span> }
      if listing.is_sample { <span class="badge">"Sample"</span> }
    </div>
  </article>
}
