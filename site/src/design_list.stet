// A building's designs, on its register.
import calls
import fields
import icons { Icon }
import router
import extra/data_table
import ../../src/buildings { Overview }
import ../../src/comparison { ListedDesign }
import ../../src/entry { DesignId }
import ../../src/register { Design }
import ./design_forms { NewDesignDialog }
import ./past
import ./tables { ItemTable }
import ./words

data DesignRow { name: Text, bands: Text, access_points: Int }

DesignRow is fields.Fields

fn DesignRow.new(listed: ListedDesign) -> DesignRow {
  Design { details, bands, .. } = listed.design
  DesignRow { name: details.name, bands: words.bands(bands), access_points: details.access_points }
}

// None sorts, since the order says which design is the earlier.
fn columns() -> List<data_table.Column> {
  [
    data_table.column("name", "Design", sortable: false, cell_class: "wrap"),
    data_table.column("access_points", "Access points", sortable: false),
    data_table.column("bands", "Bands", sortable: false, cell_class: "wrap"),
    data_table.column("point", "Figures of", cell_class: "wrap", has_data: false),
  ]
}

pub view DesignList(overview: Overview) {
  var is_recording = false

  <section class="designs stack">
    <header>
      <h2>"Designs"</h2>
      if overview.vantage.may.decide {
        <button on.click={@is_recording = true}><Icon name={icons.plus}/>"Record a design"</button>
      }
    </header>
    if overview.designs.is_empty() {
      <p class="muted">"No design has been recorded."</p>
    } else {
      <ItemTable
        items={overview.designs}
        row_of={listed => DesignRow(listed)}
        columns={columns()}
        label="Designs"
      >
        view cell(listed, field, text) {
          design = listed.design
          match field {
            "name" => <div class="row">
              <a class="design-name" href={past.link(overview.vantage, :design(design.id))}>
                {design.details.name}
              </a>
              if design.withdrawal is not none { <span class="badge">"Withdrawn"</span> }
              if listed.is_out_of_date { <span class="badge warning">"Out of date"</span> }
            </div>
            "point" => <div>
              {words.point_of(design)} <small>"Recorded by {words.byline(design.recorded)}"</small>
            </div>
            else => "{text}"
          }
        }
      </ItemTable>

      // A comparison has the designs' latest details, so the past doesn't offer one.
      if past.is_present(overview.vantage) {
        <CompareForm
          building={overview.vantage.viewed.building}
          designs={overview.designs.map(it => it.design)}
        />
      }
    }
  </section>
  if @is_recording {
    <NewDesignDialog shown={overview.vantage.viewed} on.close={@is_recording = false}/>
  }
}

// This starts with the last two designs.
view CompareForm(building: Str, designs: [Design]) {
  live first = designs[max(0, designs.size - 2)].id
  live second = if designs.size > 1 { "{designs[designs.size - 1].id}" } else { "" }

  fn compare(design: DesignId, to: DesignId?) {
    if to == design { fail calls.invalid("Choose two different designs.") }
    address: Href = "/buildings/{building}/designs/{design}/compare"
    router.push(if to is some(id) { "{address}?to={id}" } else { address })
  }

  <form class="row compare" on.submit={compare(form)}>
    <label>
      "Design"
      <select name="design" value="{@first}"><DesignOptions designs={designs}/></select>
    </label>
    <label>
      "Against"
      <select name="to" value={@second}>
        <DesignOptions designs={designs}/>
        <option value="">"The present"</option>
      </select>
    </label>
    <button>"Compare"</button>
  </form>
}

view DesignOptions(designs: [Design]) {
  for design in designs {
    <option value="{design.id}">{words.design_name(design)}</option>
  }
}
