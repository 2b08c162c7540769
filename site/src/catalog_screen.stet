// The table of every species that's been found in the park.
import fields
import icons { Icon }
import extra/data_table { column }
import ../../src/account
import ../../src/catalog { Listed }
import ../../src/naming { Species }
import ./layout { Shell }
import ./species_parts { group_label, outing_count, SpeciesName, UncheckedKey }

data Row { species: Species, aliases: Text, group: Text, habitats: Text, outings: Int }

Row is fields.Fields

fn Row.new(listed: Listed) -> Row {
  Row {
    species: listed.species,
    aliases: listed.aliases.map(alias => alias.name).join(", "),
    group: group_label(listed.species.group),
    habitats: listed.presences.map(presence => presence.habitat).join(", "),
    outings: outing_count(listed),
  }
}

view CatalogScreen() at "/species" in Shell {
  live all = await Server.catalog.list()
  live is_leader = await Server.account.is_leader()
  live rows = @all.map(listed => Row(listed))
  live columns = [
    column("species.name", "Species", cell_class: "wrap", also_shows: ["aliases"]),
    column("group", "Group", filter: true),
    column("habitats", "Found in", cell_class: "wrap"),
    column("outings", "Outings"),
  ]
  live table =
    data_table.table(@rows, row => row.species.key, @columns, default_sort: "species.name")

  <title>"Species"</title>
  <header>
    <hgroup><h1>"Species"</h1><p>"{@all.size.with_commas()} found in the park so far"</p></hgroup>
    <Download is_leader={@is_leader}/>
  </header>
  <data_table.DataTable
    table={@table}
    label="Species"
    empty="Species will appear here as lists come in."
  >
    view cell(row, field) {
      if field == "species.name" {
        <SpeciesName species={row.species}/>
        if not row.aliases.is_empty() { <small class="muted also">"also {row.aliases}"</small> }
      } else {
        "{@table.cell_text(row, field)}"
      }
    }
  </data_table.DataTable>
  <UncheckedKey among={@all.map(listed => listed.species)}/>
}

view Download(is_leader: Bool) {
  <div class="download">
    <a class="button" href="/records.csv" download="records.csv" aria-describedby="whose-notes">
      <Icon name={icons.download}/>"Download the records"
    </a>
    <p id="whose-notes" class="muted">
      if is_leader {
        "Includes everyone's field notes, which may say where nests are. Check them before you pass it on."
      } else {
        "Includes only your own field notes."
      }
    </p>
  </div>
}
