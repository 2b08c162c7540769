// The table of everyone's outings.
import locale
import extra/data_table { column }
import ../../src/logbook { Entry }
import ./layout { Shell }

view LogbookScreen(edit same_day: Bool = false) at "/outings" in Shell {
  live entries = await Server.logbook.entries()
  live columns = [
    column("day", "Day"),
    column("habitat", "Habitat", filter: true),
    column("senders", "Sent by", filter: true, cell_class: "wrap"),
    column("species", "Species"),
    column("new_here", "New to the habitat"),
  ]
  live shown = @entries.filter(entry => entry.shares_day or not @same_day)
  live table = data_table.table(@shown, entry => entry.party, @columns, default_sort: "-day")

  <title>"Outings"</title>
  <hgroup><h1>"Outings"</h1><p>"Every list counts, even one that finds nothing new."</p></hgroup>
  <data_table.DataTable
    table={@table}
    label="Outings"
    empty={
      if @same_day {
        "No two outings share a habitat and day."
      } else {
        "Nobody has sent a list yet."
      }
    }
  >
    view filters() {
      <label>
        <input type="checkbox" checked={edit @same_day}/>"Same habitat and day as another"
      </label>
    }
    view cell(entry, field) { <EntryCell entry={entry} field={field}/> }
  </data_table.DataTable>
}

view EntryCell(entry: Entry, field: Str) {
  match field {
    "day" => <a class="row-link" href="/outings/{entry.party}/all">{locale.date(entry.day)}</a>
    "habitat" => "{entry.habitat}"
    "senders" => "{locale.list(entry.senders)}"
    "species" => "{entry.species}"
    _ if entry.new_here > 0 => <span class="badge success">"+{entry.new_here}"</span>
    else => <span class="muted">"0"</span>
  }
}
