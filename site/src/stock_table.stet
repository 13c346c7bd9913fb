// All of the stock, to search, sort and filter.
import fields
import extra/data_table { DataTable, Query, column }
import ./berm { Crate }
import ./marks { VerdictBadge }
import ./part_search
import ./parts { Part }
import ./place_sheet { look_in }
import ./spare { Spare }
import ./station
import ./words

// The table finds a row by its text. So `found_by`, which isn't drawn, repeats the search if that
// would offer the row's part in "Add a part".
data Row {
  serial: Int,
  tag: Text,
  part: Text,
  number: Text,
  system: Text,
  place: Text,
  box: Text,
  rating: Int,
  coldest: Int,
  days_unseen: Int,
  verdict: Text,
  found_by: Text,
}

Row is fields.Fields

fn row_of(spare: Spare, box: Str, found_by: Str) -> Row {
  Row {
    serial: spare.serial,
    tag: "#{spare.serial}",
    part: spare.part.label,
    number: spare.part.number,
    system: spare.part.system.label,
    place: words.place(spare.place),
    box,
    rating: spare.part.rating,
    coldest: spare.coldest,
    days_unseen: spare.days_unseen,
    verdict: spare.verdict().label,
    found_by,
  }
}

// A crate's name asks for what's in that crate, though A2 is also part of the number CA-210.
fn parts_found_by(query: Query) -> List<Part> {
  typed = query.search_words()
  names_crate = Crate.all.any(crate => typed.has(crate.label().lower_ascii()))
  if names_crate { [] } else { part_search.search(query.search) }
}

pub view StockTable() {
  var query = Query {}
  live found = parts_found_by(@query)
  live rows = station.spares.map(spare => {
    found_by = if @found.has(spare.part) { @query.search[..] } else { "" }
    row_of(spare, station.records.boxes[spare.box].label, found_by)
  })

  live columns = [
    column("part", "Part", also_shows: ["number", "found_by"]),
    column("serial", "Copy", also_shows: ["tag"]),
    column("system", "System", filter: true, cell_class: "wide-only"),
    column("place", "Place", filter: true),
    column("box", "Box"),
    column("rating", "Rated to", searchable: false),
    column("coldest", "Stored to", searchable: false),
    column("days_unseen", "Last seen", searchable: false),
    column("verdict", "Verdict", filter: true),
  ]
  live table = data_table.table(
    @rows,
    row => "{row.serial}",
    @columns,
    @query,
    default_sort: "part",
    on.query: @query = value,
  )

  <section class="panel stock">
    <DataTable table={@table} label="Stock" empty="There's nothing left in stock.">
      view cell(row, field) {
        spare = station.spares.first_where(spare => spare.serial == row.serial) else return
        match field {
          "part" => <span>{row.part}" "<small class="muted">{row.number}</small></span>
          "serial" => "{row.tag}"
          "place" => <button
            class="link"
            aria-label="Look at #{row.serial} {words.in_place(spare.place)}"
            on.click={look_in(spare.place)}
          >
            {row.place}
          </button>
          "rating" => "{words.celsius(row.rating)}"
          "coldest" => "{words.celsius(row.coldest)}"
          "days_unseen" => "{words.days_ago(row.days_unseen)}"
          "verdict" => <VerdictBadge spare={spare}/>
          else => "{@table.cell_text(row, field)}"
        }
      }
    </DataTable>
  </section>
}
