// A scenario as a page for the board to read or print. It's made of the sheets that are on the
// screen.
import markup
import time
import unicode
import ./district { District }
import ./figures { Figures }
import ./inputs
import ./results
import ./scenario { Scenario }
import ./sheet { Cell, Row, Sheet }
import ./units { horizon }
import ./warnings

const style: Html = embed "report_style.html"

// Well within what any disk allows for a name.
const max_file_name_bytes = 100

// The scenario's words, with hyphens between them.
pub fn file_name(scenario: Str) -> Text {
  var words = ""
  for char in scenario.chars {
    words.push_char(if unicode.is_letter(char) or char.is_digit() { char } else { ' ' })
  }

  if words.is_blank() {
    "scenario"
  } else {
    words.first_bytes(max_file_name_bytes).words().list().join("-")
  }
}

fn row_html(row: Row) -> Html {
  var cells = List<Html>()
  for column, cell in row.cells {
    (first, end) = row.merged_with(column)
    if column != first { continue }
    if cell.merges() {
      cells.push("<td class='{cell.tone.name}' colspan='{end - first}'>{cell.shown()}</td>")
    } else {
      cells.push("<td class='{cell.tone.name}'>{cell.shown()}</td>")
    }
  }

  "<tr><th scope='row'>{row.label}</th>{cells}</tr>\n"
}

fn table_html(sheet: Sheet) -> Html {
  var headings = List<Html>()
  for column in [sheet.corner] + sheet.columns {
    headings.push("<th scope='col'>{column.trim()}</th>")
  }

  rows = sheet.rows.map(row => row_html(row))
  "<table><caption>{sheet.title}</caption>\n<thead><tr>{headings}</tr></thead>\n<tbody>\n{rows}</tbody></table>\n"
}

// The table of zones, and who's where while any of its moves are phased in.
fn zones_html(district: District, scenario: Scenario) -> Html {
  zones = inputs.zones_sheet(district, scenario)
  phased = zones.rows.flat_map(row => row.cells.filter(cell => cell.is_phased))
  if phased.is_empty() { return table_html(zones) }

  var items = List<Html>()
  for place in phased.filter_map(cell => cell.zone) {
    whereabouts = inputs.who_is_where(district, scenario, place) else continue
    name = district.neighborhoods[place.neighborhood].name
    items.push("<li>{name} in {place.year}: {whereabouts}</li>\n")
  }

  """
    {table_html(zones)}
    <p>A » marks a phased move, in which some groups stay to finish at the school that they would
    otherwise have had.</p>
    <ul>{items}</ul>
    """
}

// A neighborhood's homes in the counted years that have any. Its rates take them as built.
fn built_homes_html(district: District, scenario: Scenario, at: Size) -> Html {
  var columns = List<Text>(), cells = List<Cell>()
  for year in district.period.first..=district.period.last {
    if scenario.outlooks[at].new_homes.get(year) is some(homes) and homes > 0 {
      columns.push("{year}")
      cells.push(results.number(homes))
    }
  }

  if cells.is_empty() { return "" }
  title = "Homes taken as built in {district.neighborhoods[at].name}"
  table_html(Sheet { title, corner: "", columns, rows: [Row { label: "New homes", cells }] })
}

pub fn page(figures: Figures, index: Size, today: time.Date) -> Html {
  district = figures.plan.district
  period = district.period
  scenario = figures.plan.scenarios[index]
  forecast = figures.forecasts[index]
  verdict = results.verdict(district, forecast)

  var cautions = List<Html>()
  for warning in warnings.of(district, scenario, forecast, :export) {
    cautions.push("<p class='short'>Caution: {warning}</p>")
  }

  wings: Html = if scenario.wings.is_empty() {
    "<p>No new wings are planned.</p>"
  } else {
    table_html(inputs.wings_sheet(district, scenario))
  }

  schools = List.filled_by(
    district.schools.size,
    at => table_html(results.classes_sheet(district, scenario, forecast, at)),
  )

  var neighborhoods = List<Html>()
  for at in 0..district.neighborhoods.size {
    neighborhoods.push(table_html(inputs.pupils_sheet(district, scenario, forecast, at)))
    neighborhoods.push(built_homes_html(district, scenario, at))
  }

  """
    <!doctype html>
    <html lang="en"><head><meta charset="utf-8"><title>Classroom needs: {scenario.name}</title>
    {style}</head><body>
    <h1>Classroom needs: {scenario.name}</h1>
    <p class="muted">School years beginning {period.year_at(0)} to {period.year_at(horizon - 1)}, projected
    from the enrollment of {period.first} to {period.last}. Prepared {today} (UTC).</p>
    <p class="verdict {verdict.tone.name}">{verdict.text}</p>
    {cautions}
    {table_html(results.rooms_sheet(district, forecast))}
    <p>Rooms are counted separately for each grade, rounding up under its class size limit. Spare rooms
    at one school aren't set against a shortage at another.</p>
    <p>Each grade is added up first, and then rounded to the nearest pupil. So schools or neighborhoods
    may not add up exactly to the district.</p>
    <h2>What this scenario assumes</h2>
    {wings}
    {zones_html(district, scenario)}
    {table_html(inputs.grades_sheet(district, scenario))}
    <h2>School by school</h2>
    {schools}
    <h2>Neighborhood by neighborhood</h2>
    <p>A * marks a number that a planner typed. A grade's rate is a group's size in that grade, as a
    share of its size a year before, leaving out the pupils of this scenario's new homes. A ~ marks the
    district's rate, where a neighborhood has too few pupils to go by, or 100% where the district has
    none.</p>
    {table_html(results.totals_sheet(district, forecast))}
    {neighborhoods}
    </body></html>

    """
}
