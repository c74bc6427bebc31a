// Listings to and from a spreadsheet, which is how a shop's visit counts usually arrive.
import csv
import unicode
import ./audit { Audit }
import ./borrowing { Showing }
import ./catalog { Catalog, Refusal, max_listings }
import ./listing { Visits }
import ./variant { Feature, Variant }

pub data SheetRow { size: Text, fabric: Text, legs: Text, visits: Visits }

// Why a file can't be imported, in words for the person who chose it.
pub data FileProblem { message: Text }

const columns = ["size", "fabric", "legs", "visits"]
const separators: List<csv.Separator> = [',', ';', '\t', '|']

// Reads the columns Size, Fabric, Legs and Visits, in any order, and ignores the rest.
pub fn read_sheet(text: Str) -> List<SheetRow> {
  read_rows(text) catch csv.ParseError(error) {
    fail FileProblem { message: "That isn't a CSV file: {error}" }
  }
}

fn read_rows(text: Str) -> List<SheetRow> {
  // Names that are full of other separators mislead a guess, so that's just to report a bad file.
  separator = separators.first_where(it => has_columns(text, it)) else csv.guess_separator(text)
  repaired = csv.repair(text, separator)
  var reader = csv.named_reader(repaired, separator)
  reader.rename_columns(column_name)
  if not columns.all(name => reader.names.has(name)) {
    fail FileProblem { message: "The first row needs the columns Size, Fabric, Legs and Visits." }
  }

  var rows = List<SheetRow>(), seen = Set<List<Text>>()
  while reader.next() {
    if reader.row.all(it => it.is_blank()) { continue }
    row = read_row(reader)
    names = name_keys(row.size, row.fabric, row.legs)
    if seen.has(names) { fail problem_at(reader, "repeats an earlier variant") }
    if rows.size == max_listings {
      fail FileProblem { message: Refusal.too_many_listings.message }
    }

    seen.add(names)
    rows.push(row)
  }

  rows
}

fn has_columns(text: Str, separator: csv.Separator) -> Bool {
  repaired = csv.repair(text, separator)
  reader = csv.named_reader(repaired, separator) catch _ { return false }
  columns.all(name => reader.names.any(it => column_name(it) == name))
}

// The other columns are left without a name, so that two of them can't clash.
fn column_name(heading: Str) -> Text {
  name = heading.trim().lower_ascii()
  if columns.has(name) { name } else { "" }
}

// What tells one variant from another in a sheet.
fn name_keys(size: Str, fabric: Str, legs: Str) -> List<Text> {
  [size, fabric, legs].map(it => unicode.name_key(it))
}

fn read_row(reader: csv.Reader) -> SheetRow {
  visits = read_visits(cell(reader, "visits"))
    else fail problem_at(reader, "needs a whole number of visits")
  SheetRow {
    size: cell(reader, "size"),
    fabric: cell(reader, "fabric"),
    legs: cell(reader, "legs"),
    visits,
  }
}

fn cell(reader: csv.Reader, column: Str) -> Text {
  text = csv.unescape_formula(unicode.trim(reader.get(column) else ""))
  if unicode.trim(text).is_empty() { fail problem_at(reader, "has nothing under {column}") }
  text
}

fn problem_at(reader: csv.Reader, fault: Str) -> FileProblem {
  FileProblem { message: "Row {reader.row_number} {fault}." }
}

// Commas are allowed only where they mark thousands, so that "1,5" isn't taken for 15.
fn read_visits(text: Str) -> Visits? {
  number = try text.replace(",", "").parse_digits(10)
  if text.has(',') and number.with_commas() != text { return none }
  Visits.of(number)
}

// How many listings the rows would add.
pub fn count_unlisted(catalog: Catalog, rows: [SheetRow]) -> Int {
  sofas = catalog.listings().map(it => catalog.range.sofa(it.variant))
  listed = Set.of(sofas.map(it => name_keys(it.size.name, it.fabric.name, it.legs.name)))
  rows.count(row => not listed.has(name_keys(row.size, row.fabric, row.legs)))
}

// Sets each row's visits, after adding its options and its listing if they're new.
pub fn apply_sheet(edit catalog: Catalog, rows: [SheetRow]) {
  var visits = Map<Variant, Visits>()
  for row in rows {
    size = option_named(edit catalog, :size, row.size)
    fabric = option_named(edit catalog, :fabric, row.fabric)
    legs = option_named(edit catalog, :legs, row.legs)
    visits[Variant { size, fabric, legs }] = row.visits
  }

  _ = catalog.add_listings(visits.keys())
  catalog.change_listings(it => it.visits = visits.get(it.variant) else it.visits)
}

fn option_named(edit catalog: Catalog, feature: Feature, name: Str) -> Int {
  catalog.range.find(feature, name) else catalog.add_option(feature, name)
}

// Each listing with its verdict, and whose picture it shows in each view.
pub fn write_sheet(catalog: Catalog, audit: Audit) -> Text {
  var sheet = csv.Writer.for_people(',')
  headings: List<Text> = ["Size", "Fabric", "Legs", "Visits", "Verdict"]
  sheet.write_row(headings + catalog.cameras.map(it => "Picture for {it.name}"))
  for finding in audit.findings {
    for feature in Feature.all { sheet.write_cell(finding.sofa.name_of(feature)) }
    sheet.write_cell("{finding.listing.visits}")
    sheet.write_cell(finding.gallery.verdict.label)
    for showing in finding.gallery.showings { sheet.write_cell(source_of(showing, catalog)) }
    sheet.end_row()
  }

  // Without this mark, Excel garbles accents.
  "\u{feff}{sheet.take_text()}"
}

fn source_of(showing: Showing, catalog: Catalog) -> Text {
  picture = showing.picture else return ""
  title = catalog.range.sofa(picture.shot.variant).title()
  if showing.verdict == :accurate { title } else { "{title} (misleading)" }
}
