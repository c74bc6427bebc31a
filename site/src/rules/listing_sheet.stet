// Listings to and from a spreadsheet: their visits, whether their sofas can be brought in, and the
// file names of their shots.
import csv
import unicode
import ./audit { Audit }
import ./borrowing { Showing }
import ./camera { Camera }
import ./catalog { Catalog, Refusal, max_listings }
import ./listing { Attachment, Visits }
import ./listing_update { GivenShot, Update, apply_updates }
import ./photo_library { shares_no_new_name, shots_by_file }
import ./text_file { FileProblem, csv_text }
import ./variant { Feature, Variant }

pub data SheetRow { number: Int, size: Text, fabric: Text, legs: Text, update: Update }

// The columns that an import reads.
type Column = option(Feature) | visits | can_be_brought | shot(camera: Int)

// What a sheet says in place of a shot's name, if it hasn't one.
const no_file = "(no file)"

const separators: List<csv.Separator> = [',', ';', '\t', '|']

// Reads the columns that it knows, in any order, and ignores the rest.
pub fn read_sheet(text: Str, cameras: [Camera]) -> List<SheetRow> {
  read_rows(text, cameras) catch csv.ParseError(error) {
    fail FileProblem { message: "That isn't a CSV file: {error}" }
  }
}

fn read_rows(text: Str, cameras: [Camera]) -> List<SheetRow> {
  // Names that are full of other separators mislead a guess, so that's just to report a bad file.
  separator = separators.first_where(it => names_features(text, it)) else csv.guess_separator(text)
  repaired = csv.repair(text, separator)

  // A named reader would refuse two columns with one heading, even if both are ignored.
  var reader = csv.reader(repaired, separator)
  headings: List<Text> = if reader.next() { copy reader.row } else { [] }
  columns = find_columns(headings, cameras)

  var rows = List<SheetRow>(), seen = Set<List<Text>>()
  while reader.next() {
    if reader.row.size != headings.size {
      fail csv.ParseError { line: reader.line, kind: :wrong_cell_count }
    }

    if reader.row.all(it => it.is_blank()) { continue }
    row = read_row(reader, columns)
    names = name_keys(row.size, row.fabric, row.legs)
    if seen.has(names) { fail problem_at(reader, "repeats an earlier variant") }
    if rows.size == max_listings {
      fail FileProblem { message: Refusal.too_many_listings.message }
    }

    seen.add(names)
    rows.push(row)
  }

  rows
}

fn names_features(text: Str, separator: csv.Separator) -> Bool {
  repaired = csv.repair(text, separator)
  var reader = csv.reader(repaired, separator)
  _ = reader.next() catch _ { return false }
  Feature.all.all(feature => reader.row.any(it => tidy(it).equals_no_case_ascii(feature.label)))
}

// Where each known column is.
fn find_columns(headings: [Text], cameras: [Camera]) -> Map<Column, Int> {
  var columns = Map<Column, Int>()
  for at, written in headings {
    heading = tidy(written)
    column = column_for(heading, cameras) else continue
    if columns.has(column) {
      fail FileProblem { message: "The column {heading} is given twice." }
    }

    columns[column] = at
  }

  if not Feature.all.all(it => columns.has(:option(it))) or columns.size == Feature.all.size {
    fail FileProblem {
      message: "The first row needs the columns Size, Fabric and Legs, and at least one of Visits, Can be brought and Shot for a view.",
    }
  }

  columns
}

fn column_for(heading: Str, cameras: [Camera]) -> Column? {
  lowered = heading.lower_ascii()
  if lowered == "shot for" or lowered.starts_with("shot for ") {
    // Two views' names may differ only in their capitals.
    name = unicode.trim(heading["shot for".size..])
    camera = cameras.first_where(it => it.name == name)
      else fail FileProblem { message: "The column {heading} isn't for a view in this range." }
    return :shot(camera.id)
  }

  match lowered {
    "visits" => :visits
    "can be brought" => :can_be_brought
    other => :option(try Feature.from_name(other))
  }
}

// What tells one variant from another in a sheet.
fn name_keys(size: Str, fabric: Str, legs: Str) -> List<Text> {
  [size, fabric, legs].map(it => unicode.name_key(it))
}

fn read_row(reader: csv.Reader, columns: Map<Column, Int>) -> SheetRow {
  var update = Update {}
  for column, at in columns {
    match column {
      :option(_) => {}
      :visits => update.visits = read_visits(filled_cell(reader, at, "visits"))
        else fail problem_at(reader, "needs a whole number of visits")
      :can_be_brought => update.is_available = match tidy(reader.row[at]).lower_ascii() {
        "yes" => true
        "no" => false
        "" => none
        else => fail problem_at(reader, "needs Yes, No or nothing under Can be brought")
      }
      :shot(camera) => match tidy(reader.row[at]) {
        "" => {}
        name =>
          update.shots.push(GivenShot { camera, name: if name == no_file { "" } else { name } })
      }
    }
  }

  names = Feature.all.map(it => filled_cell(reader, columns[:option(it)], it.name))
  SheetRow { number: reader.row_number, size: names[0], fabric: names[1], legs: names[2], update }
}

// A cell without the spaces around it, or the marks that stop a spreadsheet from running it.
fn tidy(cell: Str) -> Text { unicode.trim(csv.unescape_formula(unicode.trim(cell))) }

fn filled_cell(reader: csv.Reader, at: Int, column: Str) -> Text {
  text = tidy(reader.row[at])
  if text.is_empty() { fail problem_at(reader, "has nothing under {column}") }
  text
}

fn problem_at(reader: csv.Reader, fault: Str) -> FileProblem {
  FileProblem { message: "Row {reader.row_number} {fault}." }
}

// Commas are allowed only where they mark thousands, so that "1,5" isn't taken for 15.
fn read_visits(text: Str) -> Visits? {
  number = try text.replace(",", "").parse_digits(10)
  if text.has(',') and number.with_commas() != text { return none }
  Visits.of(number)
}

// Updates each row's listing, after adding it and its options if they're new.
pub fn apply_sheet(edit catalog: Catalog, rows: [SheetRow]) {
  claim if succeeds { shares_no_new_name(old catalog, catalog) }

  before = copy catalog
  var updates = Map<Variant, Update>(), row_numbers = Map<Variant, Int>()
  for row in rows {
    size = option_named(edit catalog, :size, row.size)
    fabric = option_named(edit catalog, :fabric, row.fabric)
    legs = option_named(edit catalog, :legs, row.legs)
    variant = Variant { size, fabric, legs }
    updates[variant] = row.update
    row_numbers[variant] = row.number
  }

  apply_updates(edit catalog, updates)

  // This comes last, so that two shots can swap their names.
  check_new_names(before, catalog, row_numbers)
}

// One file can't show two sofas, but names that were already shared may stay.
fn check_new_names(before: Catalog, after: Catalog, row_numbers: Map<Variant, Int>) {
  claim if succeeds { shares_no_new_name(before, after) }

  earlier = shots_by_file(before)
  for name, holders in shots_by_file(after) {
    if holders.size == 1 { continue }
    had_it = Set.of((earlier.get(name) else []).map(it => it.shot()))
    newcomer = holders.last_where(it => not had_it.has(it.shot())) else continue
    other = holders.first_where(it => it.shot() != newcomer.shot()) else panic("there are several")
    row = row_numbers[newcomer.shot().variant]
    fail FileProblem {
      message: "Row {row} gives {name} to {newcomer.named.title()}, but {other.named.title()} would have it too.",
    }
  }
}

fn option_named(edit catalog: Catalog, feature: Feature, name: Str) -> Int {
  catalog.range.find(feature, name) else catalog.add_option(feature, name)
}

// Each listing with its verdict, whose picture it shows in each view, and what an import reads.
pub fn write_sheet(catalog: Catalog, audit: Audit) -> Text {
  var sheet = csv.Writer.for_people(',')
  headings: List<Text> = ["Size", "Fabric", "Legs", "Visits", "Verdict"]
  sheet.write_row(
    headings
      + catalog.cameras.map(it => "Picture for {it.name}")
      + ["Can be brought"]
      + catalog.cameras.map(it => "Shot for {it.name}")
  )
  for finding in audit.findings {
    for feature in Feature.all { sheet.write_cell(finding.sofa.name_of(feature)) }
    sheet.write_cell("{finding.listing.visits}")
    sheet.write_cell(finding.gallery.verdict.label)
    for showing in finding.gallery.showings { sheet.write_cell(source_of(showing, catalog)) }
    sheet.write_cell(if finding.listing.is_available { "Yes" } else { "No" })
    for camera in catalog.cameras {
      sheet.write_cell(file_cell(finding.listing.attachment(camera.id)))
    }

    sheet.end_row()
  }

  csv_text(sheet)
}

// It's blank only if there's no shot.
pub fn file_cell(attachment: Attachment?) -> Text {
  name = attachment?.file_name() else return ""
  if name.is_empty() { no_file } else { name }
}

fn source_of(showing: Showing, catalog: Catalog) -> Text {
  picture = showing.picture else return ""
  title = catalog.range.sofa(picture.shot.variant).title()
  if showing.verdict == :accurate { title } else { "{title} (misleading)" }
}
