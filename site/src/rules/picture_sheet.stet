// Which file each listing should show in each view, for the shop to act on.
import csv
import ./audit { Audit }
import ./borrowing { Picture, Showing }
import ./camera { Camera }
import ./catalog { Catalog }
import ./listing_sheet { file_cell }
import ./text_file { csv_text }
import ./variant { Feature, Variant }

data PictureRow { sold: Variant, camera: Camera, showing: Showing }

fn picture_rows(catalog: Catalog) -> List<PictureRow> {
  // A row is called accurate just when its picture matches in every feature that the view reveals.
  claim every row in result {
    (row.showing.verdict == :accurate)
      == (row.showing.picture is some(picture)
        and picture.shot.camera == row.camera.id
        and every feature: Feature {
          if row.camera.reveals.has(feature) {
            picture.shot.variant.option(feature) == row.sold.option(feature)
          }
        })
  }

  Audit(catalog).findings
    .flat_map(finding => List.filled_by(catalog.cameras.size, at => PictureRow {
      sold: finding.listing.variant,
      camera: catalog.cameras[at],
      showing: finding.gallery.showings[at],
    }))
}

pub fn write_pictures(catalog: Catalog) -> Text {
  // A writer for people would turn -1.jpg into '-1.jpg, which is a file that the shop hasn't got.
  var sheet = csv.Writer.for_programs(',')
  sheet.write_row(["Size", "Fabric", "Legs", "View", "File", "Sofa pictured", "Verdict"])
  for row in picture_rows(catalog) {
    sofa = catalog.range.sofa(row.sold)
    (file, pictured) = row.showing.picture.map(it => file_and_sofa(it, catalog)) else ("", "")
    sheet.write_row(
      Feature.all.map(it => sofa.name_of(it))
        + [row.camera.name, file, pictured, row.showing.verdict.label]
    )
  }

  csv_text(sheet)
}

fn file_and_sofa(picture: Picture, catalog: Catalog) -> (Text, Text) {
  attachment = catalog.node(picture.owner)?.listing()?.attachment(picture.shot.camera)
  (file_cell(attachment), catalog.range.sofa(picture.shot.variant).title())
}
