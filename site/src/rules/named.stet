// Whether a sofa or a shot that the person chose is still the one that they chose.
//
// Another tab can change the range between a choice and the command that acts on it. Ids alone
// can't tell, since another range uses the same ones. So a choice is remembered with the names that
// the page gave it, and it stands only if looking it up again gives the same value.
//
// A choice has as much as its command depends on. Ruling out has a NamedSofa, and attaching has a
// NamedShot, which adds the view. A preview has an AttachedShot (photo_library.stet), which adds
// the file that's there, since it was matched by that file's name.
import ./camera { Camera, Shot }
import ./catalog { Catalog }
import ./range { Sofa }
import ./variant { Variant }

pub data NamedSofa { variant: Variant, title: Text }

pub fn NamedSofa.new(variant: Variant, sofa: Sofa) -> NamedSofa {
  NamedSofa { variant, title: sofa.title() }
}

// It's none if the sofa isn't listed.
fn find_sofa(variant: Variant, catalog: Catalog) -> NamedSofa? {
  if not catalog.nodes.any(it => it.listing()?.variant == variant) { return none }
  NamedSofa(variant, catalog.range.sofa(variant))
}

pub fn NamedSofa.is_still_in(self, catalog: Catalog) -> Bool {
  claim result
    == (catalog.listings().any(it => it.variant == @variant)
      and catalog.range.sofa(@variant).title() == @title)

  find_sofa(@variant, catalog) == self
}

pub data NamedShot { sofa: NamedSofa, camera: Int, view_name: Text }

pub fn NamedShot.new(sofa: NamedSofa, camera: Camera) -> NamedShot {
  NamedShot { sofa, camera: camera.id, view_name: camera.name }
}

pub fn NamedShot.shot(self) -> Shot { Shot { variant: @sofa.variant, camera: @camera } }

pub fn NamedShot.title(self) -> Text { "the {@view_name} of {@sofa.title}" }

// It's none if the sofa isn't listed, or the view isn't here. The shot needn't have been taken.
pub fn find_shot(shot: Shot, catalog: Catalog) -> NamedShot? {
  NamedShot(try find_sofa(shot.variant, catalog), try catalog.camera(shot.camera))
}

pub fn NamedShot.is_still_in(self, catalog: Catalog) -> Bool {
  claim result == (@sofa.is_still_in(catalog) and catalog.camera(@camera)?.name == @view_name)

  find_shot(@shot(), catalog) == self
}
