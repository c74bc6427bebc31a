// Everything that the imagery manager has entered, and how to look things up in it.
// Shots are attached in marking.stet and photo_library.stet, and the list is kept in
// list_commands.stet.
import json { Json }
import unicode
import ./camera { Camera }
import ./kept_list { KeptList }
import ./listing { Listing }
import ./nesting { Level }
import ./outline { Node }
import ./range { Range }
import ./timetable { Studio }
import ./variant { Feature, Reveals, Variant }

part catalog/editing, catalog/soundness

// Beyond this, the page would be too slow to work in.
pub const max_listings = 2000

pub data Catalog {
  name: Text,
  range: Range,
  cameras: List<Camera>,
  nodes: List<Node>,
  // How new listings are filed.
  levels: List<Level>,
  studio: Studio,
  kept: KeptList? = none,
  // Options, cameras and rows all take their ids from this.
  next_id: Int,
}

pub Catalog is Json { is_saved = true }

// Why a change wasn't made. The two that are too late are named for what was being done, since
// either can follow a change to the range or to its kept list.
pub table Refusal    | message: Str {
  blank_name         | "Give it a name."
  name_taken         | "That name is already in use."
  last_camera        | "Listings need at least one camera view."
  too_many_listings  | "A range can have up to 2,000 listings."
  too_late_to_attach | "The range changed in the meantime, so nothing was attached."
  too_late_for_list  | "The range changed in the meantime. Check the list, and try again."
  list_is_kept       | "The shoot list that's kept depends on that. Discard it first, under Shoot day."
}

pub fn empty_catalog() -> Catalog {
  Catalog {
    name: "New range",
    range: Range {},
    cameras: [plain_camera(1, "Front")],
    nodes: [],
    levels: [:size, :fabric],
    studio: Studio { available: 480, setup: 30, move: 15, relight: 10 },
    next_id: 2,
  }
}

fn plain_camera(id: Int, name: Str) -> Camera {
  reveals = Reveals { size: true, fabric: true, legs: true }
  Camera { id, name, reveals, lighting: :softbox, minutes: 10 }
}

pub fn Catalog.listings(self) -> List<Listing> {
  claim every listing: Listing {
    result.has(listing) == @nodes.any(it => it.content == :listing(listing))
  }

  @nodes.filter_map(node => node.listing())
}

pub fn Catalog.camera(self, id: Int) -> edit Camera? { @cameras.first_where(it => it.id == id) }

pub fn Catalog.node(self, id: Int) -> edit Node? { @nodes.first_where(it => it.id == id) }

pub fn Catalog.change_listing(edit self, id: Int, change: fn(edit Listing)) {
  edit node = @node(id) else return
  if edit node.content is :listing(listing) { change(edit listing) }
}

pub fn Catalog.change_listings(edit self, change: fn(edit Listing)) {
  for edit node in @nodes {
    if edit node.content is :listing(listing) { change(edit listing) }
  }
}
