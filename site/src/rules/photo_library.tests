import ../shop { change_sofa, named_shot, other_range, set_shot, small_catalog }
import ./examples { front, side }
import ./sample { sample_catalog }

fn outcomes(catalog: Catalog, names: [Text]) -> List<Text> {
  match_files(catalog, names).map(it => match it {
    :found(attached) => attached.named.title()
    :skipped(skip) => skip.name
  })
}

test "a file is for the one shot that has its name, capitals included" {
  expect outcomes(small_catalog(), ["c.jpg", "A.jpg", "a.jpeg", "b.jpg"])
    == ["the Front of Large · Moss · Oak", "no_shot", "no_shot", "the Side of Small · Moss · Oak"]
}

test "a name that two files have, or two shots, is skipped each time" {
  var catalog = small_catalog()
  set_shot(edit catalog, "Small · Moss · Steel", side, " c.jpg")
  expect outcomes(catalog, ["a.jpg", "c.jpg", " a.jpg", "b.jpg"])
    == ["chosen_twice", "several_shots", "chosen_twice", "the Side of Small · Moss · Oak"]
}

test "no file is for a shot that has no name" {
  var catalog = small_catalog()
  set_shot(edit catalog, "Small · Moss · Steel", side)
  expect outcomes(catalog, [each("", " ", "(no file)")]) == ["no_shot"]
}

test "a photo's name is trimmed before it's compared, and so is a shot's" {
  var catalog = small_catalog()
  record_photo(edit catalog, named_shot(catalog, "Small · Moss · Steel", side), " d.jpg", "first")
  other = named_shot(catalog, "Small · Moss · Steel", front)
  name = each("a.jpg ", "d.jpg", "\u{a0}d.jpg")
  expect record_photo(edit catalog, other, name, "second") fails NameTaken { .. }
}

test "no two of the sample's shots share a file name" {
  expect shots_by_file(sample_catalog()).all((_, holders) => holders.size == 1)
}

fn preview_for(name: Str) -> Preview {
  :found(target) = match_files(small_catalog(), [name])[0] else panic("the shop has it")
  Preview { target, key: "new {name}" }
}

type Meanwhile = renamed | photographed | detached | moved | shared | view_renamed | other_range

test "a photo whose shot has changed meanwhile is skipped, and the change stays" {
  var catalog = small_catalog()
  (own, relative) = ("Small · Moss · Oak", "Small · Moss · Steel")
  meanwhile = Meanwhile.all[each(0..Meanwhile.all.size)]
  if meanwhile is :renamed | :detached | :moved {
    change_sofa(edit catalog, own, it => it.detach(front.id))
  }

  match meanwhile {
    :renamed => set_shot(edit catalog, own, front, "f.jpg")
    :photographed => set_shot(edit catalog, own, front, "a.jpg", file: "newer")
    :detached => {}
    :moved | :shared => set_shot(edit catalog, relative, front, "a.jpg")
    :view_renamed => catalog.rename_camera(front.id, "Back")
    :other_range => catalog = other_range()
  }

  before = copy catalog
  expect add_previews(edit catalog, [preview_for("a.jpg")]).late == [preview_for("a.jpg")]
  expect catalog == before
}

test "the other photos are added, beside any edits that were made meanwhile" {
  var catalog = small_catalog()
  catalog.change_listings(it => it.visits += 1)
  catalog.nest_by([:legs])
  catalog.remove_camera(side.id)
  var expected = copy catalog
  expected.change_listings(
    listing => for edit shot in listing.attachments { shot.file = "new {shot.name}" }
  )

  previews = ["a.jpg", "b.jpg", "c.jpg"].map(it => preview_for(it))
  expect add_previews(edit catalog, previews).late == [previews[1]] and catalog == expected
}
