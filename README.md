# Which Sofa to Photograph

A sofa that's sold in four sizes, thirty fabrics and three leg styles can't be photographed 360
ways, so most of its listings borrow pictures from their relatives. This page finds the borrowed
pictures that mislead, sketches what's wrong with them, and plans a studio day to repair the most
visited listings. It runs in the browser, with no server, and opens on a made-up range.

It's written in Stet, whose pages are experimental. It has only been tried in Chromium.

    stet run --watch    # serves it at http://127.0.0.1:8080
    stet test           # runs the tests, of which the page's need Chromium
    stet prove          # proves the claims
    stet release        # writes the site to site/dist

## Using it

- **Outline** has the nested variants. Open a listing to compare what shoppers see with what they
  get, to set its visits, and to attach its shots, with or without a photo. Drag rows, move them
  with Alt, Shift and an arrow, or use *Nest by* to change who borrows from whom.
- **Listings** has them all in a table, to search and filter.
- **Shoot day** takes the minutes that you have, and proposes a timed shoot list, with a break if
  you want one. Rule out a sofa that can't be brought in, and it plans again. Print, download or
  keep the list, and it stays as it is. *Mark all as taken* attaches the shots and plans the next
  day.
- **Camera views** is where you say what each view reveals, how it's lit and how long it takes.
- **Range** has the sizes, fabrics and legs.
- **File** imports listings from a CSV file, adds their photos, exports the listings or the files
  that the shop should show, and saves and opens backups.

Removing a size, fabric, leg style, group or listing removes its listings' shots too. If any go, the
page counts them, and the remaining listings that were accurate and no longer are, and offers Undo.

Changes are saved in the browser as they're made, and the last hundred can be undone until the page
is closed.

If a change can't be saved, the page says so, and saves it with the next one. If another tab has
saved meanwhile, that tab's work is kept, and this one can only save a backup until it's reloaded.

## Importing, photos and exports

*Import listings* needs the columns Size, Fabric and Legs, and at least one of these. It ignores any
others.

- **Visits** sets the visits. Without the column they stay, and a new listing gets 0.
- **Can be brought** is Yes or No, in any capitals. Blank changes nothing.
- **Shot for** and a view's exact name gives the file name of that sofa's own shot. Blank, or the
  name that it has, changes nothing. Another name replaces the shot and drops its preview.
  `(no file)` attaches a shot without a name, unless one is there. An import never detaches a shot.

The whole file is refused, naming the row or column, for anything else under Can be brought, a Shot
column for an unknown view, one of these columns given twice, or a new name that another shot would
then have too. Names that are already shared may stay. A No for a sofa on the kept list refuses it
too.

An import is one step to undo. The page then counts the new listings, the shots attached and
replaced, and the sofas ruled out and allowed. It names any size, fabric or legs that were added,
until that's dismissed.

*Attach a photo* refuses a photo, chosen or dropped, whose file name another shot has, and says
which sofa and view that is. A shot can always be given a photo with the name that it already has.

*Add photos* makes each chosen photo the preview of the shot that has its file name, and adds no
shots. A file is skipped if it can't be read or kept, if no shot or several have its name, if
another chosen file does, or if its shot changes while the photos are being chosen or read. It goes
by the names that the shots had when the file chooser opened. The page can be edited meanwhile.
Those skipped are listed, with the reason, until that's dismissed. The batch is one step to undo.

*Export listings* ends with Can be brought and a Shot column for each view, which has only the
sofa's own shot. Importing it unedited changes nothing.

*Export pictures* has a row for each listing and view, with the file that the page shows there, the
sofa that's pictured, and that view's verdict. In both exports, a shot without a name is
`(no file)`. pictures.csv is for the shop's software, so its names are written as they are. The other
CSV files put a ' before a name that a spreadsheet would run as a formula, and this one doesn't.

## The break

**Break** is its length, and 0 means none. **Break by** is the latest that it should start, counted
from the start of the day. Each is from 0 to 1,440 minutes. They start at 0 and 240, also in saves
and backups that don't have them.

- **It's a step of its own, just before the first step that would otherwise end after Break by.**
  It never interrupts a step, and those after it start that much later. The setup always comes
  first, so a setup that ends after Break by makes the break late.
- **There's one at most,** and a list that's finished by Break by has none.
- **The sofa and the lights stay in place during it.**
- **It comes out of the available minutes,** so it can leave time for fewer shots. If there isn't
  time to take it and go on, the list finishes by Break by.
- **It's on the screen, in print and in the download,** and is counted in Studio time.

## The kept list

A proposal is planned afresh after every change. *Print*, *Download* and *Keep this list* each keep
the list that's showing, so that it's still the crew's list when their photos come back. The
browser's own Print command keeps nothing.

- **Shoot day shows a kept list in place of a proposal,** and says that it's kept. Its steps, their
  order and their times stay as they were, on the screen, in print and in the download. Names follow
  a renaming.
- **A shot on it shows as taken** whenever its sofa has a shot attached in that view. The
  download has a Taken column once any shot is.
- **The headline, credits and map say what its remaining shots would repair,** with the pictures,
  views and visits as they are now. A taken shot earns nothing. A shot that no longer helps stays on
  the list, and says so. Where two shots would now give a listing the same picture, the first helps.
- ***Mark all as taken* attaches the remaining shots, and ends it.** *Discard this list* ends it and
  attaches nothing. Either way, the next day is then proposed.
- **A change that would make it untrue is refused whole.** That means changing any of the studio's
  minutes (Break and Break by too), changing the minutes or lighting of a view on the list, ruling
  out a sofa on it, or removing such a view or sofa by any route.
- **Keeping, marking and discarding are each one step to undo.**
- **It belongs to its range.** It survives a reload, is in a backup, and goes when the range is
  replaced. A backup isn't opened if its kept list overruns its minutes, or needs a sofa or a view
  that's missing or ruled out.

## Limits

- **The day isn't always the best, and on a large range it can fall well short.** With 2,000
  listings, a review found one that repaired 3,041 visits where another list repaired 3,899, so it
  was 22% short. The worst that it found was 6% short at 360 listings, and 1% on the sample. None of
  these is a bound. A longer day can also win a little less than a shorter one. An exact search
  would be far slower.
- **A backup holds the names of photos, and not the photos,** so another browser shows sketches in
  their place. Only a small preview of each is kept. It stays in the browser's storage after its
  shot is detached, so that Undo can bring it back, and is never cleared.
- **A batch of photos is added only once they've all been read,** so closing the page first adds
  none. A hundred of 24 megapixels took 14 seconds, and 6,560 small ones took two minutes.
- **Shots that already share a file name, in a save or a backup, go on sharing it.** pictures.csv
  gives that name for each, and only Sofa pictured tells them apart.
- **A shot without a name can take a good file out of pictures.csv.** The nearest accurate shot is
  shown, named or not. So marking a listing's own shot as taken turns the file that it was borrowing
  into `(no file)`, which the shop can't show.
- **Any text in a Shot column is taken for a file name,** even the `#N/A` that a failed lookup
  leaves. It then counts as a shot.
- **An import ignores a heading that's nearly right, without a word,** such as "Can be brought in" or
  "Shots for Front".
- **An accent that's stored as two characters makes a different file name,** though it looks the
  same. So *Add photos* can skip a Mac's bouclé.png, and say that no shot has that name.
- **Undo can end a list that the crew already has, without a word,** since keeping it is a step. The
  day is then planned afresh, so *Mark all as taken* may not mark the crew's shots.
- **In *Add variants*, Enter after a misspelled name adds the variants at once,** as though that name
  hadn't been typed. That can be every combination that's missing.
- **The filter Gets wrong: Fabric leaves out listings that get something else wrong too.** On the
  sample it offers 53 of the 72 that show the wrong fabric.
- **An imported fabric is filed under Linen, and stays there when its weave is set.** It borrows from
  the linens until it's dragged, or the outline is nested again.
- **The range is in the browser's ordinary storage.** A browser that's killed can lose the last
  minute of changes, and a reload loses what's still being typed in a field. A save that can't be
  read is set aside under the key `catalog.unread` at the next change, and the page can't hand it
  over.
- **A range can have up to 2,000 listings, and is slower near that.** There a 24-hour day takes
  about a second to plan, and if every listing is photographed in four views, each edit takes about
  two. *Add variants* goes through every combination of the options, which takes a second with 300
  of each.

## Rules that the brief left open

- **The features are size, fabric and legs.**
- **The nearest suitable picture** is the nearest accurate one in that view, however far away it is,
  counting steps up and down the outline. Only if there's none does a listing borrow the nearest
  wrong one. So nesting decides which mistakes are made, and not which listings are accurate.
- **A listing is repaired when all of its views are accurate.** Mending only some earns nothing. The
  credit goes to the shot that finishes the repair.
- **The best day repairs the most visits,** and after that the most listings.
- **Setup time** is a setup at the start, a move for each sofa that's carried in, and a change each
  time that the lights are set. The first sofa and the first lighting count too.
- **Renaming an option renames the groups that are named after it.** Where a fabric shares its name
  with a leg style or a weave, a group goes with whichever more of its listings have.
- **Shots are attached only to the sofas and views that they were chosen for.** If one is removed or
  renamed while the page is asking, the file chooser is open or a photo is being read, nothing is
  attached, and the page says so. The same goes if another tab keeps or ends a list while the page
  is asking. A sofa in another range is the same one only if its ids and its names all match.
- ***Can't bring it* rules out the sofa that was beside it when it was pressed,** and a double click
  acts once. Minutes that are still being typed take effect first, as their own step to undo. If
  another window moves that sofa on the list while the button is held, the press does nothing.
- **File names are trimmed, and otherwise compared exactly,** for a photo as in an import.
- **Naming a shot that had no name counts as replacing it.** A new listing with No counts as ruled
  out, and one with Yes doesn't count as allowed, since that's how listings start.

## The rules, and how they're checked

The rules are in site/src/rules, which has no vars or views. A proof covers every input, but says
nothing of a call that panics or never ends.

That a button acts just once, and on the sofa or the list that's showing, is only tested. So are
saving, drawing, printing and downloading.

### Proved

#### Pictures

- **A borrowed picture is accurate just when every feature that its view reveals matches,** and a
  listing is accurate just when all of its views are (variant.stet, camera.stet, borrowing.stet).
  Accuracy goes by the sofa that a shot is attached to. Nothing checks that its file exists, or
  shows that sofa.
- **No listing shows a misleading picture while an accurate one is attached anywhere in the
  catalog,** even to a sofa that can't be brought in. It never shows one that isn't attached
  (audit.stet, borrowing.stet).
- **A listing borrows the nearest accurate picture, or if there's none, the nearest wrong one**
  (borrowing.stet, outline.stet). Which of two that are as near is chosen is only tested.
- **The whole range's totals count each listing once,** under its own verdict (audit.stet).

#### The shoot list

- **A proposal fits the available minutes,** counting its setup, any break, every move, every change
  of lights, and each shot at its own view's minutes (timetable.stet, planner.stet).
- **A sofa that's ruled out is never in a proposal** (planner.stet, promise.stet).
- **Ruling out a sofa from the list changes that sofa alone,** and is refused just when it's no longer
  listed under the same name (catalog.stet).
- **The listed steps can be followed.** The setup comes first, and each step starts as the one
  before it ends. Each planned shot has one step, with its sofa and its lights in place. Neither is
  brought in or set when it's already there, even after a break (agenda.stet). That no shot is
  planned twice, or for nothing, is only tested.
- **A list has one break if it runs past Break by, and otherwise none.** With a Break of 0 it never
  has one. The break has its full length, and comes just before the first step that would otherwise
  end after Break by. It's never before the setup, and never the last step. So it starts by Break
  by, or else as soon as the setup ends (agenda.stet).
- **Each listing that a shoot repairs is credited exactly once,** to the shot that finishes the
  repair, and no other listing is. The promised visits are those listings' visits, and only shots
  on the list earn credit (credit.stet, planner.stet).
- **A shoot wins just what the page now promises for it,** whether it's kept or proposed. Once it's
  marked as taken, the listings that turn accurate are those that were credited, none turns the
  other way, and the accurate visits grow by the promised number (promise.stet).
- **A proposal is never worse than repairing just one listing with its own sofa.** If the day has
  time for that, with any break, the proposal repairs something, and wins at least that listing's
  visits (single_repair.stet, planner.stet). Nothing more is proved of how good the day is, or of
  finding other sofas to stand in for one that's ruled out.

#### Keeping a list, and marking shots

- **A kept list has the shots and times that it was kept with** (kept_list.stet, promise.stet). A
  shot on it counts as taken just when its sofa has one in that view, and then earns nothing
  (standing.stet, promise.stet).
- **Marking a kept list attaches its shots and no others, and ends the list.** Discarding it changes
  nothing else, and keeping never replaces a list that's kept (catalog.stet). That other edits leave
  the list alone is only tested.
- **A shot that's marked as taken, or given a photo, is attached to its own sofa's listing,** if that
  and its view are still there. No listing loses a shot, and none gains another. Marking keeps every
  file name and photo that's there (catalog.stet). That a new photo is kept with its name is only
  tested.
- ***Attach a photo* attaches nothing until a check of its shot has passed** (app.stet). A photo that
  has been read is attached just when its sofa and its view still have the names that they had in
  the range where it was chosen, and its file name is free or already that shot's
  (photo_library.stet). Looking those names up, and that the page remembers the range from when the
  button was pressed, are only tested.

#### Imports, photos and exports

- **An import never detaches a shot, and adds to a listing just the shots that its own row gives.**
  A shot that's given no other name keeps its name and its preview, and rows that only repeat what's
  there change nothing (listing_update.stet). That another name does replace a shot is only tested.
  So are reading the cells, finding a row's sofa by its names, and adding every sofa that's new.
- **No photo or import makes two shots newly share a file name** (photo_library.stet,
  listing_sheet.stet, app.stet). That the refusal names the right shot is only tested.
- **A batch of photos changes nothing but previews,** each on the shot that it was matched to. A
  photo is added only if that shot hasn't changed meanwhile, and no other shot has its file name
  (photo_library.stet). Finding the shots that have a file's name, and that no good photo is
  skipped, are only tested.
- **A row of *Export pictures* is Accurate just when the sofa pictured matches the listing** in every
  feature that the view reveals (picture_sheet.stet). That each listing has a row for each view, and
  that it names the right file, are only tested.

#### Removing

- **A removal counts every shot that went, and just the remaining listings that were accurate and no
  longer are** (loss.stet). Only the command that tells of them may call the functions that remove
  listings (app.stet). That its message gives those counts is only tested. Replacing the whole range
  isn't a removal, and counts nothing.

### Checked at run time

**That a catalog is sound isn't proved.** It's sound if its ids and variants are distinct, it has a
camera view and at most 2,000 listings, every row leads up to the top, and its listings name only
options and views that exist. `Catalog.is_sound` checks that before every save, and a change that
fails it panics and isn't saved. A save or a backup that fails it isn't opened.

**That a kept list stays true is checked at every change,** which is refused if it wouldn't, and as
part of soundness. The check is proved to pass just when the list has shots, has the studio's own
minutes and fits them with any break, gives each shot its view's minutes and lighting, and needs
only sofas that are listed and can be brought in (kept_list.stet). What's proved of a kept list
above relies on it.

The proofs that a ruled-out sofa stays off the list, that a shot has its own view's minutes, and
that a picture is nearest rely on variants and ids being distinct. The check is proved to ensure it.

### Only tested

- **How good the plan is.** The search is a heuristic, and can miss the best day even in a small
  range. A model that tries every possible list (every_day.tests) is run on 400 shops of up to ten
  listings and four views, with about a third of the sofas ruled out. The search finds the best day
  in all but one, where it repairs 178 visits of a possible 201. With a break added to each, it
  again misses one, with 297 of 298. It finds the best day on 60 shops of six listings. On the
  sample, each day from one hour to twelve is checked to win at least 98% of what any shorter one
  does. Generated tests check that it wastes no shot.
- **That a break doesn't otherwise change which shots are chosen.** On the sample, they're those of
  a day with no break and as much time to work in. With a Break of 0, that's the whole day.
- **That the day is empty only if no list at all could repair a listing,** with stand-ins too. It's
  compared with trying every list, with and without a break, on the shortest day that would do and
  on one a minute shorter. On that shortest day, with no break, it also repairs a listing that has
  more visits than all the rest.
- **The grouping.** Whichever is slower to change, the sofa or the lights, is set up once, and the
  other is left in place where the order allows. That may not be the very quickest order. A day
  that only just has time for one repair by stand-ins takes their quickest order instead.
- **Which shots are said to help.** On generated shops, after shots and views have been changed,
  those shots make all of a kept list's repairs, and none of them could be left out.
- **That importing an unedited export changes nothing,** on generated shops whose options, views and
  photos have awkward names. A backup that was edited by hand can have names that the page wouldn't
  allow, such as two views with one name, and isn't covered.
- **Which imports are refused, and their counts.** The shots that result, and the refusal of a shared
  name, are compared with a plain model on generated sheets.
- **The totals for each group, the percentages, and the features that a listing is said to get
  wrong.**
- **Editing, saving, importing, and all that's drawn, printed or downloaded.** Page tests read these
  back from a shop of eight listings that was worked out by hand (site/src/shop.tests).

## Stet's parts

The page uses the look, icons, uploads, tree_view, data_table, sortable, undo, dialog, toasts, tabs,
menus, tooltips, shortcuts and MultiSelect. It leaves out five that might have fitted:

- **panes,** since the outline stays put while the page scrolls beside it, and goes above it on a
  phone. Panes fill a box of fixed size.
- **data_table for the map and the shoot list.** One is a chart, and the other is a sequence that
  sorting or filtering would make wrong.
- **uploads' queue, for *Add photos*,** since it follows files on their way to a server, and can't
  give these reasons for skipping one. Its drop zone and button are used.
- **uploads' button, for *Attach a photo*,** since its file chooser goes when the shot's card does.
  The page couldn't then say that the photo wasn't attached.
- **zoomable,** since the sketches and previews have no finer detail to show.
