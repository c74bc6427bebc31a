# Which Sofa to Photograph

A sofa that's sold in four sizes, thirty fabrics and three leg styles can't be photographed 360
ways, so most of its listings borrow pictures from their relatives. This page is for the person who
manages those pictures. It finds the borrowed ones that mislead, sketches what's wrong with them,
and plans a studio day to repair the most visited listings.

It runs in the browser, with no server. It's written in Stet, whose pages are experimental, and has
only been tried in Chromium.

## Plan your first day

Run this in the project's folder, and open http://127.0.0.1:8080.

    stet run --watch

1. The page opens on a made-up range of 360 listings, and says "34% of visits see a picture of the
   wrong sofa." If you've used it before, start again with *Load the sample* in the File menu.
2. Click *Plan a shoot*. For a day of 480 minutes, it says "21 shots would repair 45 listings with
   21,356 visits."
3. Suppose that you only have two hours. Type 120 in Available, and press Enter. Now "4 shots would
   repair 8 listings with 5,951 visits", in 118 of the 120 minutes.
4. Suppose that the first sofa is out on loan. Click *Can't bring it* beside 2-seater · Rust velvet
   · Steel hairpin. The page finds other sofas that win the same 5,951 visits.
5. Click *Download*. The page keeps the list as it is, and gives you shoot-list.csv for the crew:

   ```
   Start,Minutes,Step,Sofa,Listings repaired,Visits repaired
   0:00,30,Set up the studio,,,
   0:30,15,Carry in 2-seater · Rust velvet · Walnut bun,,,
   0:45,10,Set the lights: Daylight,,,
   0:55,9,Shoot: Room view,2-seater · Rust velvet · Walnut bun,1,1056
   1:04,10,Set the lights: Softbox,,,
   1:14,5,Shoot: Side view,2-seater · Rust velvet · Walnut bun,2,1299
   1:19,15,Carry in Chaise end · Rust velvet · Steel hairpin,,,
   1:34,5,Shoot: Side view,Chaise end · Rust velvet · Steel hairpin,2,1859
   1:39,10,Set the lights: Daylight,,,
   1:49,9,Shoot: Room view,Chaise end · Rust velvet · Steel hairpin,3,1737
   ```

6. After the shoot, click *Mark all as taken*, and then *Mark as taken*. The next day is planned,
   and Outline says "29% of visits see a picture of the wrong sofa."

## What's proved, and what's only tested

It's proved that a picture is called accurate just when every feature that its view reveals matches,
and that a shoot list fits its minutes and never sends for a sofa that's ruled out. It's also proved
that each repaired listing is credited once, and that a shoot wins just what the page promised. That
it picks a good day is mostly only tested, and it can miss the best one. Saving, reading files, what
each button does, and all that's drawn, printed or downloaded are only tested too.

Below, a rule that's proved says so, and names its files in site/src/rules. No other rule is proved.
A proof covers every input, but says nothing of a call that panics or never ends.

## Questions for the owner

- Should a shot that has a file name be shown before a nearer one that hasn't? See Exports.
- Should an import name the columns that it ignored? See Importing listings.

## Listings and their pictures

A listing sells one combination of the three features, which are size, fabric and legs. It shows one
picture in each camera view. **Range** has each feature's options, and **Camera views** is where you
say what each view reveals, how it's lit and how long it takes.

**Outline** nests the listings. Open one to compare what shoppers see with what they get, to set its
visits, and to attach its shots. Drag rows, move them with Alt, Shift and an arrow, or use *Nest by*
to change who borrows from whom. **Listings** has them all in a table, to search and filter.

- **A picture is accurate just when every feature that its view reveals matches,** and a listing is
  accurate just when all of its views are (proved in variant.stet, camera.stet and borrowing.stet).
  That goes by the sofa that a shot is attached to. Nothing checks that its file exists, or shows
  that sofa.
- **A listing borrows the nearest accurate picture, however far away it is,** counting steps up and
  down the outline, even from a sofa that can't be brought in. Only if there's none does it borrow
  the nearest wrong one, and it never shows one that isn't attached (proved in borrowing.stet,
  outline.stet and audit.stet). So nesting decides which mistakes are made, and not which listings
  are accurate. Which of two that are as near is chosen is only tested.
- **A new shot never makes an accurate listing inaccurate** (proved in camera.stet and
  promise.stet).
- **The whole range's totals count each listing once,** under its own verdict (proved in
  audit.stet). Each group's totals, the percentages and the features that a listing is said to get
  wrong are only tested.
- **The filter Gets wrong: Fabric leaves out listings that get something else wrong too.** On the
  sample it offers 53 of the 72 that show the wrong fabric.

## Editing the range

- **Renaming an option renames the groups that are named after it.** Where a fabric shares its name
  with a leg style or a weave, a group goes with whichever more of its listings have.
- **Removing a size, fabric, leg style, group or listing removes its listings' shots too,** and
  offers Undo. If any shots go, the page counts them all, and just the remaining listings that were
  accurate and no longer are (proved in loss.stet). Only the command that tells of them may call the
  functions that remove listings (checked by a claim in site/src/app.stet), but that its message
  gives those counts is only tested. Replacing the whole range isn't a removal, and counts nothing.
- **In *Add variants*, Enter after a misspelled name adds the variants at once,** as though that
  name hadn't been typed. That can be every combination that's missing.
- **A range can have up to 2,000 listings, and is slower near that.** There a 24-hour day takes
  about a second to plan, and if every listing is photographed in four views, each edit takes about
  two. With extremes such as 24 views or 2,000 fabrics, a plan took up to 4 seconds and an import up
  to 7. *Add variants* goes through every combination of the options, which takes a second with 300
  of each.

## Shoot day

**Shoot day** takes the minutes that you have, and proposes a timed shoot list. A proposal is
planned afresh after every change.

- **A proposal fits the available minutes.** That counts the setup at the start, any break, a move
  for each sofa that's carried in, a change each time that the lights are set, and each shot at its
  own view's minutes. The first sofa and the first lighting count too (proved in timetable.stet and
  planner.stet).
- **Its steps can be followed.** The setup comes first, and each step starts as the one before it
  ends. Each planned shot has one step, with its sofa and its lights in place. Neither is brought in
  or set when it's already there, even after a break (proved in agenda.stet). That no shot is
  planned twice, or for nothing, is only tested.
- **Whichever is slower to change, the sofa or the lights, is set up once,** and the other is left
  in place where the order allows. That may not be the very quickest order. A day that only just has
  time for one repair by other sofas that stand in takes their quickest order instead.
- **A listing is repaired when all of its views are accurate,** so mending only some earns nothing.
  Each repaired listing is credited exactly once, to the shot on the list that finishes the repair,
  and no other listing is. The promised visits are those listings' visits (proved in credit.stet and
  planner.stet).
- **A shoot wins just what the page now promises for it,** whether it's kept or proposed. Once it's
  marked as taken, the listings that turn accurate are those that were credited, and the accurate
  visits grow by the promised number (proved in promise.stet).

### How good the day is

The best day repairs the most visits, and after that the most listings. An exact search would be far
slower, so the page uses a heuristic, which can miss the best day even in a small range.

- **A proposal is never worse than repairing just one listing with its own sofa.** If the day has
  time for that, with any break, the proposal repairs something, and wins at least that listing's
  visits (proved in single_repair.stet and planner.stet). Nothing more is proved of how good it is,
  or of finding sofas to stand in for one that's ruled out.
- **The day is empty only if no list at all could repair a listing,** with stand-ins too. A test
  compares it with trying every list, with and without a break, on the shortest day that would do
  and on one a minute shorter. On that shortest day, with no break, it also repairs a listing that
  has more visits than all the rest.
- **In small shops it nearly always finds the best day.** A model that tries every list
  (every_day.tests) is run on 400 shops of up to ten listings and four views, with about a third of
  the sofas ruled out. The search misses one, with 178 visits of a possible 201. With a break added
  to each, it again misses one, with 297 of 298. It misses none of 60 shops of six listings.
- **A longer day can win a little less than a shorter one.** On the sample, each day from one hour
  to twelve is tested to win at least 98% of what any shorter one does.
- **On a large range it can fall well short.** The worst that has been found is 1% short on the
  sample, 6% at 360 listings and 22% at 2,000, and none of these is a bound. That last range had 8
  sizes, 50 fabrics, 5 legs, no shots and the sample's studio minutes. Its views were size and
  fabric (Daylight, 9 minutes), size and legs (Softbox, 5), and fabric and legs (Softbox, 4). With
  random visits from 50 to 150, the proposal repaired 3,041 where another list repaired 3,899. With
  100 each, it repaired 2,800 against 3,200.

### Ruling out a sofa

- **A sofa that's ruled out is never in a proposal** (proved in planner.stet and promise.stet).
- **Ruling one out from a proposal changes that sofa alone,** and is refused just when it's no
  longer listed under the same name (proved in list_commands.stet and named.stet).
- ***Can't bring it* rules out the sofa that was beside it when it was pressed,** and a double click
  acts once. Minutes that are still being typed take effect first, as their own step to undo. If
  another window moves that sofa on the list while the button is held, the press does nothing.

### The break

**Break** is its length, and 0 means none. **Break by** is the latest that it should start, counted
from the start of the day. Each is from 0 to 1,440 minutes. They start at 0 and 240, also in saves
and backups that don't have them.

- **A list has one break if Break isn't 0 and it runs past Break by, and otherwise none.** The break
  is a step of its own, with its full length, just before the first step that would otherwise end
  after Break by. So it interrupts no step, and those after it start that much later. It's never the
  last step, and never before the setup, so a setup that ends after Break by makes it late (proved
  in agenda.stet).
- **It can leave time for fewer shots.** If there isn't time to take it and go on, the list finishes
  by Break by. On the sample, the shots are tested to be those of a day with no break and as much
  time to work in.
- **It's on the screen, in print and in the download,** and is counted in Studio time.

### The kept list

*Print*, *Download* and *Keep this list* each keep the list that's showing, so that it's still the
crew's list when their photos come back. The browser's own Print command keeps nothing.

- **A kept list has the shots, the order and the times that it was kept with** (proved in
  kept_list.stet and promise.stet). Shoot day shows it in place of a proposal, and says that it's
  kept. It's the same in print and in the download, and its names follow a renaming. That other
  edits leave it alone is only tested.
- **A shot on it counts as taken just when its sofa has a shot in that view,** and then earns
  nothing (proved in standing.stet and promise.stet). The download has a Taken column once any is.
- **The headline, credits and map say what its remaining shots would repair,** with the pictures,
  views and visits as they are now. A shot that no longer helps stays on the list, and says so.
  Where two shots would now give a listing the same picture, the first helps. Generated tests check
  that the shots that help make all of the repairs, and that none of them could be left out.
- ***Mark all as taken* attaches its shots and no others, and ends it.** *Discard this list* ends it
  and changes nothing else, and keeping never replaces a list that's kept (proved in
  list_commands.stet). Once it has ended, the next day is proposed.
- **A change that would make it untrue is refused whole.** That means changing any of the studio's
  minutes (Break and Break by too), changing the minutes or lighting of a view on the list, or
  ruling out a sofa on it or removing such a view or sofa, by any route, including an import.
- **That's checked at every change, and what's proved above relies on it.** The check is proved to
  pass just when the list has shots, has the studio's own minutes and fits them with any break,
  gives each shot its view's minutes and lighting, and needs only sofas that are listed and can be
  brought in (kept_list.stet). A backup isn't opened if its list fails the check.
- **Keeping, marking and discarding are each one step to undo.** So Undo can end a list that the
  crew already has, without a word. The day is then planned afresh, and *Mark all as taken* may not
  mark the crew's shots.
- **It belongs to its range.** It survives a reload, is in a backup, and goes when the range is
  replaced.

## Shots and photos

In a listing, *Mark as taken* attaches a shot without a name, and *Attach a photo* attaches a photo
that's chosen or dropped.

- **A shot is attached to its own sofa's listing.** No listing loses a shot, and none gains another.
  Marking keeps every file name and photo that's there (proved in marking.stet and
  photo_library.stet). That a new photo is kept with its name is only tested.
- ***Attach a photo* and *Mark all as taken* attach shots only to the sofas and views that they were
  chosen for.** If one is removed or renamed while the page is asking, the file chooser is open or a
  photo is being read, nothing is attached. The same goes if another tab keeps or ends a list while
  the page is asking. A sofa in another range is the same one only if its ids and its names all
  match (proved in named.stet, list_commands.stet and photo_library.stet). That the page remembers
  the choice from when the button was pressed, and says that nothing was attached, is only tested.
- **Only a small preview of each photo is kept.** It stays in the browser's storage after its shot
  is detached, so that Undo can bring it back, and is never cleared.

### File names

- **File names are trimmed, and otherwise compared exactly.** So an accent that's stored as two
  characters makes a different name, though it looks the same, and *Add photos* can skip a Mac's
  bouclé.png and say that no shot has that name.
- **No photo or import makes two shots newly share a name** (proved in photo_library.stet and
  listing_sheet.stet, with a claim in site/src/app.stet that no command gets around them). The
  refusal says which sofa and view has the name, which is only tested.
- **A photo is never refused for a name that's free, or that its shot already has** (proved in
  photo_library.stet).
- **Shots that already share a name, in a save or a backup, may go on sharing it.** pictures.csv
  gives that name for each, and only Sofa pictured tells them apart.
- **A shot without a name is `(no file)`,** in an import and in both exports.

### Add photos

*Add photos*, in the File menu, makes each chosen photo the preview of the shot that has its file
name. It goes by the names that the shots had when the file chooser opened.

- **It changes nothing but previews,** each on the shot that it was matched to. A photo is skipped
  if that shot changes while the photos are being chosen or read, or another shot has the same name
  (proved in photo_library.stet). Finding the shots that have a file's name, and that no good photo
  is skipped, are only tested.
- **A file is also skipped** if it can't be read or kept, if no shot has its name, or if another
  chosen file does. Those skipped are listed, with the reason, until that's dismissed.
- **The batch is added only once it has all been read,** as one step to undo. The page can be edited
  meanwhile, and closing it first adds none. A hundred photos of 24 megapixels took 14 seconds, and
  6,560 small ones took two minutes.

## Importing listings

*Import listings*, in the File menu, reads a UTF-8 CSV file of up to 10 MB. It needs the columns
Size, Fabric and Legs, and at least one of these:

- **Visits** sets the visits. Without the column they stay, and a new listing gets 0.
- **Can be brought** is Yes or No, in any capitals. Blank changes nothing.
- **Shot for** and a view's exact name gives the file name of that sofa's own shot. Another name
  than it has replaces the shot and drops its preview, and `(no file)` attaches a shot unless one is
  there. Any other text is taken for a file name, even the `#N/A` that a failed lookup leaves, and
  then counts as a shot. Blank changes nothing.

It ignores other columns without a word, even one that's nearly right, such as "Can be brought in"
or "Shots for Front".

- **An import never detaches a shot, and adds to a listing just the shots that its own row gives.**
  A shot that's given no other name keeps its name and its preview, and rows that only repeat what's
  there change nothing (proved in listing_update.stet). That another name does replace a shot is
  only tested. So are reading the cells, finding a row's sofa by its names, and adding every sofa
  that's new. The shots that result, and the refusal of a shared name, are compared with a plain
  model on generated sheets.
- **The whole file is refused, naming the row or column,** for anything else under Can be brought, a
  Shot column for an unknown view, one of these columns given twice, or a name that two shots would
  newly share.
- **An import is one step to undo.** The page then counts the new listings, the shots attached and
  replaced, and the sofas ruled out and allowed. Naming a shot that had no name counts as replacing
  it. A new listing with No counts as ruled out, and one with Yes doesn't count as allowed, since
  that's how listings start.
- **The page names any size, fabric or legs that were added,** until that's dismissed. A new fabric
  is filed under Linen, and stays there when its weave is set. It borrows from the linens until it's
  dragged, or the outline is nested again.

## Exports

- ***Export listings* writes listings.csv,** which ends with Can be brought and a Shot column for
  each view. That has only the sofa's own shot. Importing it unedited changes nothing, which is
  tested on generated shops with awkward names. A backup that was edited by hand can have names that
  the page wouldn't allow, such as two views with one name, and isn't covered.
- ***Export pictures* writes pictures.csv,** which has a row for each listing and view, with the
  file that the page shows there, the sofa that's pictured, and that view's verdict. A row is
  Accurate just when that sofa matches the listing in every feature that the view reveals (proved in
  picture_sheet.stet). That no row is missing, and that each names the right file, are only tested.
- **A shot without a name can take a good file out of pictures.csv.** The nearest accurate shot is
  shown, named or not. So marking a listing's own shot as taken turns the file that it was borrowing
  into `(no file)`, which the shop can't show.
- **pictures.csv is for the shop's software, so its names are written as they are.** The other CSV
  files put a ' before a name that a spreadsheet would run as a formula. All of them begin with a
  byte order mark, for Excel.

## Saving, Undo and backups

- **Changes are saved in the browser as they're made,** and the last hundred can be undone until the
  page is closed. A browser that's killed can lose the last minute of changes, and a reload loses
  what's still being typed in a field.
- **If a change can't be saved, the page says so,** and saves it with the next one. If another tab
  has saved meanwhile, that tab's work is kept, and this one can only save a backup until it's
  reloaded.
- **A save that can't be read is set aside** under the key `catalog.unread` at the next change, and
  the page can't hand it over.
- **The File menu saves backups, and opens those of up to 10 MB.** A backup holds the names of
  photos, and not the photos, so another browser shows sketches in their place.
- **That a range is sound is checked before every save, and isn't proved.** It's sound if its ids
  and variants are distinct, it has a camera view and no more listings than the limit, every row
  leads up to the top, its listings name only options and views that exist, and any kept list is
  true. A change that fails `Catalog.is_sound` panics and isn't saved, and a save or a backup that
  fails it isn't opened. The proofs that a ruled-out sofa stays off the list, that a shot has its
  own view's minutes, and that a picture is nearest rely on ids and variants being distinct. The
  check is proved to ensure that (catalog/soundness.stet).

## Working on it

    stet test       # runs the tests, of which the page's need Chromium
    stet prove      # proves the claims
    stet release    # writes the site to site/dist

The rules are in site/src/rules, which has no vars or views. Start with catalog.stet for the data,
and planner.stet for the search. site/src/store.stet saves each change, and the other folders of
site/src have the screens, the File menu and the parts that they share. Most page tests use a shop
of eight listings that was worked out by hand, in site/src/shop.tests, and one in site/src/app.tests
follows the example above.

The page uses Stet's look, icons, uploads, tree_view, data_table, sortable, undo, dialog, toasts,
tabs, menus, tooltips, shortcuts and MultiSelect. It leaves out five parts that might have fitted:

- **panes** fill a box of fixed size, but the outline stays put while the page scrolls beside it,
  and goes above it on a phone.
- **data_table** isn't used for the map, which is a chart, or for the shoot list, which is a
  sequence that sorting or filtering would make wrong.
- **uploads' queue** follows files on their way to a server, and can't give *Add photos*' reasons
  for skipping one. Its drop zone and button are used.
- **uploads' button** isn't used for *Attach a photo*, since its file chooser goes when the shot's
  card does. The page couldn't then say that the photo wasn't attached.
- **zoomable** isn't needed, since the sketches and previews have no finer detail to show.
