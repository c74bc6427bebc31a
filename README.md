# Which Sofa to Photograph

A sofa that's sold in four sizes, thirty fabrics and three leg styles can't be photographed 360
ways, so most of its listings borrow pictures from their relatives. This page finds the borrowed
pictures that mislead, sketches what's wrong with them, and plans a studio day to repair the most
visited listings. It runs in the browser, with no server, and opens on a made-up range.

It's written in Stet, whose pages are experimental. It has only been tried in Chromium.

    stet run --watch    # serves it at http://127.0.0.1:8080
    stet test           # runs the tests, of which the page's need Chromium
    stet prove          # proves the claims
    stet release        # writes the site to site/dist

## Using it

- **Outline** has the nested variants. Open a listing to compare what shoppers see with what they
  get, to set its visits, and to attach its shots, with or without a photo. Drag rows or use
  *Nest by* to change who borrows from whom.
- **Listings** has them all in a table, to search and filter.
- **Shoot day** takes the minutes that you have, and gives a timed shoot list to print or download.
  Rule out a sofa that can't be brought in, and it plans again. *Mark all as taken* attaches the
  shots and plans the next day.
- **Camera views** is where you say what each view reveals, how it's lit and how long it takes.
- **Range** has the sizes, fabrics and legs.
- **File** imports visits from a CSV file, exports which picture each listing shows, and saves and
  opens backups.

Changes are saved in the browser as they're made, and the last hundred can be undone until the page
is closed. A range can have up to 2,000 listings. Only a small preview of each photo is kept. It
isn't in a backup, and it stays in the browser's storage after its shot is detached, so that Undo
can bring it back.

## What the brief left open

- **The nearest suitable picture** is the nearest accurate one in that view, counting steps up and
  down the outline. Only if there's none does a listing borrow the nearest wrong one. So nesting
  decides which mistakes are made, and not which listings are accurate.
- **A listing is repaired when all of its views are accurate.** Mending only some earns nothing. The
  credit goes to the shot that finishes the repair.
- **The best day repairs the most visits,** and after that the most listings.
- **Setup time** is a setup at the start, a move for each sofa that's carried in, and a change each
  time that the lights are set. The first sofa and the first lighting count too.

## The rules, and how they're checked

The rules are in site/src/rules, which has no vars or views. These are proved:

- **A borrowed picture is accurate just when every feature that its view reveals matches,** and a
  listing is accurate just when all of its views are (variant.stet, borrowing.stet).
- **No listing shows a misleading picture while an accurate one exists,** and no picture that's as
  suitable is nearer (borrowing.stet). Counting the steps between two rows is only tested.
- **Each listing that a shoot repairs is credited exactly once, and no other is.** The visits that
  are promised are theirs, and never more than go wrong today. Only shots that are in the timetable
  earn credit (credit.stet, planner.stet). Which of the shots gets the credit is only tested.
- **The shoot list fits the available minutes,** with its setup, every move and every change of
  lights, and the steps that are listed add up to its total (timetable.stet, agenda.stet). The
  search only proposes. The timetable takes its shots in order, and would stop at one that didn't
  fit. Giving each shot its view's minutes and lighting is only tested.

These are only tested:

- **How good the plan is.** The search is a heuristic, and may miss the best day. It matches a
  search of every possible list on 60 small ranges. Generated tests check that it wastes no shot and
  uses no sofa that's ruled out.
- **The grouping.** Whichever is slower to change, the sofa or the lights, is set up once, and the
  other is left in place where the order allows. That may not be the very quickest order.
- **Editing, saving, importing, the totals for each group, and all that's drawn.** Page tests read
  these back from a shop of eight listings that was worked out by hand (site/src/shop.tests).

## Stet's parts

The page uses the look, icons, uploads, tree_view, data_table, sortable, undo, dialog, toasts, tabs,
menus, tooltips, shortcuts and MultiSelect. It leaves out three that might have fitted:

- **panes,** since the outline stays put while the page scrolls beside it, and goes above it on a
  phone. Panes fill a box of fixed size.
- **data_table for the map and the shoot list.** One is a chart, and the other is a sequence that
  sorting or filtering would make wrong.
- **zoomable,** since the sketches and previews have no finer detail to show.
