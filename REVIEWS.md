# Reviews

## 2027-01-09, at 17f1e35

One bug was found. "The shop" is the one of eight listings in site/src/shop.tests.

### What was tried

All of it was done on the built page, in Chromium.

- **120 random shops,** with ties, ruled-out sofas and breaks. pictures.csv and the shoot list's
  times, break and credits all agreed with a separate model.
- **100 ranges of 360 to 2,000 listings,** whose proposals were set against a separate search.
- **Two dozen odd CSV files,** a backup and a save that were cut short, and oddly named photos.
- **Double clicks,** bad numbers, edits under a kept list, a change from a second tab while the page
  was asking, and replacing the range and getting it back. Also the print layout, and a phone's width.
- **2,000 listings,** with up to twelve views or 1,440 shots. No plan took much over 3 seconds, and
  no import over 5.

### Bug: a double click on *Can't bring it* also rules out a second sofa

- **Input:** open the shop, go to Shoot day, and double-click *Can't bring it* beside the first
  sofa, Small · Rust · Oak.
- **Right answer:** only that sofa is ruled out, and 3 shots would repair 3 listings with 230
  visits, as after one click. The person said nothing of any other sofa. double_clicks.tests has
  this very rule, "a double click rules out one sofa, and not its replacement", and passes with the
  shop's other sofa.
- **What it did:** it also ruled out Large · Rust · Oak, and proposed 3 shots that would repair 3
  listings with 150 visits. That's saved, so the sofa is left out of later days too, and is exported
  as No. A second toast names it, and one Undo brings back only that one.
- **On the sample,** it happened with each of the first six sofas on the list. The first rules out
  both Snuggler · Rust velvet · Oak taper and 2-seater · Rust velvet · Oak taper, and the headline
  doesn't change.

### For the owner to decide

README.md allows each of these, but each was seen, and could hurt.

1. **On a large range, the day can fall well short of "nearly the best".** Take 8 sizes, 50 fabrics
   and 5 legs, with no shots, 100 visits each, and the sample's studio minutes. The views are size
   and fabric (Daylight, 9 min), size and legs (Softbox, 5 min), and fabric and legs (Softbox,
   4 min). The proposal repairs 28 listings with 2,800 visits. Another list, opened as a kept one,
   fits the same day and repairs 32 with 3,200. With random visits from 50 to 150, it was 3,041
   against 3,899, or 22% short. The worst found at 360 listings was 6% short, and on the sample 1%.
2. **pictures.csv can call one file Accurate for two fabrics.** In the shop, use *Attach a photo* to
   give Small · Rust · Oak a Front that's also named a.jpg. There's no warning, and the export gives
   a.jpg, Accurate, to both the Moss and the Rust listings. An import would refuse this. Should
   *Attach a photo* too?
3. **A shot without a name takes a good file out of pictures.csv.** In the shop, the Side of
   Large · Moss · Oak is b.jpg, Accurate. Mark its own Side as taken, and the row becomes
   `(no file)`, Accurate, which the shop's software can't show. Should a named file come first?
4. **Any text in a Shot column is a photo.** Import `#N/A`, as a failed lookup leaves, as the Front of
   Small · Rust · Oak. Two Front rows of pictures.csv are then `#N/A`, Accurate. A second such cell
   would be refused, as a shared name.
5. **A heading that's nearly right is ignored without a word.** Import Visits, and No for
   Small · Rust · Oak under "Can be brought in". The page says "Ruled out 0 sofas", and still sends
   for that sofa. "Shots for Front" goes the same way. Should it name the columns that it ignored?
6. **Undo ends a list that the crew already has, without a word.** Change Break, download the list,
   go to Outline and press Ctrl+Z. What's undone is the keeping, and nothing there shows it. The
   list is then planned afresh at each change, so *Mark all as taken* may not mark the crew's shots.
7. ***Add photos* skips bouclé.png if its é is stored as two characters,** as a Mac may do, and the
   sheet has it as one. It says that no shot has that name, though the two look the same.

## 2027-01-09, a second review, at bf7db84

Two more bugs were found. The code hasn't changed since the review above, so its bug stands too.

### What was tried

All of it was done on the built page, in Chromium, and mostly where the first review didn't look.

- **720 random commands on 24 shops,** such as dragging, ungrouping, nesting, renaming and removing.
  The totals, the table and the *Nest by* preview agreed with a separate model. No move lost a
  listing or a shot, and Undo and Redo brought back every state exactly.
- **354 random shoot lists.** None had a needless shot, or the spare time to add one more listing's
  own shots. Where there were few enough stops to try every order, none was quicker.
- **A click while a field is still being typed in,** Ctrl+Z in a field, the table's search and
  filters, and a change from a second window while a photo is being chosen.
- **Full storage, a slow load,** and photos that are turned, cut short, empty or of 100 megapixels.
- **2,000 listings,** with 2,000 fabrics, with 24 views and nearly every sofa ruled out, or with the
  most visits allowed. No plan took over 4 seconds, and no import over 7.

### Bug 1: after typing the minutes, one click on *Can't bring it* rules out a different sofa

- **Input:** on the sample, go to Shoot day and type 240 in Available, without pressing Enter. Click
  *Can't bring it* once, beside Chaise end · Teal velvet · Oak taper, the third sofa.
- **Right answer:** that sofa is ruled out and no other, as happens if Enter is pressed first. It's
  the one that was showing beside the button, and the person said nothing of any other.
- **What it did:** it ruled out Chaise end · **Ivory bouclé** · Oak taper, and still listed "Carry in
  Chaise end · Teal velvet · Oak taper" at 1:04. So the crew is sent for the sofa that can't come.
  The only sign is the name in the toast.
- **In the shop,** type 50 and click beside Small · Rust · Oak, and Large · Moss · Steel is ruled
  out. That survives a reload, and is exported as No. A tap does the same.
- **Break does it too.** After typing 30 there, a click was tried beside each of the sample's 13
  sofas. Three were right, three ruled out another sofa, and seven did nothing and said nothing.

This takes just one click, so ignoring the second half of a double click won't mend it.

### Bug 2: a photo that's being chosen can be attached to another range's sofa

- **Input:** in the shop, open Small · Rust · Oak, click *Attach a photo* under Front, and leave the
  file chooser open. In a second window, open a backup of `other_range()` from shop.tests, whose
  fabrics are Teal and Plum. Go back, and choose rust-front.png.
- **Right answer:** nothing is attached, and the page says so. README.md says that "shots are
  attached only to the sofas and views that they were chosen for", and that nothing is attached if
  one is removed or renamed while the page is asking.
- **What it did:** without a warning, it attached the photo to Small · **Plum** · Oak. pictures.csv
  gives rust-front.png, Accurate, as the Front of both Small · Plum listings.
- **If the second window renames Rust,** the photo is attached too. If it removes Rust, nothing is
  attached, but the page doesn't say so.

### For the owner to decide

Nothing rules these out, but each was seen, and could mislead.

1. **Removing a fabric drops shots that other listings borrow, and doesn't say so.** On the sample,
   remove Moss velvet. The toast says only "and its 12 listings", but they held every Leg detail
   shot, so none of the other 348 is accurate any more. Should it warn, or keep those shots?
2. **In *Add variants*, Enter after a misspelled name adds everything.** Add the fabrics Teal and
   Plum to the shop, type "Tael" under Fabric, and press Enter. All eight Teal and Plum listings are
   added. With "Teal", Enter only picks that fabric.
3. **The filter Gets wrong: Fabric leaves out listings that get something else wrong too.** On the
   sample it offers 53, while *Nest by* says that 72 show the wrong fabric.
4. **An imported fabric is filed under Linen, and stays there when its weave is set.** On the sample,
   import 2-seater · Sky velvet · Oak taper, and make it Velvet. It still borrows Oat linen's
   pictures, until it's dragged or the whole outline is nested again.
