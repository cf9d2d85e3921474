# Ordito

Ordito is a wool mill's order form. It checks whether a striped cloth's repeats, width and yarn fit
the chosen loom before any thread is wound. *Ordito* is Italian for warp.

A designer enters the finished size, the shrinkage, the density, the stripes and the weave. The page
works back to the width on the loom, counts the ends (warp threads) on each frame, and draws both
edges thread by thread. If a repeat breaks at an edge, it offers nearby widths that balance, or
plain borders. It then issues a ticket to print, with the yarn weights and the order of winding.

The order, the looms and the tickets are kept in the browser, and nothing is sent anywhere.

## Run it, and get a ticket

The page is written in Stet. Run this in the project's folder, and open http://127.0.0.1:8080 in a
browser that has nothing saved for it.

    stet run --watch

1. Press **Samples**, and choose **Chalk stripe flannel**. At its 152 cm, the verdict at the foot of
   the page is "It fits, but the stripes and the weave break at the edge."
2. Under **Widths that balance**, press **150.3 cm**. The verdict is now "It fits, and it balances."
   The cloth is 170.8 cm on the loom, with 3 416 ends of 275.23 m.
3. Press **Issue ticket**, and No. 0001 opens. It winds 47 repeats, and has 846 ends on each of
   frames 1 to 4, and 16 on each of frames 5 and 6. It calls for this much yarn.

| Yarn      |       Total |
|-----------|------------:|
| Antracite | 88 kg 236 g |
| Perla     |  1 kg 294 g |
| Celeste   |  1 kg 734 g |
| All yarns | 91 kg 264 g |

For your own cloth, change the fields. Each takes effect when you press Enter or leave it. The four
looms are made up, and **Edit loom** changes one to match yours.

## What is proved, and what is only tested

The proofs cover the sums and the book of tickets. They hold for every order, provided that the
calculation finishes without a panic. These are the three promises that matter most.

- The ends by color and the ends by frame are true counts, and each add up to the same total, with
  the selvedges, the mark and the borders included.
- No offered width exceeds the reed, the beam or any frame's heddles.
- When the stripes are symmetrical, the colors of the whole warp read the same from both sides, at
  any width, with a mark or without.

These parts of the rules further down are **proved** too.

- The warp has the ends, the colors and the frames that the cloth's rules give it, and it balances
  just when they say. Its length and each yarn's weight follow them as well.
- An order is refused just when one of the four reasons holds, and for the first that does.
- The offered widths are the nearest that qualify. Each is also checked on every call.
- A ticket's winding and drawing in give the warp that was checked, with its borders and its mark.
- Removing a spare yarn and finding a copied ticket's loom follow their rules. So does saving a
  loom, if no other tab has changed it or nothing was edited.
- Within one book of tickets, no two share a number, the last number never goes down, and an order
  gets an earlier ticket just when the rules say. Only deleting a ticket drops it, and nothing
  changes one.
- Reading a book keeps all that was found in it, and numbers on from the highest number found. An
  earlier release's ticket is listed just when the rules say, and set aside if its number is taken.
- A book asks for a warning once it's told of a lost number or sets a ticket aside. Issuing,
  deleting and taking in tickets don't end that.
- The page asks before it deletes a ticket. This rests on Stet's model of pages, which is
  experimental, and it isn't proved that the page never saves another book in place of its own.

Whenever saved data is read, it's **checked at run time** that an order and a loom are within the
form's limits, that each ticket fits its loom, and that the book's numbers go up.

Everything else is **only tested**.

- The proofs take some things as given: which frames each pick lifts, which names read the same,
  and which pieces and numbers are found in a damaged book.
- Page tests cover reading the form, editing, Undo, and all that's shown, drawn and printed. They
  also try bad entries, double clicks, two tabs, a phone and the form's limits. test/undo.py draws
  sessions of real keys, and test/layout.py checks the figures and the printed sheets in Chromium.
- Whether a threading suits its structure is compared with a slow model, for every threading of up
  to five ends on six frames and for longer ones that are drawn at random.
- The choice between two equally near widths, the advice about easier repeats, the button for
  borders and the yarns' labels have tests but no proof.
- So does all that spans reloads, tabs and releases, such as that a number isn't used again, that a
  deleted ticket stays gone and that a warning lasts. rollbacks.tests compares drawn sessions of two
  releases with a plain list, and test/crash.py kills Chromium.
- Fifteen tickets from earlier releases are compared line by line with what they said at the time.
  They may differ only in how figures are written, and in the warnings about a threading.

The page has been tried only in Chromium, and never through a power cut. Nobody has woven a cloth
from one of its tickets.

## The cloth's rules

### Width, length and weight

- Shrinkage is a share of the size on the loom, and covers take-up and finishing together. So 150 cm
  at 20% is 187.5 cm in the reed. Both densities are those on the loom.
- The warp has the number of ends that finishes nearest to the width, and never fewer than its
  selvedges.
- The length to weave is the least, to the centimeter, that shrinks to the length ordered. The warp
  is that and the loom's waste.
- Weights come from each yarn's metric count, and are rounded up to the gram, for the warp and for
  the weft. Nothing is added for spare, and a yarn that isn't used weighs nothing.

### Stripes and symmetry

- A repeat has each stripe's ends in the order listed. Without borders, the stripes and the
  threading both start at the left selvedge, unless the stripes are symmetrical.
- Symmetrical stripes A B C give the repeat A B C B A. The whole repeats are centered, the ends left
  over are shared between the edges, and an odd one is left out.
- Symmetry is about the colors only. The threading isn't mirrored or centered, since a twill runs
  one way, so a diamond's points needn't be centered even at a width that balances.

### Selvedges and the mark

- The selvedges are part of the finished width, and have the same density as the rest.
- They're in plain weave, on two frames that the pattern doesn't use. A selvedge of one end takes
  two as well, and leaves one empty, so a loom that's one frame short is refused.
- A mark is a line of 1 to 20 ends of one yarn, in place of that many in the middle of the left
  selvedge. If an odd number of plain ends remain, the extra one is on the outer side. With
  symmetrical stripes, the right selvedge mirrors it, and the report says so.
- It starts as 2 ends of the first yarn that isn't the selvedge's, or of the selvedge's if there's
  no other. Turning it off forgets its yarn and its width.
- A mark that's wider than the selvedge fills it and stops there, so with no selvedge there's none.
  The report says how many of its ends there's room for, and a ticket can still be issued.
- Its ends count under their own yarn, in the weights and against the beam, for offered widths too.
  It changes neither the number of ends, nor any end's frame, nor any color between the selvedges.

### Plain borders

- Borders keep the width, and fill it out in one yarn inside each selvedge. Their ends count like
  any others.
- They start in the first stripe's yarn with a least border of 0, which can be up to 2000 ends on
  each side. Turning them off forgets both.
- While the stripes break, the report has a button that turns them on, if the order could then be
  issued.
- There are as many whole stripe repeats as leave the least border on both sides, and the rest is
  border. If not one fits, it's all border, shared evenly.
- Symmetrical stripes get equal borders, and an odd end is left out. For others, an edge's plain
  ground is its border and any run of the border yarn that the stripes have there. The two grounds
  are as near equal as the least border lets them be, and a tie gives the right the extra end.
- The threading starts at the first stripe repeat, and runs on both ways to the selvedges, so the
  ticket says at which of its ends to start.
- The stripes never break. The weave breaks only if a selvedge cuts a weave repeat that holds an end
  of a stripe repeat, which can happen only on the right. Orange marks nothing else.

### Threadings

- A threading is typed as frame numbers with spaces or commas between them. Two that are joined by a
  dash (`-`), with or without spaces, are a range, up or down, so `1-4, 3-2` is `1 2 3 4 3 2`. Three
  or more, as in `1-3-2-4`, are a list. A dash without a number on each side is refused. The field
  shows ranges written out, and the limit of 400 ends counts them so.
- Whether it suits its structure depends on how its ends lift as it repeats, with its first end
  following its last. Frames that lift alike on every pick count as the same frame.
  - For Herringbone, Chevron and Diamond, whose bands may be any width, no two neighboring ends may
    lift alike. That's all that is asked, so the page doesn't tell these three from each other or
    from a straight twill, and doesn't look at where their bands turn.
  - For the other six, the ends have to lift as the structure's own threading does, started anywhere
    and read in either direction.
- If it doesn't suit, the report and the ticket warn of it, an old ticket included. So does the
  verdict on an order that fits, ahead of any cut repeat. A designer may mean it, so widths are
  still offered and a ticket can be issued.

### Widths that balance

- A width balances if neither repeat breaks. Without borders, that takes whole stripe repeats and
  whole weave repeats between the selvedges. A cut repeat doesn't stop a ticket, but is written on
  it.
- The page offers the five nearest widths of 1 cm or more that balance and could be issued,
  narrowest first. Nearness is counted in ends, and a tie goes to the wider. There are fewer than
  five only if there are no more.
- With borders, an offered width has both at exactly the least, with whole repeats of both kinds
  between them. Other widths may balance too.

### When an order is refused

An order is refused for these reasons and no others. The verdict gives the first that holds.

1. **The threading weaves no cloth,** since some pick lifts all of its ends, or none. The selvedges
   don't count. Such an order is offered no widths, though one that's refused for another reason
   may be.
2. **The cloth is too narrow,** since it has no room for any stripes. Stripes with borders need one
   whole repeat. So do symmetrical ones, which would otherwise be turned inside out.
3. **The warp weaves no cloth at this width,** since some pick lifts all of the ends that it has
   between its selvedges, or none. This isn't said of a cloth that's too narrow anyway.
4. **The loom is too small** in its reed, its number of frames, a frame's heddles or the weight that
   its beam takes.

An order is said to fit if it has room for some stripes and the loom isn't too small.

## The form and the tickets

### Yarns and looms

- Yarns that have no name, or whose names look alike, are told apart by their numbers. Names look
  alike if they differ only in capitals, in extra spaces or in how an accent was typed.
- A yarn can't be removed while it's in use. The borders' yarn is in use even if both are empty, and
  the mark's even if there's no room for it. Removing a spare yarn changes nothing in the cloth.
- **Save loom** saves just the figures that were edited, so another tab's changes to the rest stay.

### Undo

- A sample, a copied ticket or a new structure replaces work without asking. Undo brings it back,
  but not after a reload or a change in another tab.
- Ctrl+Z is Undo, and Ctrl+Shift+Z is Redo, with Cmd on a Mac. While a dialog is open, they leave
  the order alone.
- In a field with typing that isn't entered yet, an entry in red included, those keys take back all
  of that typing and bring it back, and affect nothing else. The Undo in the browser's own menu
  takes back only such typing. So a new ticket is for just the order that the form shows, and has no
  figure that nobody typed or chose.

### Figures and pictures

- Figures are written alike in every browser. A weight that's worked out is "25 kg 307 g", always
  with three digits of grams. Thousands are grouped by a space, as in "2 608 ends", and other
  decimals have a point. An Italian browser can type a decimal comma.
- No figure breaks across lines or overflows, from a phone 360 pixels wide up.
- A close-up shows only the inner 16 ends of a wide selvedge, but widens to take in a mark. The
  picture of the whole cloth draws a mark at least a pixel wide.

### Tickets

- A new ticket gets the next number. It never changes its counts, sizes or weights, and its number
  isn't used again. Winding and drawing in as it says gives the warp that was weighed and checked.
- Issuing the same order on the same loom twice in a day opens the ticket that it already has.
- Two orders are the same if every field reads the same, however they were typed in, and so are two
  looms. In a name, extra spaces don't count, nor does the way that an accent was typed, but
  capitals do. So do a spare yarn and the order of the yarns, since the form shows those.
- **Copy to the form** moves to a loom that's just like the ticket's, or else to the only one with
  exactly its name. Otherwise the loom stays as it is, and the page says so.
- A ticket is deleted only after a yes to "Delete ticket N?" with its number.

## Saving, damage and earlier releases

### Saving

- What's saved outlasts a crash of the browser.
- A ticket is saved as its order and its loom, and its figures are worked out from those. So a later
  version has to keep today's sums for today's tickets, which tickets/fixed.tests holds it to.
- A ticket that the browser can't save is still issued, with a warning on it. If a second tab then
  saves, the first saves no more tickets until it's reloaded, which loses the ones that it marked.

### Damage

- A saved ticket that can't be read is set aside with a warning. The others stay, the numbering goes
  on, and it comes back if a later version can read it. If the saved book of tickets isn't JSON at
  all, the whole of it is set aside.
- If damage gives two tickets one number, the second is set aside until the first is deleted.
- If the book is lost, the numbering goes on, since the highest number is also kept apart. The
  warning stays until it's dismissed, through new tickets and reloads and in every tab, unless an
  earlier release saves the book.
- An order that can't be read takes the saved looms with it, and the page starts from an earlier
  release's or the made-up ones. That warning stays until it's dismissed, through changes, Undo and
  reloads and in every tab. It comes back if they're damaged again.

### Earlier releases

An earlier release can run after a rollback, or in a tab that's still open.

- Earlier releases saved in another place, which is still read and never changed. So a rollback
  shows the order, the looms and the tickets as that release left them. The tickets that it issues
  are taken in afterwards, and its other changes aren't.
- Such a ticket is listed if its number is free, and is above those that this book has met there
  before. If the book has no record of that, it goes by its own last number.
- An old ticket stays as it was, even if its order would now be refused. One that weaves no cloth
  gains a warning.
- The first release numbers on from its own book. If this one has given the same number, the first
  release's ticket is set aside, with a warning, until the other is deleted and the page is
  reloaded. Its order gets no second ticket that day, and a notice says why. If the other had
  already been deleted, it's simply listed. If its own book has both, neither is set aside again.
- A deleted ticket never comes back, and the numbers of an earlier release's tickets that are
  deleted here are kept apart, in case the book is lost.
- A release from before borders or the mark can't read a ticket that has what it doesn't know. It
  sets the ticket aside with a warning, and this release brings it back. It does read the order in
  the form, without those borders or that mark, and loses them if it saves.

## Known limits

These are in the form and on paper.

- A double click on a yarn's Remove button also removes the next yarn, if that's spare.
- On a phone, a long yarn name without spaces, or a long loom name, can make the page wider than the
  screen.
- A mark in the selvedge's own yarn gets no warning.
- Two ends of a yarn named "450" are wound as "2 450".
- All tabs share one order.
- Undo also takes back a saved loom.
- Another button, such as an offered width, can drop an entry that's marked in red, with a notice.
- Only a ticket's first sheet has its number.

These are in what's saved.

- There's no export, so clearing the site's data loses every ticket and starts again at number 1.
- Numbers belong to one browser, so one can also be given twice if two tabs issue within a few
  milliseconds of each other, if the first release issues a ticket after a later one has, or if the
  browser can't save.
- A site's storage holds about 6 000 tickets. An earlier release's book of over about 3 000 leaves
  no room for the new one to be saved.
- A lost book isn't noticed if a rollback's book has the highest number.
- An earlier release's ticket that can't be told from a deleted one is left out, with no warning.
  That's so in two cases.
  - The book has reached its number and lists no ticket with it, and was last saved by an earlier
    release, or has since been damaged.
  - That release lost its own book, and gave the number of a deleted ticket again.
- A ticket that an earlier release deleted or set aside can return if the book is lost.

## The code

    stet test           # runs the tests, some of them in Chromium
    stet test --scripts # also crashes a Chromium, types in one and prints from one
    stet prove          # proves the claims
    stet release        # writes the site to site/dist

In site/src, rules/ has the rules and their claims, with no vars or views. There, refusal.stet says
why an order is refused, names.stet when two names are alike, and tickets.stet what a book of
tickets does. Outside it, desk.stet holds the order and its undo history, form/ has the fields, and
report/ has the results and the drawings. findings.stet puts the results into words, and tickets/
saves the book and shows its tickets.

The page uses Stet's look, data table, sortable list, undo, dialogs, menus, toasts, tooltips and
icons. From widgets/shortcuts it takes just the reading of keys, since its listener leaves Ctrl+Z in
a field to the browser. It leaves out extra/zoomable, since the close-ups already show single
threads where they matter, and widgets/tabs, since a change of width should show in every part of
the report at once. The lists of frames and of tickets are a bar chart and cards, so they aren't
data tables.
