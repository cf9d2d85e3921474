# Ordito

A wool mill's order form. It checks whether a striped cloth's repeats, width and yarn fit the chosen
loom before any thread is wound. *Ordito* is Italian for warp.

1. Enter the finished size, the shrinkage, the density, the stripes and the weave, or start from a
   sample. A field takes effect when you press Enter or leave it.
2. The page works back to the width on the loom, counts the ends (warp threads) on each frame, and
   draws both edges thread by thread, with any cut repeat marked.
3. If you want whole repeats, press one of the widths that balance, or keep your width with plain
   borders.
4. Issue a ticket, which has the yarn weights by color and the order of winding, and can be printed.

The four looms are made up, and **Edit loom** changes one to match yours. The order, the looms and
the tickets are kept in the browser, and nothing is sent anywhere.

    stet run --watch    # serves it at http://127.0.0.1:8080
    stet test           # runs the tests, some of them in Chromium
    stet test --scripts # also crashes a Chromium, types in one and prints from one
    stet prove          # proves the claims
    stet release        # writes the site to site/dist

It's written in Stet, whose pages are experimental. It has been tried only in Chromium.

## How it works things out

The brief leaves these open, and the owner has settled them.

- **Shrinkage** is a share of the size on the loom, and covers take-up and finishing together. So
  150 cm at 20% is 187.5 cm in the reed. Both densities are those on the loom.
- **Selvedges** are part of the finished width. They have the same density as the rest, and are in
  plain weave on two frames of their own. A selvedge of one end takes two as well, and leaves one
  empty, so a loom that's one frame short is refused.
- **Symmetrical** is about the colors only. Stripes A B C give the repeat A B C B A. The whole
  repeats are centered, the ends left over are shared between the edges, and an odd one is left out.
  The threading isn't mirrored, since a twill runs one way. Without borders it starts at the left,
  as other stripes do, so a diamond's points needn't be centered, even at a width that balances.
  A cloth with no room for one whole repeat would be turned inside out, so it's refused as too
  narrow, and is still offered widths. A ticket that was issued for one earlier stays as it was.
- **A width balances** if neither repeat breaks. Without borders, that takes whole stripe repeats
  and whole weave repeats between its selvedges.
- **Plain borders** keep the width, and fill it out in one yarn, inside each selvedge. They start in
  the first stripe's yarn with a least border of 0, which can be up to 2000 ends on each side.
  Turning them off forgets both. While the stripes break, the report has a button that turns them
  on, if the order could then be issued.
  - There are as many whole stripe repeats as leave the least border on both sides, and the rest is
    border. If not one fits, it's all border, shared evenly, and the order can't be issued.
  - Symmetrical stripes get equal borders, and an odd end is left out. For others, an edge's plain
    ground is its border and any run of the border yarn that the stripes have there. The two grounds
    are as near equal as the least border lets them be, and a tie gives the right the extra end.
  - The borders are woven as the pattern is. The threading starts at the first stripe repeat, and
    runs on both ways to the selvedges, so the ticket says at which of its ends to start.
  - The stripes never break. The weave breaks only if a selvedge cuts a weave repeat that holds an
    end of a stripe repeat, which can happen only on the right. Orange marks nothing else.
  - The widths that are offered have both borders at exactly the least, with whole stripe repeats
    and whole weave repeats between them. Other widths may balance too.
  - The borders count like any other ends, and their yarn is in use even if both are empty.
  - No ticket with borders has a cut stripe repeat or a border under the least. Winding and drawing
    in as it says gives the warp that was checked against the loom.
- **A selvedge mark** is a line of 1 to 20 ends of one yarn, in place of that many in the middle of
  the left selvedge. If an odd number of plain ends remain, the extra one is on the outer side. It
  starts as 2 ends of the first yarn that isn't the selvedge's, or of the selvedge's if there's no
  other. Turning it off forgets both.
  - One that's wider than the selvedge fills it and stops there, so with no selvedge there's no
    mark. The report says how many of its ends there's room for, and a ticket can still be issued.
  - With symmetrical stripes, the right selvedge mirrors it, and the report says so.
  - Its ends count under their own yarn, in the weights and against the beam, for offered widths
    too. That yarn is in use even if there's no room for the mark.
  - It changes neither the number of ends, nor any end's frame, nor the color of any end between the
    selvedges. Winding as the ticket says gives the warp that was weighed, mark included.
  - A close-up shows only the inner 16 ends of a wide selvedge, but widens to take in a mark. The
    picture of the whole cloth draws a mark at least a pixel wide.
- **An order fits** if the reed is wide enough, the loom has the frames, each frame has the heddles,
  the beam takes the warp's weight, and there's room for some pattern. A cut repeat doesn't stop a
  ticket, but is written on it. Symmetrical stripes, and those with borders, need one whole repeat.
- **A threading is typed** as frame numbers with spaces or commas between them. Two that are joined
  by a dash (`-`), with or without spaces, are a range, up or down, so `1-4, 3-2` is `1 2 3 4 3 2`.
  Three or more, as in `1-3-2-4`, are a list. A dash without a number on each side is refused. The
  field shows ranges written out, and the limit of 400 ends counts them so.
- **A threading weaves no cloth** if any pick lifts all of its ends, or none. Selvedges don't count.
  Such an order can't be issued, and is offered no widths. A ticket that an earlier release issued
  for one stays as it was, with a warning.
- **A narrow warp weaves no cloth** either, if any pick lifts all of the ends that it has between
  its selvedges, or none. It's refused in the same way, but is still offered widths. If it's too
  narrow anyway, the page says that instead.
- **A threading suits its structure** by how its ends lift as it repeats, with its first end
  following its last. Frames that lift alike on every pick count as the same frame.
  - For Herringbone, Chevron and Diamond, whose bands may be any width, no two neighboring ends may
    lift alike. That's all that is asked, so the page doesn't tell these three from each other or
    from a straight twill, and doesn't look at where their bands turn.
  - For the other six, the ends have to lift as the structure's own threading does, started anywhere
    and read in either direction.

  Otherwise the report and the ticket warn of it, an old ticket included. So does the verdict on an
  order that fits, ahead of any cut repeat. It's only a warning, since a designer may mean it, so
  widths are still offered and a ticket can be issued.
- **Weights** come from each yarn's metric count, and are rounded up to the gram. The warp includes
  the loom's waste. Nothing else is added for spare.
- **Figures** are written alike in every browser. A weight that's worked out is "25 kg 307 g",
  always with three digits of grams. Where thousands are grouped, it's by a space, as in
  "2 608 ends", and other decimals have a point. No figure breaks across lines. An Italian browser
  can type a decimal comma.
- **A ticket** never changes its counts, sizes or weights, and its number isn't used again. Issuing
  the same order on the same loom twice in a day opens the ticket that it already has. What's saved
  is its order and its loom, and its figures are worked out from those. So a later version has to
  keep today's sums for today's tickets, which tickets/fixed.tests holds it to.
- **Two orders are the same** if every field reads the same, however they were typed in, and so are
  two looms. In a name, extra spaces don't count, nor does the way that an accent was typed, but
  capitals do. So do a spare yarn and the order of the yarns, since the form shows those.
- **A ticket that the browser can't save** is still issued, with a warning on it, and its number can
  go to another. If a second tab then saves, the first saves no more tickets until it's reloaded,
  which loses the ones that it marked.
- **There's no export,** so clearing the site's data loses every ticket and starts again at
  number 1. A site's storage holds about 6 000.
- **A sample, a copied ticket or a new structure** replaces work without asking. Undo brings it
  back, but not after a reload or a change in another tab.
- **Ctrl+Z is Undo, and Ctrl+Shift+Z is Redo,** with Cmd on a Mac. In a field with typing that isn't
  entered yet, an entry in red included, they take back all of that typing and bring it back, and
  affect nothing else. While a dialog is open, they leave the order alone. The Undo in the browser's
  own menu takes back only such typing. So a new ticket is for just the order that the form shows,
  and has no figure that nobody typed or chose.
- **Yarns** that have no name, or whose names read alike, are told apart by their numbers.
- **Copy to the form** moves to a loom that's just like the ticket's, or else to the only one of its
  name. Otherwise the loom stays as it is, and the page says so.
- **Save loom** saves just the figures that were edited, so another tab's changes to the rest stay.
- **What's saved** outlasts a crash of the browser. Earlier releases kept it in another place, which
  is still read and never changed. So a rollback shows the order, the looms and the tickets as that
  release left them, and the tickets that it issues are taken in afterwards. Its other changes
  aren't. An earlier book of over about 3 000 tickets leaves no room for the new one to be saved.
- **The first release numbers on from its own book,** so after a rollback, or in a tab that's still
  open, it can give a number that this one has given too. Its ticket is then set aside, with a
  warning, until the other is deleted and the page is reloaded. Its order gets no second ticket
  that day, and a notice says why. If the other had already been deleted, it's simply listed.
- **A deleted ticket never comes back,** so an earlier release's ticket that can't be told from a
  deleted one is left out, with no warning. That's so in two cases.
  - The book has reached its number and lists no ticket with it, and was last saved by an earlier
    release, or has since been damaged.
  - That release lost its own book, and gave the number of a deleted ticket again.

  The numbers of an earlier release's tickets that are deleted here are also kept apart, in case the
  book is lost. That leaves out those that an earlier release deleted or set aside, so these can
  return with a lost book.
- **A release from before borders or the mark,** after a rollback or in a tab that's still open,
  can't read a ticket that has what it doesn't know. It sets the ticket aside with a warning, and
  this release brings it back. It does read the order in the form, without those borders or that
  mark, and loses them if it saves.
- **A saved ticket that can't be read** is set aside with a warning. The others stay, the numbering
  goes on, and it comes back if a later version can read it. If the saved book isn't JSON at all,
  the whole of it is set aside. If damage gives two tickets one number, the second is set aside
  until the first is deleted.
- **If the book is lost,** the numbering goes on, since the highest number is also kept apart. The
  warning stays until it's dismissed, through new tickets and reloads and in every tab, unless an
  earlier release saves the book. A loss isn't noticed if a rollback's book has that highest number.
- **If the saved order and looms can't be read,** the page starts from an earlier release's or the
  made-up ones, since an order that can't be read takes the looms with it. The warning about that
  stays until it's dismissed, through changes, Undo and reloads and in every tab. It comes back if
  they're damaged again.

Numbers belong to one browser, so there are four ways for one to be given twice: the site's data is
cleared, two tabs issue within a few milliseconds of each other, the first release issues a ticket
after a later one has, or the browser can't save. In that last case the ticket says so.

## The rules that it keeps

The rules are in site/src/rules, which has no vars or views. These are **proved** for every order,
provided that the calculation finishes without a panic. The proofs cover the sums and the book of
tickets. That the page reads its form rightly, and shows and prints those sums, is only tested.

The warp (warp.stet, borders.stet, selvedges.stet, colorway.stet, winding.stet):

- The ends by color and the ends by frame each add up to the same total, selvedges, mark and
  borders included, and each count is the true number of such threads.
- When the stripes are marked symmetrical, the colors of the whole warp read the same from both
  sides, at any width, with a mark or without.
- The warp has the number of ends that finishes nearest to the width, less an odd one for symmetry's
  sake, and never fewer than its selvedges.
- A repeat has each stripe's ends in the order listed, and then back again if it's symmetrical.
  Without borders, the stripes and the weave start at the left selvedge, except that symmetrical
  stripes have their whole repeats in the middle and a part repeat at each edge.
- With borders, there are as many whole stripe repeats as leave the least on both sides, and the
  rest is in the border yarn. Symmetrical stripes get equal borders. For others, the plain ground at
  the two edges is as near equal as the least border allows, and a tie goes to the right.
- With borders, the threading starts at the first stripe repeat, and runs on unbroken through both.
- A warp balances just when its stripes are whole, and the weave repeat that they end in is finished
  before the selvedge.
- Each selvedge's ends alternate between two frames that the pattern doesn't use.
- A mark takes all of its ends in the middle of the left selvedge, or else fills it, and an odd
  plain end is on the outer side. The right selvedge mirrors it just when the stripes are
  symmetrical. Every other end of a selvedge is in the selvedge's yarn.
- A mark changes neither the number of ends, nor any end's frame, nor the color of any end between
  the selvedges.
- The stretches that a ticket says to wind make up the warp that was weighed and checked, mark and
  borders included. Drawing in from the end that it names gives that warp's frames between the
  selvedges.
- Removing a spare yarn removes just that one, and changes the color of no stripe, border,
  selvedge, mark or weft. Nor does it change a stripe's ends, the least border, the mark's width or
  the symmetry.

Its measures and its loom (plan.stet, measures.stet, loom.stet):

- The length to weave is the least, to the centimeter, that shrinks to the length ordered. The warp
  is that and the loom's waste.
- Each color's weight is enough for its ends, and the weft's for its picks, with less than a gram to
  spare. A yarn that isn't used weighs nothing.
- An order fits exactly when it's within the reed, the beam and each frame's heddles, has its frames
  and has some pattern.
- The loom that's found for a copied ticket is just like the ticket's, or is the only one of its
  name. None is found only if there's neither.
- Saving a loom gives just what was typed, if no other tab has changed it meanwhile. Saving it with
  nothing edited leaves it as it is.

The suggested widths (balance.stet, with lemmas in choices.stet, narrowing.stet and nearest.stet):

- None exceeds the reed, the beam or any frame's heddles, and none breaks a repeat. Each could be
  given a ticket, and is also checked on every call before it's offered.
- With borders, each has both at exactly the least, and whole repeats of both kinds between them.
- None is offered for a threading that weaves no cloth.
- There are at most five, narrowest first. Of all the widths of 1 cm or more that keep those three
  rules, they're the nearest, counted in ends. There are fewer than five only if there are no more.

The book of tickets (tickets.stet, and the claims at the top of site/src/app.stet):

- Issuing is refused for an order that doesn't fit, weaves no cloth or is symmetrical with no room
  for a repeat, and for no other. It gives the next number, unless the book has a ticket of that
  day, listed or set aside and readable, whose order and loom read the same in every field. Which
  names read the same is only tested.
- No new ticket has symmetrical stripes without one whole repeat of them.
- No new ticket has a pick that lifts all of the ends between its selvedges, or none.
- A ticket with borders has one or more whole stripe repeats and no cut one, and neither border is
  under the least.
- No two tickets in a book share a number, and nothing that's done to a book lowers its last number.
- Removing takes just the ticket with that number. Nothing else that's done to a book changes or
  drops a ticket.
- An earlier release's ticket is listed just when its number is free, and is above those that this
  book has met there before, or else above its own last if it has no record of that. One whose
  number belongs to a different ticket is set aside, with the warning, unless its own book has both.
  That a deleted ticket never comes back is only tested.
- Once the book is told of a number that it had lost, or sets a ticket aside, it asks for a warning.
  Issuing, deleting and taking in tickets don't end that. Noticing a loss, and showing the warning
  through reloads, are only tested.
- The page removes a ticket only after a yes to "Delete ticket N?" with that ticket's number. This
  rests on Stet's model of pages, which is experimental. It isn't proved that the page never saves
  another book, such as an earlier release's, in place of this one.
- Reading a sound book keeps all its tickets, and all that it had set aside. Reading a damaged one
  keeps each piece that was found in it, as a ticket or set aside, and numbers on from the highest
  number that was found. Finding those pieces and numbers (salvage.stet) is only tested.

These are **checked at run time**, whenever saved data is read: that an order and a loom are within
the form's limits, that each ticket fits its loom, and that the book's numbers go up.

These are **only tested**:

- That old tickets say what they said. A fixed book of ten from the first release is read through
  the page, before and after it's saved again, and compared line by line with what was on them.
  The only differences allowed are how figures are written, and the warnings about a threading.
  A second book has two tickets with borders, and a third has three with a mark.
- That an earlier release's ticket that weaves no cloth is still read.
- That a release from before borders or the mark can't read a ticket that has what it doesn't know.
- That a number isn't used again across reloads, damage, a lost book and two tabs, and the warnings
  about those.
- That every ticket from either release is listed or warned of until it's deleted, and not after.
  rollbacks.tests draws sessions of both, and compares them with a plain list.
- That a crash loses nothing that was saved, for which test/crash.py kills Chromium, and that an
  earlier release's data is carried on with. A power cut hasn't been tried.
- That each yarn has a label of its own, and that two tabs' edits to one loom are both kept.
- Which frames each pick lifts. The proofs that a threading weaves a cloth take that as given.
- Whether a threading suits its structure, and the warnings if it doesn't. A slow model checks every
  threading of up to five ends on six frames, and longer ones that are drawn at random.
- That the warning about an unreadable order and looms lasts until it's dismissed.
- Which of two equally near widths is offered, and the advice about easier repeats.
- When the button for borders is shown, and which ends are marked in orange.
- Editing the stripes, the borders, the mark, the yarns and the looms, reading a threading, and
  undo.
- That the page hands the rules the order and the loom that are in its form. test/undo.py checks it
  through random sessions of real keys, with the browser's own Undo too.
- That no figure breaks across lines or overflows, from a phone 360 pixels wide up, and how many
  sheets each sample's ticket takes in print. test/layout.py tries the samples with borders, with a
  mark and with neither, a cloth that's all border and one heavy order.
- Everything that's shown: the figures, the sentences, the drawings and the ticket. Page tests read
  them back, and also try bad entries, double clicks, two tabs, a phone, printing and the form's
  limits.

Nobody has woven a cloth from one of its tickets.

## The code

In site/src, desk.stet holds the order and its undo history, undoing.stet has the keys for that,
form/ has the fields, report/ has the results and the drawings, tickets/ has the ticket and the list
of them, and warnings.stet says when saved data can't be read.

It uses Stet's look, data table, sortable list, undo, dialogs, menus, toasts, tooltips and icons.
From widgets/shortcuts it takes just the reading of keys, since its listener leaves Ctrl+Z in a
field to the browser. It leaves out extra/zoomable, since the close-ups already show single threads
where they matter, and widgets/tabs, since a change of width should show in every part of the report
at once. The lists of frames and of tickets are a bar chart and cards, so they aren't data tables.
