# Ordito

A wool mill's order form. It checks whether a striped cloth's repeats, width and yarn fit the chosen
loom before any thread is wound. *Ordito* is Italian for warp.

1. Enter the finished size, the shrinkage, the density, the stripes and the weave, or start from a
   sample. A field takes effect when you press Enter or leave it.
2. The page works back to the width on the loom, counts the ends (warp threads) on each frame, and
   draws both edges thread by thread, with any cut repeat marked.
3. Press one of the widths that balance, if you want every repeat whole.
4. Issue a ticket, which has the yarn weights by color and the order of winding, and can be printed.

The four looms are made up, and **Edit loom** changes one to match yours. The order, the looms and
the tickets are kept in the browser, and nothing is sent anywhere.

    stet run --watch    # serves it at http://127.0.0.1:8080
    stet test           # runs the tests, some of them in Chromium
    stet prove          # proves the claims
    stet release        # writes the site to site/dist

It's written in Stet, whose pages are experimental. It has been tried only in Chromium.

## How it works things out

The brief leaves these open, so a mill should check them against its own practice.

- **Shrinkage** is a share of the size on the loom, and covers take-up and finishing together. So
  150 cm at 20% is 187.5 cm in the reed. Both densities are those on the loom.
- **Selvedges** are part of the finished width. They have the same density as the rest, and are in
  plain weave on two frames of their own.
- **Symmetrical** is about the colors. Stripes A B C give the repeat A B C B A. The whole repeats
  are centered, the ends left over are shared between the edges, and an odd one is left out. The
  threading isn't mirrored, since a twill runs one way. It starts at the left, as other stripes do.
- **A width balances** if it has whole stripe repeats and whole weave repeats between its selvedges.
- **An order fits** if the reed is wide enough, the loom has the frames, each frame has the heddles,
  the beam takes the warp's weight, and there's room for some pattern. A cut repeat doesn't stop a
  ticket, but is written on it.
- **Weights** come from each yarn's metric count, and are rounded up to the gram. The warp includes
  the loom's waste. Nothing else is added for spare.
- **A ticket** never changes, and its number isn't used again. Issuing the same order on the same
  loom twice in a day opens the ticket that it already has.

## The rules that it keeps

The rules are in site/src/rules, which has no vars or views. These are **proved** for every order,
provided that the calculation finishes without a panic:

- The ends by color and the ends by frame each add up to the same total, selvedges included, and
  each count is the true number of such threads. (warp.stet)
- When the stripes are marked symmetrical, the colors of the whole warp read the same from both
  sides, at any width. (warp.stet)
- No suggested width exceeds the reed, the beam or any frame's heddles, and none cuts a repeat. A
  search proposes them, and each is checked on every call before it's offered. (balance.stet)
- An order is said to fit exactly when it's within those limits, has its frames and has some
  pattern. Issuing is refused for any other order, and for no order that fits. (plan.stet,
  tickets.stet)
- The width is turned into the nearest whole number of ends, and the length to weave is never short
  once it has shrunk. (measures.stet)
- No color's weight is too little for its ends, and the weft's is enough for its picks. (plan.stet)
- No two tickets in the book share a number. (tickets.stet)
- Removing a yarn changes the color of no stripe, selvedge or weft. (colorway.stet)

These are **only tested**:

- That the suggested widths are the nearest ones, and that none is missed. They're compared with a
  search of every count of ends, on small cloths.
- That a repeat's stripes come in the order listed, how the selvedges are threaded, and that the
  ticket's winding gives the warp that was checked.
- That the sums for length and weight are given the right fields of the order, such as the
  shrinkage in length and not in width.
- Everything that's shown: the figures, the sentences, the drawings and the ticket. Page tests read
  them back, and also try bad entries, double clicks, two tabs, a phone, printing and the form's
  limits.

Nobody has woven a cloth from one of its tickets.

## The code

In site/src, desk.stet holds the order and its undo history, form/ has the fields, report/ has the
results and the drawings, and tickets/ has the ticket and the list of them.

It uses Stet's look, data table, sortable list, undo, dialogs, menus, toasts and icons. It leaves
out extra/zoomable, since the close-ups already show single threads where they matter, and
widgets/tabs, since a change of width should show in every part of the report at once. The lists of
frames and of tickets are a bar chart and cards, so they aren't data tables.
