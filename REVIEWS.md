# Reviews

## 2027-01-09, at 2e5954d

Three bugs. None is in a cloth's counts, sizes or weights.

### What was tried

All of it was on the built page, in Chromium.

- 500 random orders, with and without symmetry, borders and a mark, against a model written apart
  from the program. The ends by color and by frame, the weights, the fit and the offered widths all
  agreed, and so did the winding and the threading's start on the 246 tickets among them.
- Numbers with commas, points and spaces, in an English and an Italian browser. Bad and unfinished
  entries followed by other clicks, Undo and Issue ticket. Double clicks.
- Two tabs, a killed browser, full storage, and a book of 5 500 tickets, which loads in a second.
- Real builds of four earlier releases in a tab left open, and of three after a rollback.
- Printing from the list, in dark mode, and with 12 long yarn names and 60 stripes.

### Bugs, worst first

**1. A ticket issued by the first release, after this one has issued any, is lost without warning,
and its number is given twice.** It's rare, since it takes a rollback to that release (7f212bc) or a
tab that has been open since. Later releases didn't do it.

- Input: in the first release, issue a cloth named "first". In this one, issue "marked". Roll back,
  and issue "during". Return to this release, and open Tickets.
- Right: all three are listed, or at least the page warns. README.md says that the tickets which a
  rollback issues "are taken in afterwards", and this isn't among its three ways for a number to be
  given twice.
- Seen: "marked" and "during" are both issued as No. 0002. The list then has just "first" and
  "marked", with no warning.

**2. The same order gets a second ticket on the same day, if a stripe was removed and put back.**

- Input: load the Chalk stripe flannel, and issue it as No. 0001. Remove stripe 1, press Add a
  stripe, give the new Antracite stripe 34 ends, and drag it to the top. Every field is as it was.
  Press Issue ticket.
- Right: No. 0001 opens. README.md says "Issuing the same order on the same loom twice in a day
  opens the ticket that it already has." Two tickets could have one order wound twice.
- Seen: No. 0002 is issued with no notice. It reads just as No. 0001 does, but for its number.

**3. A double click on a yarn's Remove button also removes the next yarn, if that's spare too.**

- Input: load the flannel, add Ocra and then Robbia, and give Robbia a count of 10. Double-click
  Ocra's Remove button, with about 0.15 s between the clicks.
- Right: just Ocra goes. Nobody asked to remove Robbia, and a double click on a stripe's Remove
  button takes only that stripe.
- Seen: both go, and it takes two Undos to get them back.

### For the owner to decide

Each of these was seen, and README.md allows it.

- **A symmetrical design that's just wider than the cloth is turned inside out.** Take the Chianti
  scarf, symmetrical, with stripes of 40 Barolo, 10 Ecru and 392 Rosa antico. At 45 cm it's rose
  with a Barolo band at each side. At 44.9 cm it has one band of 80 Barolo down the middle, and rose
  at the sides. The winding says so, but the verdict says only that the repeats "break at the edge",
  and it can be issued. Should the repeat's middle stay in the middle of the cloth?
- **A symmetrical cloth has the mark in both selvedges,** though it was asked for in the left. That
  question is still open at the top of README.md.
- **A mark in the selvedge's own yarn gets a green tick.** Turn on the flannel's mark, and then make
  the selvedge Antracite. The report says "Antracite, 2 ends in the left selvedge", the ticket says
  "16 Antracite", and the cloth has no line that a buyer could see.
- **A rollback takes the mark off the order in the form,** if anything is changed there meanwhile.
  Nothing says so afterwards, so the next ticket has no mark.
- **Herringbone with the threading 1 2 3 4** is a straight twill. Its ticket says Herringbone, with
  no warning.
- **A yarn that's named by a number can be misread in the winding.** Two ends of "450" are "2 450",
  which is also how the page writes 2450.
- **Work can be lost in four ways.** Clearing the site's data loses every ticket, and the next is
  No. 0001 again. A ticket issued while storage is full has a warning, and is gone after a reload.
  An order that can't be read takes the mill's edited looms with it, with a warning. An order that
  a sample replaced can't be brought back after a reload.

## 2027-01-09, a second look, at 2e8ed5a

Three more bugs. The code is as it was, so the three above are still open.

### What was tried

All of it was on the built page, in headless Chromium, and mostly where the first review didn't look.

- The keyboard: Ctrl+Z after other changes, a held Enter, Escape, and arrows in a list.
- Taps, double taps and dragging by touch, and double clicks on the offers and the dialogs' buttons.
- The printed pages themselves, on A4, A5 and Letter. No figure was cut off or missing.
- Edit loom with bad entries, a frozen tab, a return by Back, blocked storage, a book that's cut
  short, and time zones on both sides of midnight. Two windows that issued 25 ms apart got two numbers.
- Odd and long names. A warp of 36 000 ends takes 2 to 5 s for each change, and with 5 000 tickets
  the list opens in 2 s.

### Bugs, worst first

**4. After Ctrl+Z, the form can show one figure while the ticket is issued with another.**

- Input: load the flannel. Empty Finished length with Backspace, type 30 and press Enter. Click at
  the end of that field, type 0 to make it 300, and press Enter. Press the offered 150.3 cm, then
  Ctrl+Z, and then Issue ticket.
- Right: the ticket has the length that's in the form, or the page says that the field isn't used.
- Seen: the form says 30 m, and the ticket says "150.3 cm × 300 m", with ten times the yarn. Nothing
  is marked, and the verdict is "It fits, and it balances."
- A stripe does the same. It showed 4 ends and was wound as 40, and still showed 4 after the length
  was changed. And if 300 is typed in one go, Ctrl+Z leaves the length empty and unmarked, and the
  ticket is issued for 300 m.

**5. Ctrl+Z after a sample or Undo makes up a figure that nobody typed, and the ticket has it.**

- Input: load the flannel. In stripe 2, rub out the 2 with Backspace, type 4 and press Enter. Load
  the Chianti scarf, and press Ctrl+Z, as if to get the flannel back. Press Issue ticket.
- Right: either the flannel comes back, or the scarf stays as it is, with 3 Ecru in stripe 2.
- Seen: the scarf stays, and its stripe 2 reads 32. The report goes on showing the scarf with 3, in a
  repeat of 72 ends. The ticket then winds "32 Ecru", and has 175 ends of it where the scarf has 42.
- With the page's Undo in place of the scarf, the flannel's 2 Perla become 22 in the same way.

**6. On a phone, a long name pushes the verdict and Issue ticket off the screen.**

- Input: at 360 × 740, load the flannel, and name its first yarn `CASHWOOL_2/48_COL_4471_BAGNO_07`.
- Right: the page fits, with the verdict in sight, as it does with a name of 22 characters. The field
  takes 60, and TICKET.md says "The page still fits a phone."
- Seen: the page is 411 pixels wide, and the verdict's bar is below the foot of the screen.
- A loom named "Dornier P2 a pinze n. 14, reparto tessitura di Valdilana" cuts off part of the bar,
  and both ends of the reed's label.

### For the owner to decide

Each of these was seen, and README.md doesn't rule it out.

- **Should Ctrl+Z be the page's Undo?** Today it takes back the last typing, wherever that was.
  Change the flannel's stripe 1 from 34 to 36, press the offered 138.16 cm, and press Ctrl+Z. The
  stripe reads 34, the verdict still says that it balances, and the ticket has a cut repeat.
- **All tabs share one order.** Loading a sample in a second tab replaces the first tab's order with
  no notice, and turns off that tab's Undo. A designer might open two to compare cloths.
- **Undo also takes back a saved loom,** and doesn't say so. Frame 1 went from 500 heddles back to
  900, and later orders are checked against that.
- **A red entry is dropped by a click on another button.** Type "160 cm" as the reed's width, press
  Remove a frame, and save: the reed is still 190. A notice quotes the text, but doesn't name its
  field. A length of "300 m" followed by an offered width gives a ticket for 240 m in the same way.
- **The threading `1-4-2` is 1 4 2,** though a weaver could mean 1 2 3 4 3 2. For Diamond there's no
  warning, and the ticket says Diamond.
- **Only a ticket's first sheet has its number or its cloth's name.** With many stripes, the whole
  winding is on later sheets, which could be mixed up with another ticket's.
- **Damage can still cost tickets.** A book that's cut short in its last ticket lists none of them.
  With an earlier release's book of 3 900, a new ticket isn't saved. Both have a warning.
- **Two blemishes.** On a laptop's screen, a ticket's yarn table is drawn as a phone's tall cards.
  On Letter, the blanket's ticket prints a blank second sheet.
