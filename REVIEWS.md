# Reviews

## 2027-01-09, at 2e5954d

Three bugs. None is in a cloth's counts, sizes or weights.

### What was tried

All of it was on the built page, in Chromium.

- 500 random orders, with and without symmetry, borders and a mark, against a model written apart
  from the program. The ends by color and by frame, the weights, the fit and the offered widths all
  agreed, and so did the winding and the threading's start on the 246 tickets among them.
- Numbers with commas, points and spaces, in an English and an Italian browser. Bad and unfinished
  entries followed by other clicks, Undo and Issue ticket. Double clicks.
- Two tabs, a killed browser, full storage, and a book of 5 500 tickets, which loads in a second.
- Real builds of four earlier releases in a tab left open, and of three after a rollback.
- Printing from the list, in dark mode, and with 12 long yarn names and 60 stripes.

### Bugs, worst first

**1. A ticket issued by the first release, after this one has issued any, is lost without warning,
and its number is given twice.** It's rare, since it takes a rollback to that release (7f212bc) or a
tab that has been open since. Later releases didn't do it.

- Input: in the first release, issue a cloth named "first". In this one, issue "marked". Roll back,
  and issue "during". Return to this release, and open Tickets.
- Right: all three are listed, or at least the page warns. README.md says that the tickets which a
  rollback issues "are taken in afterwards", and this isn't among its three ways for a number to be
  given twice.
- Seen: "marked" and "during" are both issued as No. 0002. The list then has just "first" and
  "marked", with no warning.

**2. The same order gets a second ticket on the same day, if a stripe was removed and put back.**

- Input: load the Chalk stripe flannel, and issue it as No. 0001. Remove stripe 1, press Add a
  stripe, give the new Antracite stripe 34 ends, and drag it to the top. Every field is as it was.
  Press Issue ticket.
- Right: No. 0001 opens. README.md says "Issuing the same order on the same loom twice in a day
  opens the ticket that it already has." Two tickets could have one order wound twice.
- Seen: No. 0002 is issued with no notice. It reads just as No. 0001 does, but for its number.

**3. A double click on a yarn's Remove button also removes the next yarn, if that's spare too.**

- Input: load the flannel, add Ocra and then Robbia, and give Robbia a count of 10. Double-click
  Ocra's Remove button, with about 0.15 s between the clicks.
- Right: just Ocra goes. Nobody asked to remove Robbia, and a double click on a stripe's Remove
  button takes only that stripe.
- Seen: both go, and it takes two Undos to get them back.

### For the owner to decide

Each of these was seen, and README.md allows it.

- **A symmetrical design that's just wider than the cloth is turned inside out.** Take the Chianti
  scarf, symmetrical, with stripes of 40 Barolo, 10 Ecru and 392 Rosa antico. At 45 cm it's rose
  with a Barolo band at each side. At 44.9 cm it has one band of 80 Barolo down the middle, and rose
  at the sides. The winding says so, but the verdict says only that the repeats "break at the edge",
  and it can be issued. Should the repeat's middle stay in the middle of the cloth?
- **A symmetrical cloth has the mark in both selvedges,** though it was asked for in the left. That
  question is still open at the top of README.md.
- **A mark in the selvedge's own yarn gets a green tick.** Turn on the flannel's mark, and then make
  the selvedge Antracite. The report says "Antracite, 2 ends in the left selvedge", the ticket says
  "16 Antracite", and the cloth has no line that a buyer could see.
- **A rollback takes the mark off the order in the form,** if anything is changed there meanwhile.
  Nothing says so afterwards, so the next ticket has no mark.
- **Herringbone with the threading 1 2 3 4** is a straight twill. Its ticket says Herringbone, with
  no warning.
- **A yarn that's named by a number can be misread in the winding.** Two ends of "450" are "2 450",
  which is also how the page writes 2450.
- **Work can be lost in four ways.** Clearing the site's data loses every ticket, and the next is
  No. 0001 again. A ticket issued while storage is full has a warning, and is gone after a reload.
  An order that can't be read takes the mill's edited looms with it, with a warning. An order that
  a sample replaced can't be brought back after a reload.
