// A ticket's figures are worked out whenever it's read, so a change to a sum, a limit or a saved
// type could alter the tickets that a mill already holds. These tests notice that.
//
// fixed/book.json is a book as the first release saved it, and fixed/papers.txt is what its tickets
// said. Never make either again to get a test to pass. Keep the old sums for the old tickets, and
// add another book for the new ones. The bordered_ files are the first tickets that had borders,
// and the marked_ files the first that had a selvedge mark.
import test_tabs { BrowserTab, css }
import ../helpers { enter, fixed_book, open_book, open_list, stamp, yarn_rows }

with test_tabs

const first_papers: Str = embed "fixed/papers.txt"
const bordered_book: Str = embed "fixed/bordered_book.json"
const bordered_papers: Str = embed "fixed/bordered_papers.txt"
const marked_book: Str = embed "fixed/marked_book.json"
const marked_papers: Str = embed "fixed/marked_papers.txt"

const satin_notes = "Threading: 1 3 5 2 7"
const satin_warnings = """
  This threading weaves no cloth. Pick 5 lifts all of the threading's ends.
  The threading doesn't suit the structure. As it repeats, its ends don't lift as 1 2 3 4 5 do.
  """

// All that has changed on them is how figures are written, and that No. 0007 has gained warnings.
fn fixed_papers() -> Text {
  var text: Text = first_papers
  for grams in 0..1000 {
    digits = grams.zero_pad(3)
    text = text.replace(".{digits} kg", " kg {digits} g").replace(",{digits}", " {digits}")
  }

  text.replace(satin_notes, "{satin_warnings}\n{satin_notes}")
}

// Everything that the open ticket says, a line at a time.
fn paper(tab: BrowserTab) -> Text {
  heading = tab.texts(css(".ticket :is(.stamp, h2, .issued)"))
  particulars = tab.texts(css(".particulars > div"))
  winding = tab.texts(css(".winding > *"))
  drawing_in =
    tab.texts(css(".ticket .loads li")) + tab.texts(css(".ticket :is(.alert, .borders), .notes p"))
  (heading + particulars + yarn_rows(tab, ".ticket") + winding + drawing_in).join("\n")
}

// Every ticket in the list, oldest first, as in papers.txt.
fn papers(tab: BrowserTab) -> List<Text> {
  open_list(tab)
  List.filled_by(tab.count(css(".stub")), position => {
    tab.click(css(".ticket-list li:nth-last-child({position + 1}) .stub"))
    said = paper(tab)
    tab.click("Close")
    said
  })
}

fn expect_papers(found: [Text], expected: [Str]) {
  expect found.size == expected.size
  for i, said in found { expect said.lines() == expected[i].lines() }
}

test "tickets that the first release saved still say what they said" {
  set_time_limit(120s)
  expect_papers(papers(open_book(fixed_book)), fixed_papers().split_text("\n\n"))
}

test "they say the same once the book has been saved again, and its numbers go on" {
  set_time_limit(120s)
  tab = open_book(fixed_book)
  enter(tab, "Name of the cloth", "New")
  tab.click("Issue ticket")

  // The last of the old tickets is 11, since 12 was deleted.
  expect stamp(tab) == "No. 0013"
  added = paper(tab)
  tab.reload()
  expect_papers(papers(tab), "{fixed_papers()}\n{added}".split_text("\n\n"))
}

test "the first tickets with borders still say what they said" {
  expect_papers(papers(open_book(bordered_book)), bordered_papers.split_text("\n\n"))
}

test "so do the first tickets with a mark" {
  expect_papers(papers(open_book(marked_book)), marked_papers.split_text("\n\n"))
}
