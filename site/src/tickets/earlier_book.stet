// The book of tickets that earlier releases keep, outside the `:unsent` area. They add to it after
// a rollback, and this release only reads it.
import json { Json }
import storage
import ../rules/tickets { Book }

data Deleted is Json { numbers: List<Int> = [] }

live slot = storage.slot("tickets", Book(), from_text: read_book)

// The numbers of its tickets that this release has deleted. They're kept apart from this release's
// book, so that they stay deleted if that's lost.
live deleted = storage.slot("deleted-tickets", Deleted {}, area: :unsent, shows_notice: false)

pub live book = without_deleted()

// This has a name of its own so that a claim in app.stet can refer to it.
fn without_deleted() -> Book { @slot.value.without(@deleted.value.numbers) }

pub fn note_deleted(number: Int) { @deleted.change(it => it.numbers.push(number)) }

// This is for the two books' slots alone, as app.stet claims.
pub fn read_book(saved: Str) -> Book? { Book.read(saved) }
