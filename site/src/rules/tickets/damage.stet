// Reading a saved book, which may be damaged.
part of tickets

// Reads whatever was saved. A ticket that can't be read is set aside, and costs neither the others
// nor its number. It's tried again each time, so a mended version of the page brings it back.
pub fn Book.read(saved: Str) -> Book {
  claim match json.try_decode<Book>(saved) {
    some(whole) => result.last_number >= whole.last_number
      and every ticket in whole.tickets { result.tickets.has(ticket) }
      and every piece in whole.set_aside { result.keeps(piece) }
      and (not whole.set_aside.is_empty() or result == whole)
    none => result.last_number >= salvage.highest_number(saved)
      and not result.is_set_aside_dismissed
      and every piece in salvage.pieces(saved) { result.keeps(piece) }
  }

  var book = json.try_decode<Book>(saved) else Book {
    tickets: [],
    last_number: salvage.highest_number(saved),
    set_aside: salvage.pieces(saved),
  }

  book.read_set_aside()
  book
}

// This saved text is in the book, either as a ticket or as it was.
spec fn Book.keeps(self, piece: Str) -> Bool {
  @set_aside.has(piece) or (json.try_decode<Ticket>(piece) is some(ticket) and @tickets.has(ticket))
}

fn Book.read_set_aside(edit self) {
  claim every piece in old @set_aside { @keeps(piece) }
  claim @is_set_aside_dismissed == old @is_set_aside_dismissed
    and @is_loss_undismissed == old @is_loss_undismissed
  claim if (old @set_aside).is_empty() { self == old self }

  // All that's left is unreadable, or has the number of a ticket in the book.
  claim every piece in @set_aside {
    if json.try_decode<Ticket>(piece) is some(ticket) { @has_number(ticket.number) }
  }

  for piece in replace(edit @set_aside, []) {
    if json.try_decode<Ticket>(piece) is some(ticket) and not @has_number(ticket.number) {
      @put_back(ticket)
    } else {
      @set_aside.push(piece)
    }
  }
}
