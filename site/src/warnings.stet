import ./desk
import ./tickets/saved_book

// Says so when something that was saved in this browser can't be read.
pub view Warnings() {
  if saved_book.should_warn {
    <div class="alert warning saved-warning" role="alert">
      <p>
        <strong>"Not every saved ticket can be read."</strong>
        " Whatever is left of them has been kept, and the numbering goes on."
      </p>
      <button type="button" on.click={saved_book.dismiss_warning()}>"Dismiss"</button>
    </div>
  }
  if desk.should_warn {
    <div class="alert warning saved-warning" role="alert">
      <p>
        <strong>"The saved order and looms can't be read."</strong>
        " These are made up or out of date, so check the loom before you issue a ticket."
      </p>
      <button type="button" on.click={desk.dismiss_warning()}>"Dismiss"</button>
    </div>
  }
}
