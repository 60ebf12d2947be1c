// Offers a saved tour that can't be read, until it's discarded.
import browser
import widgets/dialog
import ../plan
import ../unread

action ask_to_discard(text: Text) {
  skip if running

  if await dialog.confirm(
    "Discard the tour that can't be read?",
    detail: "It's erased for good, with any older one that couldn't be read. The open tour stays.",
    accept: "Discard",
    is_destructive: true,
  ) {
    unread.discard(text)
  }
}

pub view UnreadMessage() {
  text = unread.latest else return

  <div class="unread screen-only">
    <div class="alert danger" role="alert">
      <p>
        if plan.is_unreadable and plan.is_example {
          "The tour that was saved in this browser can't be read, so this is the example."
        } else {
          "A tour that was saved in this browser can't be read. It's kept until you discard it."
        }
      </p>
      <div class="row">
        <button class="small" on.click={Files.download(File([text], "Unreadable tour.json"))}>
          "Download it"
        </button>
        <button class="small" on.click={ask_to_discard(text)}>"Discard it"</button>
      </div>
    </div>
  </div>
}
