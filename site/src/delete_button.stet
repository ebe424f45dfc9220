// Asks before deleting a contest or a problem.
import calls { Seen }
import widgets/dialog

// `on.delete` gets the record as it was shown, so that it isn't deleted if it has changed since.
pub view DeleteButton<T: Copy + Owned + Equal>(record: T, title: Str, on.delete: Seen<T>) {
  live decision = calls.deciding_on(record)

  <button
    class="ghost"
    on.click={
      if await dialog.confirm("Delete “{title}”?", accept: "Delete it", is_destructive: true) {
        await on.delete(@decision.seen)
      }
    }
  >
    "Delete"
  </button>
}
