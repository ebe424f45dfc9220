// A dialog that holds one form.
import widgets/dialog { Dialog }

// The children are its heading and fields. Cancel, Escape and a click outside all send `on.close`.
pub view FormDialog(label: Str, accept: Str, on.close, children: view(), ...form) {
  <Dialog aria-label={label} on.close={on.close()}>
    <form ...>
      children()
      <footer>
        <button type="button" on.click={on.close()}>"Cancel"</button>
        <button class="primary">{accept}</button>
      </footer>
    </form>
  </Dialog>
}
