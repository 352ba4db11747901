// Asks why something should stop counting. Its caller closes it once that's saved.
import widgets/dialog
import ../../src/records { Reason }
import ./layout { Field }

pub view ReasonDialog(title: Str, verb: Str, children: view(), on.confirm: Reason, on.close) {
  fn confirm(reason: Reason) { await on.confirm(reason) }

  <dialog.Dialog aria-label={title} on.close={on.close()}>
    <form on.submit={await confirm(form)}>
      <h2>{title}</h2>
      <p class="muted">children()</p>
      <Field label="Reason" name="reason" required autofocus autocomplete="off"/>
      <footer>
        <button type="button" on.click={on.close()}>"Cancel"</button>
        <button class="danger">{verb}</button>
      </footer>
    </form>
  </dialog.Dialog>
}
