// The parts that the office's forms share.
import widgets/dialog
import ../../src/records { Supply }

pub view Modal(title: Str, on.close, children: view()) {
  <dialog.Dialog aria-label={title} on.close={on.close()}>
    <div class="stack"><h2>{title}</h2> children()</div>
  </dialog.Dialog>
}

pub view Buttons(label: Str, on.cancel) {
  <footer>
    <button type="button" on.click={on.cancel()}>"Cancel"</button>
    <button class="primary">{label}</button>
  </footer>
}

pub view SupplyOptions() {
  for supply in Supply.all { <option value={supply.name}>{supply.label}</option> }
}
