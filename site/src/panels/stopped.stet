// What a tab shows once another has taken the works. Taking them back is the only way to close it.
import widgets/dialog
import ../keeper

pub view Stopped() {
  <dialog.AlertDialog class="stopped" aria-label="This tab has stopped" on.close={}>
    <h2>"The works are open in another tab"</h2>
    <p>
      "They can only run in one, so this tab has stopped. You can take them back as they now stand."
    </p>
    <button class="primary" on.click={keeper.take_works()}>"Take the works back"</button>
  </dialog.AlertDialog>
}
