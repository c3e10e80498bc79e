// The question that's asked before New, Open or an example replaces work.
import widgets/dialog
import ../state/document
import ../state/files

pub view ReplaceQuestion() {
  <dialog.AlertDialog
    class="confirm"
    aria-labelledby="replace-title"
    aria-describedby="replace-detail"
    on.close={files.answer(:cancel)}
  >
    <h2 id="replace-title">"Replace “{document.plan.title}”?"</h2>
    <p id="replace-detail">
      "Undo can bring it back, but not after a reload. Download it to keep a copy."
    </p>
    <div class="confirm-buttons">
      <button on.click={files.answer(:cancel)}>"Cancel"</button>
      <button on.click={files.answer(:replace)}>"Replace"</button>
      <button class="primary" on.click={files.answer(:download_and_replace)}>
        "Download and replace"
      </button>
    </div>
  </dialog.AlertDialog>
}
