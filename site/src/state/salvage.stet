// Says when the saved experiment can't be read, and offers its text as a download.
import browser
import widgets/toasts
import ./document

// This is set until the notice is dismissed, so that an edit and a reload don't take it away.
const notice_key = "{document.storage_key}.notice"

// The slot moves the text here when it's first saved over.
const unread_key = "{document.storage_key}.unread"

var unread: Text? = if Storage.get(:local, notice_key) is none {
  none
} else {
  Storage.get(:local, unread_key)
}

task keep_unread_text {
  run while document.is_unreadable

  @unread = Storage.get(:local, document.storage_key)

  // If there's no room for this, the notice still lasts until a reload.
  _ = Storage.set(:local, notice_key, "shown")
}

task show_notice {
  restart on @unread

  text = @unread else return

  // Pressing a toast's button closes it, so it's shown again until it's dismissed.
  while await toasts.show_with_button(
    "The saved experiment couldn't be read.",
    "Download its text",
    kind: :error,
    duration: 0s,
  ) {
    Files.download(File([text], "Unreadable experiment.json"))
  }

  _ = Storage.set(:local, notice_key, none)
  @unread = none
}
