// The notice that the saved experiment couldn't be read.
import test_tabs { BrowserTab, css, wait }
import ./helpers { first_visit, open_saved, open_with, save }

with test_tabs

const cut_off = `{"title":"My assay","steps":[{"droplet":0,"act`

fn has_notice(tab: BrowserTab) -> Bool { tab.is_visible("The saved experiment couldn't be read.") }

fn download_text(tab: BrowserTab) -> Text? {
  tab.click("Download its text")
  (try tab.downloads().last()).body.utf8()
}

test "the notice outlasts a minute, an edit, a download and a reload, and has the very text" {
  text = each(cut_off, "", " \r\n測🧪\n")
  tab = open_saved(text)
  expect tab.value("Title") == "Color wheel" and has_notice(tab)

  wait(1m)
  tab.click("Insert waits")
  tab.press("escape")
  expect download_text(tab) == text and has_notice(tab)

  tab.reload()
  expect tab.is_checked("Insert waits") and download_text(tab) == text
}

test "other toasts don't push it out" {
  tab = open_saved(cut_off)
  for title in ["Head on", "Rush hour", "Serial dilution", "Head on"] {
    tab.click("Examples")
    tab.click(title)
  }

  expect download_text(tab) == cut_off
}

test "once it's dismissed, it only comes back while what's saved still can't be read" {
  tab = open_saved(cut_off)
  tab.click("Dismiss")
  wait(1s)
  expect not has_notice(tab)
  is_edited = each(true, false)
  if is_edited { tab.click("Insert waits") }
  tab.reload()
  expect has_notice(tab) == not is_edited
}

test "there's no notice on a first visit, or for an experiment that can be read" {
  tab = if each(true, false) { first_visit() } else { open_with("Ada starts B2 blue 1") }
  expect tab.count(css(".toast")) == 0
}

test "if another tab saves something that can't be read, there's one, and the work stays open" {
  tab = open_with("Ada starts B2 blue 1")
  save(tab, cut_off)
  expect tab.value("Title") == "Untitled experiment" and download_text(tab) == cut_off
}

test "the text is offered even if the browser can't save anything" {
  tab = open_saved(cut_off, is_storage_full: true)
  tab.click("Insert waits")
  expect download_text(tab) == cut_off
}
