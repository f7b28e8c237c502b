// What a change does first with the log that an interrupted run left. A reader does none of this,
// and reads through the log instead.
//
// By now page_files.open has refused a log that doesn't fit its pages. It may be in any of these
// formats:
// - Today's, in which each commit ends with a header that has a stamp and an edition.
// - From before editions, under the tag "buildable pages1". Every page has edition 0.
// - From before stamps, which is older still. A commit that didn't change the header lacks it, and
//   the log doesn't say which version it starts from (see RedoLog.is_from_before_stamps).
import ./editions
import ./header
import ./page
import ./page_files { Access, PageFiles }

// Moves the log's commits into the pages, and removes it. If this is cut short, the next change
// does it again.
pub fn recover(edit files: PageFiles, access: Access) {
  if files.logged_pages() > 0 {
    files.save_log_again()
    if log_lacks_editions(files) {
      // `init` is about to be refused, so it leaves the store in the format that it found.
      if access is :creating { return }
      commit_with_editions(edit files)
    }
  }

  files.checkpoint()
}

// Only a log from before stamps can lack the header.
fn log_lacks_editions(files: PageFiles) -> Bool {
  edition = files.logged_edition(page.first) else return true
  edition == 0
}

// Commits the log's pages once more, in today's format. That gives them an edition, without which a
// backup that was made during the checkpoint couldn't tell them from those that they replace. It
// also puts the header in the log, where a checkpoint needs it.
fn commit_with_editions(edit files: PageFiles) {
  var head = header.read(files), listing = editions.open(head)
  for number in files.logged_numbers() {
    if number == page.first { continue }
    var bytes = listing.read(files, number)
    listing.write(edit files, number, edit bytes)
  }

  listing.commit(edit files, edit head)
}
