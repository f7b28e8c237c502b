// Helpers for the tests that make a fake disk fail.
import system { FakeDisk }

with Fs, Disk, FileInfo, FileControl = FakeDisk.new()

// The number of writes, syncs and other changes that some work makes to the disk.
pub fn count_changes(work: fn()) -> Int {
  changes_before = Fs.changes_tried
  work()
  Fs.changes_tried - changes_before
}

// A store's files as they read at some moment, which is how a kill would leave them.
pub data Remains { pages: List<u8>, log: List<u8>? }

pub fn remains() -> Remains {
  Remains { pages: Fs.files.get("store/pages") else [], log: Fs.files.get("store/log") }
}

pub type Fault = failed_call | power_cut

// Makes this fault happen once so many more changes to the disk have worked. If a call is already
// due to fail, they're counted from that one.
pub fn Fault.schedule(self, changes: Int) {
  match self {
    :failed_call => Fs.failing_changes.push(changes)
    :power_cut => Disk.power_loss_after = Fs.failing_changes.sum(gap => gap + 1) + changes
  }
}

// Runs some work with a fault after this many changes to the disk. Returns what that leaves, both
// before and after any loss of power.
pub fn Fault.strike(self, changes: Int, seed: Int, work: fn()) -> List<Remains> {
  @schedule(changes)
  work()
  Fs.failing_changes = []
  killed = remains()
  if self is :power_cut { Disk.restart(seed) }
  [killed, remains()]
}
