// Reads what /proc says about a process and all its descendants.
import io
import ./counters { Counters }

pub data Snapshot {
  // The sum over all the processes. It's none if one of them can't be read, as under sudo.
  counters: Counters?,
  is_asleep: Bool,  // No thread is running, ready to run or waiting for a disk.
  processes: List<Int> = [],
}

const unreadable = Snapshot { counters: none, is_asleep: false }

// The state follows the program's name, which may have any bytes in it, parentheses too.
fn is_asleep(stat: [u8]) -> Bool {
  (_, some(rest)) = stat.cut_last(')') else return false
  rest.get(1) is some('S' | 'T' | 't' | 'Z')
}

fn read_counters(pid: Int) -> Counters? {
  counters.parse(io.read_text("/proc/{pid}/io") catch io.Error { reason: :denied, .. } {
    return none
  })
}

fn read_tree(root: Int) -> Snapshot {
  var sum: Counters? = Counters {}, are_all_asleep = true, pending: List<Int> = [root]
  var processes = List<Int>()
  while pending.pop() is some(pid) {
    processes.push(pid)
    sum = counters.sum(sum, read_counters(pid))
    for thread in io.list_names("/proc/{pid}/task") {
      if not is_asleep(io.read("/proc/{pid}/task/{thread}/stat")) { are_all_asleep = false }
      for child in io.read_text("/proc/{pid}/task/{thread}/children").words() {
        pending.push(child.to_int() else return unreadable)
      }
    }
  }

  Snapshot { counters: sum, is_asleep: are_all_asleep, processes }
}

// A process may end at any point in the reading, which fails in several ways. The tree was then
// changing, so it isn't asleep, and the caller will look again.
pub fn snapshot(root: Int) -> Snapshot {
  read_tree(root) catch _ { unreadable }
}

// Whether a process has left the tree alive, and so taken its counts out of the sum. Other reads
// and writes can hide that loss.
pub fn Snapshot.has_lost_orphan(self, earlier: Snapshot) -> Bool {
  earlier.processes.any(
    pid => not @processes.has(pid) and (io.exists("/proc/{pid}") catch _ { true })
  )
}

// Fails if this kernel lacks the files that `snapshot` reads.
pub fn check_support(pid: Int) {
  _ = io.read("/proc/{pid}/io")
  _ = io.read("/proc/{pid}/task/{pid}/children")
}
