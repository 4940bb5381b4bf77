// Reads what /proc says about a process and all its descendants.
import io
import ./counters { Counters }
import ./outlets { Descriptor, Kind, Target }

pub data Snapshot {
  // The sum over all the processes. It's none if one of them can't be read, as under sudo.
  counters: Counters?,
  is_asleep: Bool,  // No thread is running, ready to run or waiting for a disk.
  processes: List<Int> = [],
}

const unreadable = Snapshot { counters: none, is_asleep: false }

// The state follows the program's name, which may have any bytes in it, parentheses too.
fn is_asleep(stat: [u8]) -> Bool {
  (_, some(rest)) = stat.cut_last(')') else return false
  rest.get(1) is some('S' | 'T' | 't' | 'Z')
}

fn read_counters(pid: Int) -> Counters? {
  counters.parse(io.read_text("/proc/{pid}/io") catch io.Error { reason: :denied, .. } {
    return none
  })
}

fn read_tree(root: Int) -> Snapshot {
  var sum: Counters? = Counters {}, are_all_asleep = true, pending: List<Int> = [root]
  var processes = List<Int>()
  while pending.pop() is some(pid) {
    processes.push(pid)
    sum = counters.sum(sum, read_counters(pid))
    for thread in io.list_names("/proc/{pid}/task") {
      if not is_asleep(io.read("/proc/{pid}/task/{thread}/stat")) { are_all_asleep = false }
      for child in io.read_text("/proc/{pid}/task/{thread}/children").words() {
        pending.push(child.to_int() else return unreadable)
      }
    }
  }

  Snapshot { counters: sum, is_asleep: are_all_asleep, processes }
}

// A process may end at any point in the reading, which fails in several ways. The tree was then
// changing, so it isn't asleep, and the caller will look again.
pub fn snapshot(root: Int) -> Snapshot {
  read_tree(root) catch _ { unreadable }
}

// Whether a process has left the tree alive, and so taken its counts out of the sum. Other reads
// and writes can hide that loss.
pub fn Snapshot.has_lost_orphan(self, earlier: Snapshot) -> Bool {
  earlier.processes.any(
    pid => not @processes.has(pid) and (io.exists("/proc/{pid}") catch _ { true })
  )
}

// Reads what a descriptor leads to from its file in fdinfo.
fn target_of(details: Str) -> Target? {
  Target {
    mount: try counters.field(details, "mnt_id:"),
    inode: try counters.field(details, "ino:"),
  }
}

// Pipes, sockets and eventfds aren't mounted anywhere.
fn kind_on(mount: Size, mountinfo: Str) -> Kind {
  line = mountinfo.lines().first_where(each => each.starts_with("{mount} ")) else return :channel
  is_in_dev = line.words().get(4) is some(place) and "{place}/".starts_with("/dev/")
  if is_in_dev { :device } else { :unwritten_file }
}

// It's none unless the descriptor is open for writing.
fn descriptor(number: Str, details: Str, mountinfo: Str) -> Descriptor? {
  access_mode = (try counters.field(details, "flags:", radix: 8)) & 3
  if access_mode == 0 { return none }

  target = try target_of(details)
  has_moved = (try counters.field(details, "pos:")) > 0
  kind = if has_moved { Kind.written_file } else { kind_on(target.mount, mountinfo) }
  Descriptor { target, kind, is_stdout: number == "1" }
}

fn read_descriptors(root: Int) -> List<List<Descriptor>> {
  mountinfo = io.read("/proc/{root}/mountinfo").utf8_lossy()
  streams = [1, 2].map(number => target_of(io.read_text("/proc/{root}/fdinfo/{number}")))
  read_tree(root).processes.map(pid => {
    io.list_names("/proc/{pid}/fdinfo").filter_map(number => {
      found = try descriptor(number, io.read_text("/proc/{pid}/fdinfo/{number}"), mountinfo)
      if number == "2" or streams.has(found.target) { none } else { found }
    })
  })
}

// Where each process of a tree can write, apart from its standard error and the root's own streams.
// It's none if the tree is changing, or one of them can't be read.
pub fn descriptors(root: Int) -> List<List<Descriptor>>? {
  read_descriptors(root) catch _ { none }
}

// Fails if this kernel lacks the files that `snapshot` reads.
pub fn check_support(pid: Int) {
  _ = io.read("/proc/{pid}/io")
  _ = io.read("/proc/{pid}/task/{pid}/children")
}
