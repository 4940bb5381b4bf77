import system { FakeDisk }

fn add_thread(edit disk: FakeDisk, pid: Int, thread: Int, state: Str, children: Str) {
  folder = "/proc/{pid}/task/{thread}"
  disk.files["{folder}/stat"] = concat(["{thread} (odd) R name) {state} 1 2 3"])
  disk.files["{folder}/children"] = concat([children])
}

// Process 10 has a child, 11, whose second thread has a child, 13.
fn family(state_of_second_thread: Str, grandchildren: Str = "13 ") -> FakeDisk {
  var disk = FakeDisk.new()
  add_thread(edit disk, 10, 10, "S", "11 ")
  add_thread(edit disk, 11, 11, "S", "")
  add_thread(edit disk, 11, 12, state_of_second_thread, grandchildren)
  add_thread(edit disk, 13, 13, "S", "")
  for pid in [10, 11, 13] {
    disk.files["/proc/{pid}/io"] = concat(["rchar: {pid}\nwchar: {pid * 100}\nsyscw: 1\n"])
  }

  disk
}

test "counters are summed over every descendant" with Fs, Disk, FileInfo = family("S") {
  sum = Counters { read: 34, written: 3400, writes: 3 }
  expect snapshot(10) == Snapshot { counters: sum, is_asleep: true, processes: [10, 11, 13] }
  check_support(10)
}

test "one running thread keeps the tree awake" with Fs, Disk, FileInfo = family("R") {
  expect not snapshot(10).is_asleep
}

test "a process that vanishes leaves no partial sum" with Fs, Disk, FileInfo = family("S", "14 ") {
  expect snapshot(10) == Snapshot { counters: none, is_asleep: false }
  expect check_support(14) fails io.Error { reason: :missing, .. }
}

test "a process that left the tree is an orphan only if it still exists"
    with Fs, Disk, FileInfo = family("S", "") {
  later = snapshot(10)
  expect later.has_lost_orphan(Snapshot { ..later, processes: [10, 11, 13] })
  expect not later.has_lost_orphan(Snapshot { ..later, processes: [10, 11, 14] })
}
