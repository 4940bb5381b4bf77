fn to(kind: Kind, inode: Size, is_stdout: Bool = false) -> Descriptor {
  Descriptor { target: Target { mount: 1, inode }, kind, is_stdout }
}

const written_file = to(:written_file, 1, is_stdout: true)
const empty_file = to(:unwritten_file, 1, is_stdout: true)
const pipe = to(:channel, 2, is_stdout: true)
const device = to(:device, 3, is_stdout: true)

test "one file or device takes a stage's output" {
  expect of([[each(written_file, device)]]) == :clear
  expect of([[written_file, to(:written_file, 1), to(:unwritten_file, 4)]]) == :clear
  expect of([[device, to(:written_file, 1)]]) == :clear
  expect of([[empty_file]]) == :unwritten_file
}

test "a pipe between a stage's processes only carries output once a file has had some" {
  expect of([[pipe], [written_file]]) == :clear
  expect of([[pipe], [each(empty_file, device)]]) == :unclear
}

test "nothing is output if there's nowhere for it to go" (are_pipes: List<List<Bool>>) {
  null = to(:device, 3)
  expect of(are_pipes.map(process => process.map(is_pipe => if is_pipe { pipe } else { null })))
    == :unclear
}

test "a process that has a file and can wake itself is unclear, whatever is around it" (
  before: List<List<Descriptor>>,
  after: List<List<Descriptor>>,
) {
  script: List<Descriptor> = [each(written_file, empty_file), to(:channel, 2)]
  expect of(before + [script] + after) == :unclear
}
