// Tells whether a stage's write counter stands for its output, from where it can write.
//
// The counter lumps a file's bytes in with those of a pipe inside the stage, and with the writes by
// which node's threads wake each other.

pub data Target { mount: Size, inode: Size }

// A channel is a pipe, a socket or an eventfd, any of which may lead back to the stage.
pub type Kind = written_file | unwritten_file | device | channel

// One that's open for writing, and isn't standard error or a stream to this program.
pub data Descriptor { target: Target, kind: Kind, is_stdout: Bool }

pub type Outlets =
  | clear
  | unwritten_file  // What the stage has written so far went somewhere else.
  | unclear

// Whether it makes a second place for its process's writes. `tee log > /dev/null` only has one, and
// so does a script with a lock file.
fn Descriptor.is_place(self) -> Bool {
  match @kind {
    :written_file | :channel => true
    :unwritten_file => @is_stdout
    :device => not @is_stdout
  }
}

fn has_two_places(process: [Descriptor]) -> Bool {
  places = process.filter(each => each.is_place())
  places.any(each => each.target != places[0].target)
}

// Takes the descriptors of each of a stage's processes.
pub fn of(processes: [List<Descriptor>]) -> Outlets {
  if processes.any(process => has_two_places(process)) { return :unclear }

  all = processes.join([])
  if all.any(each => each.kind is :written_file) { return :clear }

  // Nothing is known to have come out, so there mustn't be anywhere inside for writes to go.
  if all.any(each => each.kind is :channel) { return :unclear }
  if all.any(each => each.kind is :device and each.is_stdout) { return :clear }
  if all.any(each => each.kind is :unwritten_file) { :unwritten_file } else { :unclear }
}
