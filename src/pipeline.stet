// Splits a shell pipeline into its stages.
//
// A bar may be quoted, or inside a loop, a substitution, a case pattern or a comment. Only the
// shell knows all of those, so it's asked to parse each candidate, which runs nothing.
import exec

pub type NotAPipeline = incomplete(stage: Text) | several_commands(stage: Text)

fn parses(command: Str) -> Bool {
  exec.run("/bin/sh -n -c -- {exec.any_argument(command)}").status is :exited(0)
}

// Whether this is a whole command, which a bar right after it would leave unfinished.
fn ends_at_top_level(command: Str) -> Bool {
  not command.is_blank() and parses(command) and not parses("{command}|")
}

fn has_several_commands(stage: Str) -> Bool {
  command = stage.trim()
  for at, byte in command.bytes {
    is_separator = byte is ';' | '&' | '|' | '\n' and at + 1 < command.size
    if is_separator and ends_at_top_level(command[..at]) { return true }
  }

  false
}

pub fn split(line: Str) -> List<Text> {
  var stages = List<Text>(), start: Size = 0
  for at, byte in line.bytes {
    if byte == '|' and line.get(at + 1) != '|' and ends_at_top_level(line[start..at]) {
      stages.push(line[start..at])
      start = at + 1
    }
  }

  stages.push(line[start..])
  for stage in stages {
    if stage.is_blank() or not parses(stage) { fail NotAPipeline.incomplete(stage) }

    // Each stage gets a shell of its own, so in `cd logs && a | b`, b would run in the wrong place.
    if stages.size > 1 and has_several_commands(stage) { fail NotAPipeline.several_commands(stage) }
  }

  stages
}
