// Splits a shell pipeline into its stages, and finds a stage's program.
//
// A bar may be quoted, or inside a loop, a substitution, a case pattern or a comment. Only the
// shell knows all of those, so it's asked to parse each candidate, which runs nothing.
import exec

pub type NotAPipeline = incomplete(stage: Text) | several_commands(stage: Text)

fn parses(command: Str) -> Bool {
  exec.run("/bin/sh -n -c -- {exec.any_argument(command)}").status is :exited(0)
}

// Whether this is a whole command, which a bar right after it would leave unfinished.
fn ends_at_top_level(command: Str) -> Bool {
  not command.is_blank() and parses(command) and not parses("{command}|")
}

fn has_several_commands(stage: Str) -> Bool {
  command = stage.trim()
  for at, byte in command.bytes {
    is_separator = byte is ';' | '&' | '|' | '\n' and at + 1 < command.size
    if is_separator and ends_at_top_level(command[..at]) { return true }
  }

  false
}

pub fn split(line: Str) -> List<Text> {
  var stages = List<Text>(), start: Size = 0
  for at, byte in line.bytes {
    if byte == '|' and line.get(at + 1) != '|' and ends_at_top_level(line[start..at]) {
      stages.push(line[start..at])
      start = at + 1
    }
  }

  stages.push(line[start..])
  for stage in stages {
    if stage.is_blank() or not parses(stage) { fail NotAPipeline.incomplete(stage) }

    // Each stage gets a shell of its own, so in `cd logs && a | b`, b would run in the wrong place.
    if stages.size > 1 and has_several_commands(stage) { fail NotAPipeline.several_commands(stage) }
  }

  stages
}

const blanks = ascii_set(" \t\n")
const digits = ascii_set("0123456789")
const redirection_signs = ascii_set("<>&|")
const word_breaks = ascii_set(" \t\n<>&|;")
const name_letters = ascii_set_where(c => c is 'a'..='z' | 'A'..='Z' | '0'..='9' | '_')

// A command that begins with one of these is run by the shell itself, so `stdbuf` can't run it.
const shell_words: List<Text> = [
  "\{",
  "!",
  "if",
  "while",
  "until",
  "for",
  "case",
  "exec",
  "command",
  "eval",
  ".",
]

// A backslash and a line break are space too, as in a pipeline that's typed over several lines.
fn skip_space(text: Str, from: Size) -> Size {
  var at = text.skip(from, blanks)
  while text[at..].starts_with("\\\n") { at = text.skip(at + 2, blanks) }
  at
}

// A stage less the space around it. A space that's escaped is part of a word.
pub fn trim(stage: Str) -> Str {
  start = skip_space(stage, 0)
  var end = start, at = start
  while at < stage.size {
    end = min(at + if stage[at] == '\\' { 2 } else { 1 }, stage.size)
    at = if stage.get(end) is some(' ' | '\t' | '\n' | '\\') { skip_space(stage, end) } else { end }
  }

  stage[start..end]
}

expect trim(each("cat é", " cat é\t\n", " \\\n cat é \\\n  \\\n")) == "cat é"
expect trim(` grep a\  `) == `grep a\ ` and trim(`grep a\\ `) == `grep a\\`
expect trim(`grep \é\`) == `grep \é\` and trim(" ") == ""

// `has_several_commands` doesn't see a line break that ends a comment or a here-document.
fn is_one_command(command: Str) -> Bool {
  for at, byte in command.bytes {
    if byte == '\n' and parses("\{ {command[..at]}\n}") { return false }
  }

  not has_several_commands(command)
}

// Where the word that begins here ends, if one does. `case` takes exactly one.
fn word_end(command: Str, start: Size) -> Size? {
  if command.get(start) is none | some('(' | '#') { return none }
  for end in start + 1..=command.size {
    may_end = end == command.size or word_breaks.has(command[end])
    if may_end and parses("case {command[start..end]} in esac") { return end }
  }

  none
}

// Whether a word is like `LC_ALL=C`.
fn is_setting(word: Str) -> Bool {
  name_end = word.skip(0, name_letters)
  name_end > 0 and not word[0].is_digit() and word.get(name_end) == '='
}

// One plain command, cut on each side of its program's name.
pub data PlainCommand { before: Str, program: Str, after: Str }

// Takes a stage that's trimmed. Settings and redirections may come before the program.
pub fn plain_command(stage: Str) -> PlainCommand? {
  if not is_one_command(stage) { return none }

  var start: Size = 0
  loop {
    sign = stage.skip(start, digits)
    is_redirection = stage.get(sign) is some('<' | '>')
    if is_redirection {
      start = skip_space(stage, stage.skip(sign, redirection_signs))
    }

    end = try word_end(stage, start)
    word = stage[start..end]
    if shell_words.has(word) and not is_redirection { return none }
    if not is_redirection and not is_setting(word) {
      return PlainCommand { before: stage[..start], program: word, after: stage[end..] }
    }

    start = skip_space(stage, end)
  }
}

// A plain command that runs any stage.
pub fn in_own_shell(stage: Str) -> Text { "sh -c '{stage.replace("'", `'\''`)}'" }

// Whether a stage means the same with a bar before it, and one after it unless it's the last.
fn fits_between_bars(stage: Str, is_last: Bool) -> Bool {
  if not is_one_command(stage) { return false }
  if is_last {
    parses(": | {stage}")
  } else {
    ends_at_top_level(stage) and parses(": | {stage} | :")
  }
}

// The stages as they have to be written to be joined by bars. One that was an argument of its own
// may have several commands, or end in a semicolon or a comment.
pub fn joinable(stages: [Text]) -> List<Text> {
  claim if succeeds { result.size == stages.size }

  List.filled_by(stages.size, at => {
    stage = trim(stages[at])
    forms: List<Text> = [stage, "\{ {stage}; }"]
    forms.first_where(form => fits_between_bars(form, at == stages.size - 1))
      else in_own_shell(stage)
  })
}
