// The ways to rewrite a stage that may stop it from holding output.
import shlex
import ./pipeline { PlainCommand }

const prefixes: List<Text> = ["stdbuf -oL", "PYTHONUNBUFFERED=1", "PERLIO=:unix"]

table switch_of(program: Str) -> Str? {
  "grep"                         => "--line-buffered"
  "sed" or "python" or "python3" => "-u"
  "jq"                           => "--unbuffered"
  "awk" or "mawk"                => "-W interactive"
  else                           => none
}

// A program's name, less its folder and any quotes.
fn bare_name(program: Str) -> Text? {
  words = try shlex.split(program)
  try words.last()?.split('/').last()
}

fn for_plain(command: PlainCommand) -> List<Text> {
  PlainCommand { before, program, after } = command
  prefixed = prefixes.map(prefix => "{before}{prefix} {program}{after}")
  name = bare_name(program) else return prefixed
  switch = switch_of(name) else return prefixed
  ["{before}{program} {switch}{after}"] + prefixed
}

// Each is a whole command, and they're in the order to try them.
pub fn for_stage(typed: Str) -> List<Text> {
  stage = pipeline.trim(typed)
  if pipeline.plain_command(stage) is some(command) { return for_plain(command) }
  prefixes.map(prefix => "{prefix} {pipeline.in_own_shell(stage)}")
}
