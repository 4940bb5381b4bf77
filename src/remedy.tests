fn remedies_of(program: Str) -> List<Text> {
  for_plain(PlainCommand { before: "A=1  ", program, after: "  'x y'" })
}

test "the switch comes first, and the rest of the stage stays as typed" {
  expect remedies_of("/usr/bin/grep") == [
    "A=1  /usr/bin/grep --line-buffered  'x y'",
    "A=1  stdbuf -oL /usr/bin/grep  'x y'",
    "A=1  PYTHONUNBUFFERED=1 /usr/bin/grep  'x y'",
    "A=1  PERLIO=:unix /usr/bin/grep  'x y'",
  ]
}

test "a program is known by its name, however that's quoted" {
  (name, switch) = each(
    ("grep", "--line-buffered"),
    ("sed", "-u"),
    ("python", "-u"),
    ("python3", "-u"),
    ("jq", "--unbuffered"),
    ("awk", "-W interactive"),
    ("mawk", "-W interactive"),
  )
  program = each("{name}", "./{name}", "\\{name}", "'/my tools/{name}'", "$(dirname a/b)/{name}")
  expect remedies_of(program)[0] == "A=1  {program} {switch}  'x y'"
}

test "a program that isn't known by name has no switch" {
  program = each("cut", "egrep", "grep/cut", "./grep.sh", "python3.11", "$GREP")
  expect remedies_of(program).size == 3
  expect remedies_of(program)[0] == "A=1  stdbuf -oL {program}  'x y'"
}

test "any stage is one word to the shell that it's quoted for" (stage: Text) {
  expect shlex.split(pipeline.in_own_shell(stage)) == ["sh", "-c", stage]
}
