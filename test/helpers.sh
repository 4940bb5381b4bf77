# Shared by the scripts here, which run the built program, $PROGRAM, in an empty folder.
#
# The scripts run side by side, and each is kept to about a minute. One that's only apart from another
# for that reason says so.

## Logs

# The log begins as 200 lines of 50 bytes, of which every tenth is an error.
awk 'BEGIN {
  for (n = 1; n <= 200; n++) printf "%04d %-5s %038d\n", n, n % 10 ? "INFO" : "ERROR", n
}' > log

# Replaces the log with $1 lines, which are errors where the awk condition $2 holds.
write_log() {
  seq "$1" | awk "{
    print \"10:15:00\", ($2 ? \"ERROR\" : \"INFO \"), \"checkout: request\", \$1, \"took 31 ms\"
  }" > log
}

# Every twentieth line is an error.
write_steady_log() { write_log 500 '$1 % 20 == 0'; }

# Only the last line is an error.
write_rare_log() { write_log 500 '$1 == 500'; }

# The errors all come at the start, and a long lull follows.
write_incident_log() { write_log 10000 '$1 <= 500'; }

# The errors all come in the middle.
write_middle_log() { write_log 10000 '$1 >= 5000 && $1 < 5500'; }

# About one line in a hundred is an error, at uneven gaps.
write_scattered_log() { write_log 5000 '($1 * $1 * 7919 + $1 * 31) % 10007 % 100 == 0'; }

## Stages

# Makes two filters that batch their errors. ./tick writes what it has once a second, and ./batch
# writes it a second after the first one came.
write_timers() {
  cat > tick <<'PERL'
#!/usr/bin/perl
$| = 1; $SIG{ALRM} = sub { print $held; $held = ''; alarm 1 }; alarm 1;
while (<STDIN>) { $held .= $_ if /ERROR/ }
print $held;
PERL
  cat > batch <<'PERL'
#!/usr/bin/perl
$| = 1; $SIG{ALRM} = sub { print $held; $held = ''; $due = 0 };
while (<STDIN>) { next if !/ERROR/; $held .= $_; alarm 1 if !$due++ }
print $held;
PERL
  chmod +x tick batch
}

# Makes two filters that flush if a second has passed. ./lazy looks at its clock on every line, and
# ./lazier only for an error.
write_clock_checkers() {
  cat > lazy <<'PERL'
#!/usr/bin/perl
use Time::HiRes 'time'; $last = time;
while (<STDIN>) { print if /ERROR/; if (time - $last >= 1) { STDOUT->flush; $last = time } }
PERL
  sed 's|print if /ERROR/|next if !/ERROR/; print|' lazy > lazier
  chmod +x lazy lazier
}

# Makes ./nap, which takes 100 ms over each line, much as a lookup does.
write_nap() {
  cat > nap <<'PERL'
#!/usr/bin/perl
$| = 1;
while (<STDIN>) { select undef, undef, undef, 0.1; print }
PERL
  chmod +x nap
}

# Makes ./page, which leaves pages.txt behind if it's ever started.
write_page() {
  cat > page <<'SH'
#!/bin/sh
echo started >> pages.txt
while read -r line; do echo "$line" >> pages.txt; done
SH
  chmod +x page
}

## Running the tool

complain() {
  echo "$examined: $1"
  cat out err
  exit 1
}

# Runs the tool with just these arguments, and leaves the report in the file out.
linewait() {
  examined="$*"
  "$PROGRAM" "$@" > out 2> err || complain "exit code $?"
}

# Examines a pipeline on the log, with half the usual patience to save time.
examine() { linewait --sample log --patience 1s "$@"; }

# Examines a pipeline at 90 lines a minute, with the default patience.
examine_live() { examine --rate 90/m --patience 2s "$@"; }

# Checks that the tool exits with 2, and prints a message and no report.
is_refused() {
  examined="$*"
  code=0
  "$PROGRAM" --sample log "$@" > out 2> err || code=$?
  [ "$code" = 2 ] && [ -s err ] && [ ! -s out ] || complain "expected it to be refused, and got $code"
}

## Checking a report

says() { grep -qF -- "$1" out || complain "expected '$1'"; }

says_line() { grep -qxF -- "$1" out || complain "expected the line '$1'"; }

never_says() { ! grep -qF -- "$1" out || complain "didn't expect '$1'"; }

# Checks the report's last lines, one for each argument.
ends_with() {
  [ "$(tail -n $# out)" = "$(printf '%s\n' "$@")" ] || complain "expected it to end with '$*'"
}

# Checks a stage's row of the table against a pattern for the cells after its command.
row() { grep -qE -- "^ *$1  .*  $2( |\$)" out || complain "expected '$2' for stage $1"; }

# Checks that a stage's wait, or with "all" the whole wait, is from $2 to $3 of the unit $4.
waits() {
  if [ "$1" = all ]; then start='^At that rate, a line waits up to about'; else start="^ *$1  .* "; fi
  sed -nE "s/$start ([0-9.]+) $4\.?\$/\1/p" out |
    awk "$2 <= \$1 && \$1 <= $3 { is_in_range = 1 } END { exit !is_in_range }" ||
    complain "expected a wait of $2 to $3 $4 for $1"
}

# Prints the remarks in the paragraph on stage $1.
remarks_on() { sed -n "/^Stage $1 is [a-z ]*\.\$/,/^\$/s/^  //p" out; }

# Checks all the remarks on stage $1, one for each further argument.
has_remarks() {
  number=$1
  shift
  [ "$(remarks_on "$number")" = "$(printf '%s\n' "$@")" ] ||
    complain "expected stage $number to have just '$*'"
}

# Checks that stage $1 is unjudged, since its other writes may not be output.
has_unclear_writes() {
  row "$1" 'unjudged +[0-9,]+ +unknown'
  says "this run can't tell whether its other writes are output"
  never_says 'judged by its other writes'
}

## Timers

# Checks that stage $1 is timed, with a nap's wait and no word of a buffer.
is_timed_nap() {
  row "$1" 'timed .* ((9[0-9]|[1-9][0-9][0-9]) ms|(0\.9|1\.[0-2]) s)'
  ! sed -n "/^Stage $1 /,/^\$/p" out | grep -q buffer || complain "stage $1 has no buffer"
}

# Checks that a buffer behind the timed filter $1 waits from $2 to $3 minutes.
cut_waits_behind() {
  examine_live "$1 | cut -c10-"
  row 1 timed
  row 2 'block buffered'
  says 'It flushes 4,096 bytes at a time'
  waits 2 "$2" "$3" min
  waits all "$2" "$3" min
  never_says 'well over the truth'
}

## Doubts and warnings

later_input='  It wrote some lines only after later input, so it may hold them.'

warning_on() { echo "Stage $1 may hold lines that this run couldn't see."; }

has_remark() { sed -n "/^Stage $1 is prompt\.\$/,/^\$/p" out | grep -qxF -- "$2"; }

# Checks that stage $1 is prompt with the remark $2, and that it alone is warned of.
is_doubted() {
  row "$1" prompt
  has_remark "$1" "$2" || complain "expected stage $1 to have '$2'"
  [ "$(grep -cxF -- "$2" out)" = 1 ] || complain "expected no other stage to have '$2'"
  ends_with "At that rate, a line doesn't wait." "$(warning_on "$1")"
}

## Remedies

not_compared="  Its output couldn't be compared, so check that it's the same."

# Looks for remedies at 90 lines a minute. None may have the warning.
remedy() {
  examine_live --remedy "$@"
  never_says "$not_compared"
}

# Looks for remedies on so little input that every buffer holds everything, which is quick.
remedy_briefly() { examine --remedy --lines 60 --patience 300ms "$@"; }

# Runs a check on just the report before the remedies, or on just the one after them.
in_first_report() { in_part '/^With remedies/,$d' "$@"; }

in_second_report() { in_part '1,/^With remedies/d' "$@"; }

in_part() {
  mv out whole
  sed "$1" whole > out
  shift
  "$@"
  mv whole out
}

# Checks the printed pipeline, and that it has a blank line on each side.
pipeline_is() {
  heading='With remedies, the pipeline is:'
  [ "$(grep -xF -B 1 -A 2 "$heading" out; echo .)" = "$(printf '\n%s\n  %s\n\n.' "$heading" "$1")" ] ||
    complain "expected the pipeline '$1'"
}

# Checks that the printed pipeline, run by /bin/sh, writes the same as $1.
pastes_like() {
  pasted=$(sed -n '/^With remedies/,/^$/p' out | sed 1d)
  /bin/sh -c "$pasted" < log > pasted || complain "the pipeline failed when it was pasted"
  /bin/sh -c "$1" < log | cmp -s - pasted || complain "expected it to write the same as '$1'"
}

# Checks that the lone stage $1 is prompt as $2.
is_prompt_as() {
  remedy "$1"
  says_line "Stage 1 is prompt as: $2"
  pipeline_is "$2"
  ends_with "At that rate, a line doesn't wait."
}

# The same as is_prompt_as, but with the warning right under it.
may_be_prompt_as() {
  examine_live --remedy "$1"
  [ "$(grep -xF -A 1 "Stage 1 is prompt as: $2" out | sed 1d)" = "$not_compared" ] ||
    complain "expected '$2', with the warning"
}

## Skipped stages

never_paged() { [ ! -e pages.txt ] || complain "./page was started"; }

# Checks that stage $1 has an empty row and just the remark $2, and that nobody was paged.
is_left_out() {
  row "$1" 'unjudged +0 +0 +0 +0( +unknown)?$'
  paragraph=$(printf '%s\n' "Stage $1 is unjudged." "  $2")
  [ "$(sed -n "/^Stage $1 is unjudged/,/^\$/p" out)" = "$paragraph" ] ||
    complain "expected stage $1 to be left out"
  never_says "Steps of stage $1:"
  never_paged
}

is_skipped() { is_left_out "$1" "It was skipped, so it wasn't run."; }

is_after_skipped() {
  is_left_out "$1" \
    "It comes after a skipped stage, so it wasn't run. To examine it, leave that stage out."
}

## Processes

# Waits up to 10 seconds for a condition.
eventually() {
  for _ in $(seq 100); do
    if "$@"; then return; fi
    sleep 0.1
  done
  complain "this never became true: $*"
}

# Whether every process that's listed in the file $1 has ended.
is_gone() {
  for pid in $(cat "$1"); do
    if kill -0 "$pid" 2> /dev/null; then return 1; fi
  done
}
