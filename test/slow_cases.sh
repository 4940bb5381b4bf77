# Remedies that take over a minute with the usual options. Each case takes options for the tool. The
# scripts here pass some that make it quicker, and slow/remedies.sh passes none.
# This needs helpers.sh.

# mawk's switch makes it prompt, but changes what it writes if records aren't lines.
mawk_keeps_its_records() {
  remedy "$@" "mawk -v RS=' ' '/ERROR/'"
  says_line "Stage 1 holds less as: stdbuf -oL mawk -v RS=' ' '/ERROR/'"
  never_says interactive
  in_second_report waits all 50 120 s
}

# uniq -c can't be prompt, but it can hold less.
uniq_holds_less() {
  remedy "$@" 'grep ERROR | uniq -c'
  says_line 'Stage 2 holds less as: stdbuf -oL uniq -c'
  pipeline_is 'grep --line-buffered ERROR | stdbuf -oL uniq -c'
  in_first_report waits all 30.1 120 min
  in_second_report waits all 13 45 s
}

# sort has no remedy, and stays in the pipeline as it is.
sort_has_no_remedy() {
  remedy "$@" 'grep ERROR | sort'
  in_first_report ends_with 'Stage 1 is prompt as: grep --line-buffered ERROR' \
    'No remedy was found for stage 2.' ''
  pipeline_is 'grep --line-buffered ERROR | sort'
  in_second_report says 'A line waits until the input closes'
}
