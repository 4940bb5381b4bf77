// Picks the writes that a stage may have been holding, and says what would show that it was.
import ./closing { Closing, Closings }
import ./steps
import ./trace { Trace }
import ./transcript { Transcript }
import ./writes { Write }

pub const most_checked = 5

// A write that may have been held.
pub data Suspect {
  write: Write,
  late: Size,  // If it was held too long, some of it was there after this many records of input.
  is_by_text: Bool = false,  // It may have held so little that only the text can tell.
}

// A note on the lines that a filter discards builds up too. So a stage whose writes look like
// replies is only suspected here of what it may have held for more than a whole dose, unless its
// last write stopped inside a line.
pub fn of(trace: Trace, largest_dose: Size) -> List<Suspect> {
  margin = if steps.tally(trace.history).is_mostly_answered() { largest_dose } else { 0 }
  writes.of(trace).filter_map(write => {
    late = if write.follows_cut { write.dose_start } else { write.dose_start - margin }
    if late > write.previous or write.follows_cut { Suspect { write, late } } else { none }
  })
}

// The writes that may begin with a line or two from the dose before. Each follows a short silence
// or a cut line. If anything was left at the close, any write may.
fn brief(trace: Trace, largest_dose: Size) -> List<Suspect> {
  is_by_text = trace.route is not :redirected
  may_run_behind = is_by_text and steps.tally(trace.history).held > 0
  writes.of(trace).filter_map(write => {
    late = write.dose_start
    is_short_silence = 0 < late - write.previous <= largest_dose
    is_suspect = is_short_silence or write.follows_cut or (may_run_behind and late > 0)
    if is_suspect { Suspect { write, late, is_by_text } } else { none }
  })
}

// Picks a few writes, mostly early ones, which take least input to reach. Each is the largest since
// the one before, since more lines are likelier to include an old one.
fn choose(all: [Suspect]) -> List<Suspect> {
  count = min(all.size, most_checked)
  var chosen = List<Suspect>(), first: Size = 0
  for n in 0..count {
    last = min((1 << n) - 1, all.size - count + n)
    choices = all[first..last + 1].reversed()
    chosen.push(choices.max_by(each => each.write.size) else panic("`last` goes up each time"))
    first = last + 1
  }

  chosen
}

// The few that are worth running the stage again for, in the order to try them.
pub fn to_check(trace: Trace, largest_dose: Size) -> List<Suspect> {
  choose(of(trace, largest_dose)) + choose(brief(trace, largest_dose))
}

// If the write built up evenly, its share by the late closing is known. Two thirds of that will do.
// Less may be a note on the lines that were discarded, such as a count of them. Far more than the
// whole write is something else that the stage collects.
fn Suspect.is_explained_by(self, held: Int) -> Bool {
  0 < held <= 2 * @write.size
    and 3 * held * @write.silence() > 2 * @write.size * (@late - @write.previous)
}

// Whether these closings show that some of the write was being held.
pub fn Suspect.is_shown_by(self, closings: Closings, first_run: Transcript, dose: Size) -> Bool {
  claim if result {
    closings.late != Closing {}
      and (closings.late != closings.early or closings.late != closings.after)
  }

  Write { previous, end, offset, size, .. } = @write
  text = first_run.output.slice(offset, offset + size) else []
  lately = first_run.stretch(max(previous - 2 * dose, 0), @late)
  if closings.begins(text, first_run.output.first_items(offset), lately) { return true }
  if @is_by_text { return false }

  input = first_run.stretch(previous, @late)

  // One line will do if it's more than a dose old, since a count would have changed by then.
  (end - @late > dose and closings.has_passing_record(text))
    or @is_explained_by(closings.held(text, input))
}
