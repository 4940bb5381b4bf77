// Builds steps for tests. Each dose is two lines of 50 bytes.
import ./counters { Counters }
import ./steps { Dose, Step }

pub fn dose(output: Size, cuts_a_record: Bool = false, writes: Size = 1) -> List<Step> {
  counters = Counters { read: 100, written: output, writes: if output > 0 { writes } else { 0 } }
  [Step { cause: :dose(Dose { records: 2, bytes: 100 }), output, cuts_a_record, counters }]
}

pub fn silence(doses: Size) -> List<Step> { List.filled(doses, dose(0)[0]) }

pub fn pause(wait: Duration, output: Size) -> List<Step> { [Step { cause: :pause(wait), output }] }

pub fn close(output: Size) -> List<Step> { [Step { cause: :close, output }] }

// Each output comes after 40 silent doses.
pub fn spaced(outputs: [Size], cuts_a_record: Bool = false) -> List<Step> {
  outputs.flat_map(output => silence(40) + dose(output, cuts_a_record))
}
