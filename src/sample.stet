// The lines that a pipeline is fed.
import ./records

// The budget and the estimate both count on a line being what a dose takes for one record.
pub type Line = List<u8> where records.is_one(it)

// The lines are fed in order, over and over, up to `budget` in all.
pub data Sample { lines: List<Line>, budget: Int } where lines.size > 0

// The first `count` lines of the log, which is the sample over and over.
pub spec fn Sample.log(self, count: Int) -> [u8] {
  if count <= 0 { [] } else { @log(count - 1) + @lines[(count - 1) % @lines.size] }
}
