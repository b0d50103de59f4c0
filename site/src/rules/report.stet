// What the page shows of a letter's coverage.
import ./coverage { Finding, Level, level_of }
import ./needs { Need, Priority }
import ./posting { Ask }

// `source` is the posting's sentence, which is empty for a need that she added.
pub data Row { key id: Text, need: Need, priority: Priority, level: Level, source: Text, is_hers: Bool }

pub fn rows(posting_text: Str, asks: [Ask], findings: [Finding]) -> List<Row> {
  asks.map(ask => Row {
    id: ask.key(),
    need: ask.requirement.need,
    priority: ask.requirement.priority,
    level: level_of(ask.requirement.need, findings),
    source: ask.sentence.text_in(posting_text),
    is_hers: ask.is_hers,
  })
}

pub fn count_at(listed: [Row], level: Level) -> Int { listed.count(row => row.level == level) }

// A piece of the score's ring, in hundredths of a turn.
pub data Arc { level: Level, start: F64, size: F64 }

// One arc for each need, as long as the need is heavy, with the best covered first.
pub fn arcs(listed: [Row]) -> List<Arc> {
  total = F64(listed.sum(row => row.priority.weight))
  var ring = List<Arc>(), start = 0.0
  for row in listed.sorted_by(row => -row.level.credit) {
    size = 100.0 * F64(row.priority.weight) / total
    ring.push(Arc { level: row.level, start, size })
    start += size
  }

  ring
}
