// What the page shows of a letter's coverage.
import ./checklist { Ask }
import ./corrections { Amendment, Change, Corrections }
import ./coverage { Finding, Level, level_of }
import ./needs { Need, Priority, Requirement }
import ./typing { written }

// `source` is the posting's sentence, which is empty for a need that she added.
pub data Row {
  key id: Text,
  need: Need,
  priority: Priority,
  level: Level,
  source: Text,
  is_hers: Bool,
}

pub fn rows(posting_text: Str, asks: [Ask], findings: [Finding]) -> List<Row> {
  asks.map(ask => Row {
    id: ask.key(),
    need: ask.requirement.need,
    priority: ask.requirement.priority,
    level: level_of(ask.requirement.need, findings),
    source: ask.sentence.text_in(posting_text),
    is_hers: ask.is_hers,
  })
}

pub fn count_at(listed: [Row], level: Level) -> Int { listed.count(row => row.level == level) }

// A line of "Your changes". `asked` is what the posting asked for, unless she added the need.
pub data Entry {
  change: Change,
  deed: Text,
  need: Text,
  asked: Text? = none,
  is_gone: Bool = false,
}

pub fn entries(hers: Corrections, posted: [Ask]) -> List<Entry> {
  claim result.map(entry => entry.change) == hers.changes()

  by_key = Map.of(posted, ask => (ask.key(), ask.requirement))
  hers.changes().map(change => match change {
    :added(addition) => Entry {
      change,
      deed: "Added to {addition.priority.label}",
      need: addition.wording,
    }
    :amended(key) => {
      amendment = hers.amended.get(key) else panic("each change has its amendment")
      now: read Requirement? = by_key.get(key)
      asked = now.map(wanted => written(wanted.need)) else amendment.asked
      Entry {
        change,
        deed: deed_of(amendment),
        need: amendment.wording else asked,
        asked: if now is some(wanted) { "{asked} ({wanted.priority.name})" } else { asked },
        is_gone: now is none,
      }
    }
  })
}

fn deed_of(amendment: Amendment) -> Text {
  if amendment.is_dropped { return "Dropped" }
  group = (amendment.priority else return "Reworded").label
  if amendment.wording is none { "Moved to {group}" } else { "Reworded and moved to {group}" }
}

// A piece of the score's ring, in hundredths of a turn.
pub data Arc { level: Level, start: F64, size: F64 }

// One arc for each need, as long as the need is heavy, with the best covered first.
pub fn arcs(listed: [Row]) -> List<Arc> {
  total = F64(listed.sum(row => row.priority.weight))
  var ring = List<Arc>(), start = 0.0
  for row in listed.sorted_by(row => -row.level.credit) {
    size = 100.0 * F64(row.priority.weight) / total
    ring.push(Arc { level: row.level, start, size })
    start += size
  }

  ring
}
