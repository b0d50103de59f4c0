// What's on the checklist, and the rules that hold for the posting's needs and hers alike.
import ../text/spans { Span }
import ./needs { Requirement }

// A requirement, and where the posting states it and names each of its skills. It's hers if she
// corrected or added it, and one that she added has an empty sentence and no places.
pub data Ask {
  requirement: Requirement,
  sentence: Span,
  places: List<Place>,
  is_hers: Bool = false,
}

pub data Place { skill_id: Text, span: Span }

pub fn Ask.key(self) -> Text { @requirement.need.key() }

// Whether it's there, and is asked for at least as firmly.
pub spec fn is_listed(ask: Ask, listed: [Ask]) -> Bool {
  any other in listed {
    other.key() == ask.key()
      and (other.requirement.priority == :required or ask.requirement.priority == :preferred)
  }
}

// What's asked for twice counts once, at its higher priority. Required needs come first.
pub fn without_duplicates(asks: [Ask]) -> List<Ask> {
  claim every ask in result { asks.has(ask) }
  claim every ask in asks { is_listed(ask, result) }
  claim every later in 0..result.size {
    every earlier in 0..later { result[earlier].key() != result[later].key() }
  }

  var kept = List<Ask>(), seen = Set<Text>()
  firmest_first = asks.sorted_by(ask => Int(ask.requirement.priority))
  for at, ask in firmest_first {
    invariant every other in kept { firmest_first[..at].has(other) }
    invariant every done in firmest_first[..at] { is_listed(done, kept) }
    invariant every other in kept { seen.has(other.key()) }
    invariant every key in seen {
      any other in kept { other.key() == key }
    }

    key = ask.key()
    if not seen.has(key) { kept.push(ask) }
    seen.add(key)
  }

  kept
}

// What's still asked for once these skills are set aside.
pub fn without_skills(asks: [Ask], labels: [Text]) -> List<Ask> {
  claim every kept in result {
    any ask in asks {
      ask.requirement.need.without(labels) == some(kept.requirement.need)
        and ask.requirement.priority == kept.requirement.priority
    }
  }

  claim every ask in asks {
    if ask.without(labels) returns some(left) { is_listed(left, result) }
  }

  claim every later in 0..result.size {
    every earlier in 0..later { result[earlier].key() != result[later].key() }
  }

  without_duplicates(asks.filter_map(ask => ask.without(labels)))
}

pub fn Ask.without(self, labels: [Text]) -> Ask? {
  claim result?.requirement.need == @requirement.need.without(labels)

  Ask {
    ..self,
    requirement: Requirement { ..@requirement, need: try @requirement.need.without(labels) },
  }
}
