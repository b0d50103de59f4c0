// Her corrections to one letter's checklist. They're kept apart from the posting, and are laid over
// it each time that it's read.
import json { Json }
import ../text/spans { Span }
import ./checklist { Ask, is_listed, without_skills }
import ./needs { Need, Priority, Requirement, Skill, skills_of }
import ./typing { written }

// What she did to one of the posting's needs. Where a field is none, the posting decides. Needs are
// saved as she would type them.
pub data Amendment {
  asked: Text,
  wording: Text? = none,
  priority: Priority? = none,
  is_dropped: Bool = false,
  // Her own needs that shared its row, and so were deleted when it was dropped.
  dropped_with: List<Text> = [],
}

pub data Addition { wording: Text, priority: Priority }

// Each amendment is filed under the key of its need, as the posting was read.
pub data Corrections { amended: Map<Text, Amendment> = Map(), added: List<Addition> = [] }

pub Amendment is Json
pub Addition is Json
pub Corrections is Json

pub fn Corrections.is_empty(self) -> Bool { @amended.is_empty() and @added.is_empty() }

// One ask for each row. `posted` has the posting's needs, as they were read.
pub fn Corrections.checklist(self, posted: [Ask], set_aside: [Text]) -> List<Ask> {
  claim if @changes().is_empty() { result == without_skills(posted, set_aside) }

  // No need has two rows, and each that she hasn't dropped has one, at a priority no lower.
  claim every later in 0..result.size {
    every earlier in 0..later { result[earlier].key() != result[later].key() }
  }

  claim if @asks(posted) returns corrected {
    every ask in corrected {
      if ask.without(set_aside) returns some(left) { is_listed(left, result) }
    }
  }

  asks = @asks(posted)
  rows = without_skills(asks, set_aside)
  if @is_empty() { return rows }
  with_origins(rows, asks.filter_map(ask => ask.without(set_aside)))
}

// The posting's needs as she has corrected them, and then her own.
fn Corrections.asks(self, posted: [Ask]) -> List<Ask> {
  claim if @changes().is_empty() { result == posted }

  // A correction never passes to another need.
  claim every ask in posted { @amended.has(ask.key()) or result.has(ask) }

  posted.filter_map(ask => @applied_to(ask)) + @added.filter_map(addition => addition.ask())
}

// Even if her own copy is the firmer, a row leads back to the posting, whose `asks` come first.
fn with_origins(rows: [Ask], asks: [Ask]) -> List<Ask> {
  claim result.size == rows.size
  claim every at, row in rows { result[at].requirement == row.requirement }

  by_row = asks.group_by(ask => ask.key())
  rows.map(row => {
    sharers = by_row.get(row.key()) else panic("a row always has a need")
    Ask { ..sharers[0], requirement: row.requirement, is_hers: sharers.any(ask => ask.is_hers) }
  })
}

// It's none if she has dropped it.
fn Corrections.applied_to(self, ask: Ask) -> Ask? {
  amendment = @amended.get(ask.key()) else return ask
  if amendment.is_dropped { return none }
  requirement = Requirement {
    need: amendment.need_for(ask),
    priority: amendment.priority else ask.requirement.priority,
  }

  Ask { ..ask, requirement, is_hers: true }
}

fn Amendment.need_for(self, ask: Ask) -> Need {
  wording = @wording else return ask.requirement.need
  saved_need(wording, known: ask.requirement.need.skills()) else ask.requirement.need
}

fn Addition.ask(self) -> Ask? {
  Ask {
    requirement: Requirement { need: try saved_need(@wording), priority: @priority },
    sentence: Span { start: 0, end: 0 },
    places: [],
    is_hers: true,
  }
}

// The page only saves what it can read, so this is none only if something else wrote the wording.
fn saved_need(wording: Str, known: [Skill] = []) -> Need? {
  typing.read_need(wording, known: known) catch _ { return none }
}

// The skills to look for in her letter. One that's off the checklist is still read, or else a
// denial of it could fall on its neighbor.
pub fn Corrections.skills_to_read(self, posted: [Ask]) -> List<Skill> {
  claim every ask in posted {
    every skill in skills_of(ask.requirement.need) { result.has(skill) }
  }

  claim if @changes().is_empty() {
    result == posted.flat_map(ask => ask.requirement.need.skills())
  }

  posted.flat_map(ask => @skills_for(ask))
    + @added.flat_map(addition => saved_skills(addition.wording))
}

fn Corrections.skills_for(self, ask: Ask) -> List<Skill> {
  amendment = @amended.get(ask.key()) else return ask.requirement.need.skills()
  ask.requirement.need.skills()
    + amendment.need_for(ask).skills()
    + amendment.dropped_with.flat_map(wording => saved_skills(wording))
}

fn saved_skills(wording: Str) -> List<Skill> { saved_need(wording)?.skills() else [] }

fn Corrections.amendment_of(self, ask: Ask) -> Amendment {
  @amended.get(ask.key()) else Amendment { asked: written(ask.requirement.need) }
}

pub fn Corrections.add(edit self, need: Need, priority: Priority) {
  @added.push(Addition { wording: written(need), priority })
}

// A row of the checklist: the need that it shows, and what the checklist was made from.
pub data Target { shown: Need, posted: List<Ask>, set_aside: List<Text> }

fn Target.has(self, ask: Ask?) -> Bool {
  ask is some(listed) and listed.without(@set_aside)?.key() == @shown.key()
}

// Whether each need outside the row is corrected just as it was.
spec fn leaves_other_rows(before: Corrections, after: Corrections, row: Target) -> Bool {
  (every key: Text {
    after.amended.get(key) == before.amended.get(key)
      or any ask in before.posted_in(row) { ask.key() == key }
  }) and every addition in before.added { after.added.has(addition) or row.has(addition.ask()) }
}

pub fn Corrections.reword(edit self, row: Target, need: Need) {
  claim if need == row.shown { identical(self, old self) }

  wording = written(need)
  if wording == written(row.shown) { return }
  for ask in @posted_in(row) {
    is_as_asked = wording == written(ask.requirement.need)
    @amend(ask, Amendment {
      ..@amendment_of(ask),
      wording: if is_as_asked { none } else { wording },
    })
  }

  @added = @added.map(hers => if row.has(hers.ask()) { Addition { ..hers, wording } } else { hers })
}

pub fn Corrections.move(edit self, row: Target, priority: Priority) {
  claim leaves_other_rows(old self, self, row)

  moving = @posted_in(row)
  for ask in moving {
    invariant @added == old @added
    invariant every key: Text {
      @amended.get(key) == (old @amended).get(key) or any other in moving { other.key() == key }
    }

    is_as_asked = priority == ask.requirement.priority
    @amend(ask, Amendment {
      ..@amendment_of(ask),
      priority: if is_as_asked { none } else { priority },
    })
  }

  @added =
    @added.map(hers => if row.has(hers.ask()) { Addition { ..hers, priority } } else { hers })
}

pub fn Corrections.drop(edit self, row: Target) {
  claim leaves_other_rows(old self, self, row)

  dropped_with =
    @added.filter(addition => row.has(addition.ask())).map(addition => addition.wording)
  for ask in @posted_in(row) {
    @amend(ask, Amendment { ..@amendment_of(ask), is_dropped: true, dropped_with })
  }

  @added.retain(addition => not row.has(addition.ask()))
}

fn Corrections.posted_in(self, row: Target) -> List<Ask> {
  row.posted.filter(ask => row.has(@applied_to(ask)))
}

// A need that's back as the posting has it is no longer corrected.
fn Corrections.amend(edit self, ask: Ask, take amendment: Amendment) {
  claim @added == old @added
  claim every key: Text {
    key == ask.key() or @amended.get(key) == (old @amended).get(key)
  }

  if amendment == (Amendment { asked: amendment.asked }) {
    @undo(:amended(ask.key()))
  } else {
    @amended[ask.key()] = amendment
  }
}

// One thing that she can take back.
pub type Change = amended(key: Text) | added(Addition)

pub fn Corrections.changes(self) -> List<Change> {
  @amended.map((key, _) => Change.amended(key)) + @added.map(addition => Change.added(addition))
}

pub fn Corrections.undo(edit self, change: Change) {
  // Each Undo takes back just its own change, so in any order they leave none.
  claim if (old self).changes().has(change) { @changes().size == (old self).changes().size - 1 }
  claim every other in (old self).changes() { other == change or @changes().has(other) }

  match change {
    :amended(key) => @amended.retain((other, _) => other != key)
    :added(addition) => if @added.find(addition) is some(at) { _ = @added.remove(at) }
  }
}
