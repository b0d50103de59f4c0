// Reads a need as she types it. Unlike a posting, it's read by fixed rules, and nothing is guessed.
// Her corrections are saved as this text, so what it accepts today has to go on meaning the same.
import unicode
import ./lexicon { term_id }
import ./needs { Need, Skill, is_quote, plain_name, skills_of }

pub type Refusal =
  | no_skill
  | not_a_name(Text)
  | missing_skill
  | missing_word
  | unmatched_bracket
  | unmatched_quote
  | set_aside(Text)
  | too_deep

pub fn Refusal.reason(self) -> Text {
  match self {
    :no_skill => "Type at least one skill."
    :not_a_name(name) => "“{name}” isn’t a skill, since it has no letter or digit."
    :missing_skill => "A skill is missing beside an “and”, an “or”, a comma or a bracket."
    :missing_word => "An “and” or an “or” is missing beside a bracket or a quote."
    :unmatched_bracket => "A bracket is unmatched. Each “(” needs a “)” after it."
    :unmatched_quote => "A double quote is unmatched. Put one at each end of the name."
    :set_aside(name) => "“{name}” is set aside. Bring it back first, under the checklist."
    :too_deep => "There are too many brackets inside one another."
  }
}

// The need that she means, where `shown` is the one that she's rewording, if any.
pub fn checked(typed: Str, shown: Need?, set_aside: [Text]) -> Need {
  // A need that she hasn't changed is never refused, however odd the posting's words were.
  claim if shown is some(need) and typed == written(need) { succeeds and result == need }
  claim if succeeds and shown != result {
    every skill in skills_of(result) { not skill.is_among(set_aside) }
  }

  if shown is some(need) and typed == written(need) { return need }
  need = read_need(typed)
  if need.skills().first_where(skill => skill.is_among(set_aside)) is some(skill) {
    fail Refusal.set_aside(skill.label)
  }

  need
}

// What she would type for this need.
pub fn written(need: Need) -> Text {
  need.wording_with(skill => {
    name = plain_name(skill.label)
    if unquoted_pieces(name) is [:name(_)] { name } else { "\"{name}\"" }
  })
}

type Joint = comma | word_and | word_or
type Piece = name(Text) | joint(Joint) | open | close

fn pieces(typed: Str) -> List<Piece> {
  stretches = unicode.split_where(typed, is_quote)
  if stretches.size % 2 == 0 { fail Refusal.unmatched_quote }
  var found = List<Piece>()
  for at, stretch in stretches {
    is_quoted = at % 2 == 1
    if is_quoted {
      found.push(:name(plain_name(stretch)))
    } else {
      found.append(unquoted_pieces(stretch))
    }
  }

  found
}

fn unquoted_pieces(text: Str) -> List<Piece> {
  spaced = text.replace(",", " , ").replace("(", " ( ").replace(")", " ) ")
  var found = List<Piece>()
  for word in unicode.words(spaced) {
    if sign(word.lower_ascii()) is some(piece) {
      found.push(piece)
    } else if edit found.last() is some(:name(name)) {
      name.add(" {word}")
    } else {
      found.push(:name(word))
    }
  }

  found
}

table sign(word: Str) -> Piece? {
  "and" => :joint(:word_and)
  "or"  => :joint(:word_or)
  ","   => :joint(:comma)
  "("   => :open
  ")"   => :close
  else  => none
}

// A skill that's named just as one of `known` is stays that skill. The words around it in the
// posting may have decided its sense, as they do for "react" or "present".
pub fn read_need(typed: Str, known: [Skill] = []) -> Need {
  found = pieces(typed)
  if not found.any(piece => piece is :name(_)) { fail Refusal.no_skill }
  var series = Series {}, outer = List<Series>()
  for at, piece in found {
    match piece {
      :name(name) => series.add(:skill(skill_named(name, known)))
      :joint(:comma) if found.get(at + 1) is some(:joint(:word_and | :word_or)) => {}
      :joint(joint) => series.join(joint)
      :open => outer.push(replace(edit series, Series {}))
      :close => {
        around = outer.pop() else fail Refusal.unmatched_bracket
        inner = replace(edit series, around).need()
        check_depth(inner) catch TooDeep(_) { fail Refusal.too_deep }
        series.add(inner)
      }
    }
  }

  if not outer.is_empty() { fail Refusal.unmatched_bracket }
  series.need()
}

// Once saved, a need some thousands deep would overflow the stack as the page opens, and so shut
// her out of all her letters.
fn check_depth(need: Need) {
  max_depth 1000

  if need is :both(left, right) | :either(left, right) {
    check_depth(left)
    check_depth(right)
  }
}

fn skill_named(name: Str, known: [Skill]) -> Skill {
  if not name.chars.any(c => unicode.is_letter(c) or unicode.is_digit(c)) {
    fail Refusal.not_a_name(name)
  }

  known.first_where(skill => plain_name(skill.label) == name)
    else Skill { id: term_id(name), label: name }
}

// What has been read at one level of brackets. Each joint follows the need at its own position.
data Series { needs: List<Need> = [], joints: List<Joint> = [] }

fn Series.awaits_skill(self) -> Bool { @needs.size == @joints.size }

fn Series.add(edit self, take need: Need) {
  if not @awaits_skill() { fail Refusal.missing_word }
  @needs.push(need)
}

fn Series.join(edit self, joint: Joint) {
  if @awaits_skill() { fail Refusal.missing_skill }

  // The commas since the last word mean what this one does.
  if joint != :comma {
    @joints[1 + (@joints.find_last_where(earlier => earlier != :comma) else -1)..].fill(joint)
  }

  @joints.push(joint)
}

// "Or" is the tighter, and a comma that's left means "and".
fn Series.need(self) -> Need {
  if @awaits_skill() { fail Refusal.missing_skill }
  var choices = List<Need>(), start = 0
  for end in 1..=@needs.size {
    if @joints.get(end - 1) == :word_or { continue }
    choices.push(joined(@needs[start..end], :word_or))
    start = end
  }

  joined(choices, :word_and)
}

// Halving keeps a long list's tree shallow.
fn joined(listed: [Need], word: Joint) -> Need {
  require not listed.is_empty()

  if listed is [only] { return only }
  (left, right) = (joined(listed[..listed.size / 2], word), joined(listed[listed.size / 2..], word))
  if word == :word_or { :either(left, right) } else { :both(left, right) }
}
