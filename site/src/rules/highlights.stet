// Cuts a text into the pieces that a field colors.
import ../text/spans { Span }
import ./checklist { Ask }
import ./coverage { Standing }
import ./reading { Sentence }

// `support` is for the action and the result that make a sentence evidence.
pub type Ink = unmarked | required | preferred | named | claimed | denied | evidenced | support

pub data Mark { span: Span, ink: Ink }
pub data Piece { text: Text, ink: Ink }

pub fn posting_marks(asks: [Ask]) -> List<Mark> {
  asks.flat_map(ask => {
    ink = if ask.requirement.priority == :required { Ink.required } else { Ink.preferred }
    skills = ask.requirement.need.skills()
    wanted = ask.places.filter(place => skills.any(skill => skill.id == place.skill_id))
    wanted.map(place => Mark { span: place.span, ink })
  })
}

pub fn sentence_marks(sentence: Sentence) -> List<Mark> {
  var marks = sentence.mentions.map(mention => Mark {
    span: mention.span,
    ink: ink_for(mention.finding.standing),
  })

  if marks.any(mark => mark.ink == :evidenced) {
    for found in [sentence.action, sentence.outcome] {
      if found is some(span) { marks.push(Mark { span, ink: :support }) }
    }
  }

  marks
}

table ink_for(standing: Standing) -> Ink {
  :absent or :named    => :named
  :claimed             => :claimed
  :overused or :denied => :denied
  :evidenced           => :evidenced
}

// Where two marks overlap, the one that starts first keeps the overlap.
pub fn pieces(text: Str, marks: [Mark]) -> List<Piece> {
  var cut = List<Piece>(), done = 0
  for mark in marks.sorted_by(mark => mark.span.start) {
    if mark.span.end <= done { continue }
    start = max(done, mark.span.start)
    if start > done { cut.push(Piece { text: text[done..start], ink: :unmarked }) }
    cut.push(Piece { text: text[start..mark.span.end], ink: mark.ink })
    done = mark.span.end
  }

  cut.push(Piece { text: text[done..], ink: :unmarked })
  cut
}
