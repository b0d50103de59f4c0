// Reads a letter or a résumé, a sentence at a time, for what it says of a posting's skills.
import ../text/little_words { is_little, is_little_or_mark }
import ../text/sentences { Layout }
import ../text/spans { Span }
import ../text/tokens { Token, tokenize }
import ./asides { without_asides }
import ./companies { said_of_company }
import ./coverage { Finding, Standing, standing_of }
import ./denials { denied_words }
import ./evidence { is_action, is_result }
import ./lexicon { Hit, Lexicon }
import ./needs { Skill }
import ./repeats { repeats_in }
import ./speakers { has_word_for_herself, is_about_employer, is_employers_feat }

// The spans are places in the text that was read.
pub data Mention { finding: Finding, span: Span }

pub type Sentence {
  pub readonly span: Span,
  pub readonly mentions: List<Mention>,
  pub readonly action: Span?,
  pub readonly outcome: Span?,
  // Whether it says nothing of her, having no action, no result and no word for herself.
  pub readonly is_remark: Bool,
}
  // Evidence takes an action and a result, and a skill that has both is never left a bare claim.
  claim every mention in @mentions {
    mention.finding.standing
      != if @action is none or @outcome is none { :evidenced } else { :claimed }
  }

pub spec fn merit_in(sentence: Sentence, skill_id: Str) -> Int {
  standing_of(skill_id, sentence.findings()).merit()
}

// Whether it earns no more than `other` for any skill, and takes back none of its denials.
pub spec fn says_no_more(sentence: Sentence, other: Sentence) -> Bool {
  every id: Text { merit_in(sentence, id) <= merit_in(other, id) }
}

pub fn read_text(text: Str, layout: Layout, lexicon: Lexicon) -> List<Sentence> {
  claim result.map(sentence => sentence.span) == sentences.sentences(text, layout)
  claim every sentence in result {
    sentence.findings() == said_in(sentence.span.text_in(text), lexicon)
  }

  var read = List<Sentence>()
  for span in sentences.sentences(text, layout) { read.push(read_sentence(text, span, lexicon)) }
  read
}

pub fn read_sentence(text: Str, span: Span, lexicon: Lexicon) -> Sentence {
  // A sentence says the same wherever it stands.
  claim result.findings() == said_in(span.text_in(text), lexicon)
  claim result.span == span

  alone = read_alone(span.text_in(text), lexicon)
  Sentence {
    span,
    mentions: alone.mentions.map(mention => Mention {
      ..mention,
      span: mention.span.shifted(span.start),
    }),
    action: alone.action.map(found => found.shifted(span.start)),
    outcome: alone.outcome.map(found => found.shifted(span.start)),
    is_remark: alone.is_remark,
  }
}

pub fn said_in(sentence: Str, lexicon: Lexicon) -> List<Finding> {
  read_alone(sentence, lexicon).findings()
}

// A sentence with repeats is also read without them, and each skill's weakest reading stands.
pub fn read_alone(sentence: Str, lexicon: Lexicon) -> Sentence {
  spec whole = Span { start: 0, end: sentence.size }
  claim says_no_more(result, read_words(whole, tokenize(sentence), lexicon))
  claim match repeats_in(tokenize(sentence), lexicon) {
    :no_repeats => result == read_words(whole, tokenize(sentence), lexicon)
    :versions(versions) => every version in versions {
      says_no_more(result, read_words(whole, version, lexicon))
    }
    :too_many(hits) => is_only_keywords(tokenize(sentence), lexicon)
      or every hit in hits { merit_in(result, hit.skill_id) == Standing.denied.merit() }
  }

  (span, words) = (Span { start: 0, end: sentence.size }, tokenize(sentence))
  var weakest = read_words(span, words, lexicon)
  match repeats_in(words, lexicon) {
    :no_repeats => {}
    :versions(versions) => for version in versions {
      weakest = weakest.limited_by(read_words(span, version, lexicon))
    }
    :too_many(hits) => if not is_only_keywords(words, lexicon) {
      weakest = weakest.limited_by(overused(span, words, hits))
    }
  }

  weakest
}

fn Sentence.limited_by(self, other: Sentence) -> Sentence {
  claim says_no_more(result, self)
  claim says_no_more(result, other)

  (own, limits) = (@findings(), other.findings())
  lowered =
    @mentions.map(mention => mention.limited_to(standing_of(mention.finding.skill_id, limits)))

  // Repeats can hide a skill altogether, by pushing its words apart.
  hidden = other.mentions.filter(
    mention => standing_of(mention.finding.skill_id, limits).merit() < 0
      and not own.any(found => found.skill_id == mention.finding.skill_id)
  )
  Sentence {
    span: @span,
    mentions: lowered + hidden,
    action: if other.action is none { none } else { @action },
    outcome: if other.outcome is none { none } else { @outcome },
    is_remark: @is_remark,
  }
}

fn overused(span: Span, words: [Token], hits: [Hit]) -> Sentence {
  claim every hit in hits { standing_of(hit.skill_id, result.findings()) == :overused }

  var mentions = List<Mention>()
  for hit in hits { mentions.push(mention_at(hit, words, :overused)) }
  Sentence { span, mentions, action: none, outcome: none, is_remark: false }
}

fn Mention.limited_to(self, limit: Standing) -> Mention {
  if @finding.standing.merit() <= limit.merit() { return self }
  Mention { ..self, finding: Finding { ..@finding, standing: limit } }
}

// Reads the words with any repeats that they have.
pub fn read_words(span: Span, written: [Token], lexicon: Lexicon) -> Sentence {
  words = without_asides(written)
  hits = lexicon.hits(words)
  is_empty_talk = words.last()?.text == "?" or is_only_keywords(words, lexicon)
  (denied, of_company) = (denied_words(words, hits), said_of_company(words, hits))
  judge(span, words, hits, denied, of_company, is_empty_talk, has_word_for_herself(written))
}

fn judge(
  span: Span,
  words: [Token],
  hits: [Hit],
  denied: [Bool],
  of_company: [Bool],
  is_empty_talk: Bool,
  has_word_for_her: Bool,
) -> Sentence {
  claim result.mentions.map(mention => mention.finding.skill_id) == hits.map(hit => hit.skill_id)

  // A skill that's denied anywhere in a sentence earns nothing from any part of that sentence.
  claim every hit in hits {
    if any at in hit.first..=hit.last { denied.get(at) == true } {
      every mention in result.mentions {
        mention.finding.skill_id != hit.skill_id or mention.finding.standing == :denied
      }
    }
  }

  claim result.is_remark
    == (result.action is none and result.outcome is none and not has_word_for_her)

  // Nothing else is taken for a denial, and only a remark, empty talk or talk of the employer goes
  // unclaimed.
  claim every i, hit in hits {
    match result.mentions[i].finding.standing {
      :denied => any other in hits {
        other.skill_id == hit.skill_id
          and any at in other.first..=other.last { denied.get(at) == true }
      }
      :named => result.is_remark or is_empty_talk or is_about_employer(words, of_company, hit.first)
      :claimed | :evidenced => not result.is_remark
        and not is_empty_talk
        and not is_about_employer(words, of_company, hit.first)
      :absent | :overused => false
    }
  }

  action = first_of_hers(words, denied, of_company, at => is_action(words, at))
  outcome = first_of_hers(words, denied, of_company, at => evidence.is_percent_or_money(words[at]))
    else first_of_hers(
      words,
      denied,
      of_company,
      at => is_result(words, at) and not is_in_name(at, words, hits),
    )
  is_remark = action is none and outcome is none and not has_word_for_her
  denied_ids =
    hits.filter(hit => denied[hit.first..hit.last + 1].has(true)).map(hit => hit.skill_id)
  mentions = hits.map(hit => {
    standing = standing_for(
      denied_ids.has(hit.skill_id),
      is_remark or is_empty_talk or is_about_employer(words, of_company, hit.first),
      action is not none and outcome is not none,
    )
    mention_at(hit, words, standing)
  })

  Sentence { span, mentions, action, outcome, is_remark }
}

table standing_for(is_denied: Bool, is_only_named: Bool, has_evidence: Bool) -> Standing {
  true | _    | _    => :denied
  _    | true | _    => :named
  _    | _    | true => :evidenced
  _    | _    | _    => :claimed
}

fn first_of_hers(
  words: [Token],
  denied: [Bool],
  of_company: [Bool],
  is_wanted: fn(Int) -> Bool,
) -> Span? {
  for at, word in words {
    if denied[at] or of_company[at] { continue }
    if is_wanted(at) and not is_employers_feat(words, at) { return word.span }
  }

  none
}

// The number in "3D modeling" or "ISO 9001" measures nothing, and nor does a version.
fn is_in_name(at: Int, words: [Token], hits: [Hit]) -> Bool {
  words[at].kind == :number
    and hits.any(hit => at == hit.first or at == hit.last or is_version_of(hit, at, words))
}

// As in "python 3" or "Python 2 and 3", where nothing is counted, but not in "mentoring 4 of them".
fn is_version_of(hit: Hit, at: Int, words: [Token]) -> Bool {
  if at <= hit.last { return false }
  (name, version) = (words[hit.last].text, words[hit.last + 1..at + 1])
  counts_something = words.get(at + 1) is some(next) and next.kind == :word and not is_little(next)
  not counts_something
    and not (name.ends_with("ing") or name.ends_with("ed") or is_action(words, hit.last))
    and version[0].kind != :word
    and version.all(
      word => word.text is "(" | "/" | "and" | "or"
        or word.text.bytes.all(c => c is '0'..='9' | '.')
    )
}

fn mention_at(hit: Hit, words: [Token], standing: Standing) -> Mention {
  span = Span { start: words[hit.first].span.start, end: words[hit.last].span.end }
  Mention { finding: Finding { skill_id: hit.skill_id, standing }, span }
}

fn is_only_keywords(words: [Token], lexicon: Lexicon) -> Bool {
  not speakers.makes_her_the_topic(words)
    and words.all(word => is_little_or_mark(word) or lexicon.has_stem(word.stem))
}

// It's none if the sentence names no skill.
pub fn Sentence.best_standing(self) -> Standing? {
  standings = @mentions.map(mention => mention.finding.standing)
  try standings.max_by(standing => (standing.level.credit, Int(standing)))
}

pub fn Sentence.findings(self) -> List<Finding> { @mentions.map(mention => mention.finding) }

pub fn findings_in(read: [Sentence]) -> List<Finding> {
  read.flat_map(sentence => sentence.findings())
}

// The same sentences, with only their mentions of these skills.
pub fn narrowed_to(skills: [Skill], read: [Sentence]) -> List<Sentence> {
  ids = Set.of(skills.map(skill => skill.id))
  read.map(sentence => Sentence {
    ..sentence,
    mentions: sentence.mentions.filter(mention => ids.has(mention.finding.skill_id)),
  })
}
