// A skill in the checklist, which opens to explain its standing and to let her correct the reading.
import icons { Icon }
import widgets/menus
import ../analysis
import ../cursor
import ../desk
import ../rules/coverage { Finding, Standing, standing_of }
import ../rules/lexicon { term_id }
import ../rules/needs { Skill }
import ../thesaurus
import ./synonyms_panel { TermsField }

table advice(standing: Standing) -> Str {
  :absent    => "Your letter doesn’t mention it."
  :named     => "Your letter names it, but doesn’t say that it’s yours."
  :claimed   => "To make it evidence, give an action and a result in the same sentence."
  :overused  => "Its sentence repeats too many keywords to be read. Split it up, or name each skill once."
  :denied    => "Your letter says that you lack it. Only evidence in another sentence outweighs that."
  :evidenced => "Your letter backs it with an action and a result."
}

// `source` is the posting's sentence, which is empty for a need that she added.
pub view SkillChip(skill: Skill, source: Str) {
  live standing = standing_of(skill.id, analysis.findings)

  <menus.Popover
    class="plain skill {@standing.name}"
    aria-label="{skill.label}: {@standing.label}"
    popup_label={skill.label}
  >
    view label() { {skill.label} }
    <div class="details">
      <h3>"{skill.label} "<small class={@standing.name}>{@standing.label}</small></h3>
      <p>{advice(@standing)}</p>
      if source != "" {
        <figure><figcaption>"They ask for"</figcaption><q>{source}</q></figure>
      }
      <DecidingSentence finding={Finding { skill_id: skill.id, standing: @standing }}/>
      <SkillSynonyms skill={skill}/>
      <button
        class="small"
        on.click={
          menus.close_popover()
          desk.set_aside(skill.label)
        }
      >
        <Icon name={icons.eye_off}/>"Not a real requirement"
      </button>
    </div>
  </menus.Popover>
}

view DecidingSentence(finding: Finding) {
  sentence = analysis.sentences.first_where(
    read => read.mentions.any(mention => mention.finding == finding)
  ) else return

  <figure>
    <figcaption>
      "You wrote"
      <button
        class="link"
        on.click={
          menus.close_popover()
          cursor.move_to(sentence.span.end)
        }
      >
        "Go there"
      </button>
    </figcaption>
    <q>{sentence.span.text_in(desk.letter)}</q>
  </figure>
}

view SkillSynonyms(skill: Skill) {
  live group =
    thesaurus.groups.first_where(listed => listed.terms.any(term => term_id(term) == skill.id))
  live terms: List<Text> = @group?.terms else [skill.label]

  fn set_others(others: List<Text>) {
    changed = @terms.filter(term => term_id(term) == skill.id) + others
    if @group is some(group) {
      thesaurus.set_terms(group.id, changed)
    } else {
      _ = thesaurus.add_group(changed)
    }
  }

  <div>
    <label for="skill-synonyms">"Also counts"</label>
    <TermsField
      id="skill-synonyms"
      terms={@terms.filter(term => term_id(term) != skill.id)}
      on.change={set_others(value)}
    />
  </div>
}
