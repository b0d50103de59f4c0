import icons { Icon }
import widgets/combobox { MultiSelect, Option }
import ../thesaurus

fn add_group() {
  id = thesaurus.add_group([])
  Window.focus("synonyms-{id}")
}

pub view SynonymsPanel() {
  <header>
    <p class="hint">"The terms in a box count as one skill. Word endings are matched for you."</p>
    <button class="small" on.click={add_group()}><Icon name={icons.plus}/>"New group"</button>
  </header>
  <ul>
    for group in thesaurus.groups {
      <li>
        <TermsField
          id="synonyms-{group.id}"
          aria-label="Synonyms of {group.terms.first() else "a new skill"}"
          terms={group.terms}
          on.change={thesaurus.set_terms(group.id, value)}
        />
      </li>
    }
  </ul>
}

pub view TermsField(terms: [Text], on.change: List<Text>, ...MultiSelect) {
  <MultiSelect
    allows_custom={true}
    options={[]}
    no_options=""
    placeholder="Add…"
    chosen={terms.map(term => Option { value: term, label: term })}
    on.change={on.change(value.map(option => option.value))}
    ...
  />
}
