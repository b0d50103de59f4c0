// Says what the sentence at the cursor earns, and what would make it evidence.
import icons { Icon }
import ../cursor
import ../desk
import ../rules/coverage { Standing }
import ../text/spans { Span }

pub view SentenceNote() {
  sentence = cursor.sentence else return
  standing = sentence.best_standing() else return

  <section class="note verdict {standing.name}" aria-label="This sentence">
    <h2>{title(standing)}</h2>
    match standing {
      :denied => <p>
        "It reads as a skill that you don’t have yet, so it earns nothing. If you do have it, say so without the negative."
      </p>
      :overused => <p>
        "It can’t be read, so its skills earn nothing. Split it up, or name each skill once."
      </p>
      :named if sentence.is_remark => <p>
        "It doesn’t yet say anything of you, so it earns nothing. Tell them what you did with the skill."
      </p>
      :absent | :named => <p>
        "It doesn’t say that the skill is yours. Tell them what you did with it."
      </p>
      :claimed | :evidenced => <ul>
        <Ingredient name="Action" found={sentence.action} advice="say what you did"/>
        <Ingredient name="Result" found={sentence.outcome} advice="give a number"/>
      </ul>
    }
  </section>
}

table title(standing: Standing) -> Str {
  :evidenced        => "This sentence is evidence"
  :claimed          => "This sentence is only a claim"
  :denied           => "This sentence denies a skill"
  :overused         => "This sentence repeats too many keywords"
  :absent or :named => "This sentence only names a skill"
}

view Ingredient(name: Str, found: Span?, advice: Str) {
  <li class.found={found is not none}>
    if found is some(span) {
      <Icon name={icons.check}/>"{name}: “{span.text_in(desk.letter)}”"
    } else {
      <Icon name={icons.circle_dashed}/>"{name}: {advice}"
    }
  </li>
}
