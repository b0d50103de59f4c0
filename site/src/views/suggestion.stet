// Offers the résumé's best line, or says what to do when there's none.
import icons { Icon }
import widgets/shortcuts { KeyCaps }
import ../analysis
import ../cursor
import ../desk
import ../folder { has_made_up_lines }
import ../rules/coverage { standing_of }
import ../rules/first_person { needs_reading_over }
import ../rules/suggestions { Suggestion }
import ./sidebar

pub const accept_keys = "mod+enter"

// The line that she has paged to. Once that's no longer on offer, the best one shows again.
var chosen_quote = ""
live position = analysis.offers.find_where(offer => offer.quote == @chosen_quote) else 0

// The line that's shown, as it would go in. A keystroke that leaves it there doesn't reword it.
live shown_quote: Text? = analysis.offers.get(@position)?.quote
live own_words = @shown_quote.map(line => analysis.reworded(line))

pub fn accept() {
  words = copy (@own_words else return)
  @chosen_quote = ""
  cursor.insert(words)
}

fn show_next() {
  @chosen_quote = analysis.offers.get(@position + 1)?.quote else ""
}

pub view SuggestionCard() {
  <section class="note suggestion" aria-label="Suggestion">
    if analysis.offers.get(@position) is some(offer) and @own_words is some(words) {
      <Offer offer={offer} words={words}/>
    } else {
      <NextStep/>
    }
  </section>
}

view Offer(offer: Suggestion, words: Text) {
  live promised = analysis.score_with(cursor.fitted(words))
  live has_caution = needs_reading_over(words)

  <h2>
    <Icon name={icons.quote}/> if has_made_up_lines(desk.resume) {
      "From the example résumé"
    } else {
      "From your résumé"
    }
  </h2>
  <blockquote>{offer.quote}</blockquote>
  if @has_caution {
    <p class="caution"><Icon name={icons.eye}/>"Read it over once it’s in"</p>
  }
  <p class="skills">
    for skill in offer.gain.skills key skill.id {
      <span class="skill {standing_of(skill.id, offer.line.findings).name}">{skill.label}</span>
    }
  </p>
  <p class="gain">
    if offer.gain.needs > 0 {
      "Covers {offer.gain.needs.with_noun("more need", "more needs")}"
    } else {
      "Goes part of the way"
    }
    if @promised != analysis.score {
      " · "<b>"{analysis.score} → {@promised}"</b>
    }
  </p>
  <footer>
    <button class="primary small" aria-label="Insert this line" on.click={accept()}>
      "Insert"<KeyCaps keys={accept_keys}/>
    </button>
    if analysis.offers.size > 1 {
      <button class="ghost small pager" aria-label="Next suggestion" on.click={show_next()}>
        "{@position + 1} of {analysis.offers.size}"<Icon name={icons.chevron_right}/>
      </button>
    }
  </footer>
}

view NextStep() {
  if analysis.rows.is_empty() {
    <h2><Icon name={icons.clipboard_paste}/>"Start with the posting"</h2>
    <p>"Paste it in, and your letter is checked against it as you write."</p>
    <button class="small" on.click={sidebar.write_in(:posting)}>"Add the posting"</button>
  } else if analysis.score == 100 {
    <h2><Icon name={icons.party_popper}/>"All covered"</h2>
    <p>"Every need has evidence behind it. Read it aloud once, and send it."</p>
  } else if desk.resume.is_blank() {
    <h2><Icon name={icons.file_user}/>"Let your résumé help"</h2>
    <p>"The line of it that covers the most will appear here."</p>
    <button class="small" on.click={sidebar.write_in(:resume)}>"Add your résumé"</button>
  } else {
    <h2><Icon name={icons.pen_line}/>"The rest is up to you"</h2>
    <p>"Your résumé has no more evidence for what’s left. Write your own, if you have some."</p>
  }
}
