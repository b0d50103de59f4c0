// Tells what she says of herself from what she says of the employer.
import ../text/tokens { Token, phrase_at }
import ../text/word_lists { phrase_list }

const herself = phrase_list("i, me, my, we, our, having")

const employer = phrase_list("""
  you, your, applying for, apply for, application for, interest in, interested in, curious about,
  the posting, this role, the role, this job, the job, this position, the position
  """)

pub fn speaks_of_herself(words: [Token]) -> Bool { tokens.has_phrase(words, herself) }

// "Your Kafka platform" claims nothing. It goes by whoever was spoken of last before `place`.
pub fn is_about_employer(words: [Token], place: Int) -> Bool {
  for at in reverse 0..place {
    if phrase_at(words, at, herself) is not none { return false }
    if phrase_at(words, at, employer) is not none { return true }
  }

  false
}
