// The English of job postings.
import ../text/word_lists { phrase_list, word_set }

// Words that surround a skill without naming one.
pub const padding = word_set("""
  ability able active advanced advantage advantageous applicant applicants appreciated area areas
  asset audience audiences background basic beneficial big bonus bring candidate candidates capable
  clean clear clearly closely comfort comfortable command comparable competence complex concepts
  confident current deep deeply degree demonstrable demonstrated desirable desired discipline e.g
  effective effectively eg environment environments equivalent especially essential etc example
  excellent exceptional experience experienced expert expertise exposure extensive familiar
  familiarity fast-paced field fields findings five fluency fluent following four framework
  frameworks fundamentals good grasp great hands-on helpful high high-quality highly hold huge i.e
  ideal ideally ideas include includes including interest junior know knowledge knows language
  languages large large-scale least level like looking love maintainable mandatory methodologies
  methodology methods minimum modern months multiple necessary need needed needs new nice
  nice-to-have non-technical optional oral outstanding particularly passion passionate platform
  platforms plus points possess practical practices prefer preferably preferred previous principles
  prior professional proficiency proficient proven related relevant reliable require required
  requirement requires robust role scalable seeking setting settings several significant similar
  skill skilled skills solid someone strong strongly successful such superb techniques technologies
  thorough three tool tools understand understanding use used using valid variety various verbal
  willing willingness work worked working written year years yrs
  """)

pub const padding_phrases = phrase_list("""
  track record, best practices, at scale, in production, quantitative field, technical field,
  technical and non-technical, to join, our team, is welcome, are welcome, part of, care about,
  care deeply, junior engineers, other engineers, junior staff, team members, along with,
  together with, in addition to, no less than, no fewer than, ( written and spoken ),
  ( spoken and written ), : written and spoken, : spoken and written
  """)

// These name a skill, although some of their words are little or are padding.
pub const fixed_names = phrase_list("""
  active directory, active listening, attention to detail, basic life support, big data,
  social work, college degree, university degree, advanced degree, field service, food and beverage,
  health and safety, infrastructure as code, large language models, natural language processing,
  point of sale, profit and loss, research and development, ruby on rails, sign language,
  microsoft office, microsoft teams, deep learning, high availability, user experience
  """)

// A number after one of these is part of the name, as in "ISO 9001".
pub const numbered = word_set("iso microsoft office osha series soc")

pub const empty_verbs = word_set("""
  apply applying build building built conduct conducting create creating deliver delivering
  designing develop developing drive ensure ensuring handle handling implement implementing maintain
  maintaining make making operate operating own owning perform performing provide providing run
  running thrive
  """)
pub const making_verbs = word_set("deploying shipping write writing")

// People say "Excel", where a posting says "Microsoft Excel".
pub const vendors = word_set("adobe apache microsoft ms")

const example_words = "such as, like, e.g, eg, for example"
pub const example_cues = phrase_list("{example_words}, (")

// Brackets that hold one of these give examples, even if they have an "and" or an "or".
pub const example_signs = phrase_list("{example_words}, for instance")

pub const choice_cues = phrase_list("one of, any of, one or more, at least one")
pub const open_ends = word_set("another comparable equivalent other related similar")
