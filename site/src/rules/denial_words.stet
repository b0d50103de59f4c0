// The English of denying a skill.
import ../text/patterns { pattern_list }
import ../text/word_lists { phrase_list, word_set }

// What she has of a skill.
const know_how = "background/experience/expertise/exposure/familiarity/grasp/knowledge/"
  + "proficiency/skill/skills/skillset/understanding"

const record = "{know_how}/career/cv/history/profile/repertoire/resume/résumé/toolbox/toolkit"

pub const know_how_words = word_set(know_how.replace("/", " "))

pub const negations = pattern_list("""
  not, no, never, none, neither, nor, nothing, without, zero, lack, lacks, lacked, lacking,
  am missing, barely, hardly, scarcely, rarely, seldom, unfamiliar, inexperienced, inexperience,
  unable, unqualified, untrained, unskilled, unacquainted, clueless, ignorant, yet to,
  new/newer/brand-new to/at, new/newer/brand-new for me, foreign to, unknown to, beyond me,
  outside my, outside of my, little/limited/minimal/scant {know_how}, know little, very little,
  is limited, 0 years, bad at, poor at, terrible at, weak, weakness, weakest, a/an/my/only gap,
  i struggle, i avoid, have avoided, failed to, forgotten, a/an beginner/novice/newbie,
  am a/an … beginner/newbie/newcomer/novice,
  far from, have little/limited/minimal, read about, heard of, heard about, lying,
  if i knew, if i had, have/had/but less/least {know_how}, and less familiar,
  thing/skill/tool/what missing from/in/on my … {record},
  am/feel/but/though/bit/little less/least familiar/comfortable/confident/experienced/proficient,
  am/feel less/least skilled/knowledgeable/versed/well-versed, am/feel less well versed,
  i/would/will/may/might/but need/require … training/coaching/instruction, need a little training,
  would benefit from training, i/would/will need to be trained/taught,
  i/would/will need … to ramp up, 0 {know_how}, a stranger to, i are strangers, alien to, i doubt,
  am/feel unaware/uncomfortable/illiterate
  """)

// These deny their subject, which comes before them.
pub const admissions = pattern_list("""
  is/are/be/remains/represents new/uncharted/unexplored/unknown ground/territory,
  is/are/be/represents a/an new/brand-new … for/to me, are new … for/to me, is/be a first for me,
  is/are missing/absent from/in/on my … {record}
  """)

// These do too, if they're said of her know-how, and not of downtime.
pub const low_ratings = pattern_list("""
  is/are/been/remains minimal/limited/thin/slight/scant/sparse/shallow/superficial/rudimentary,
  is/are/been/remains basic/light/modest/negligible/nil/nonexistent/non-existent/theoretical
  """)

// "Eager to gain" is a hope, though "used SQL to gain" isn't.
const wishing = "chance/eager/excited/hope/hoping/keen/like/love/opportunity/plan/ready/want"

// To hope for a skill is to say that she hasn't got it.
pub const hopes = pattern_list("""
  to learn, will learn, can learn, would learn, could learn, quickly learn, am learning,
  still learning, currently learning, to learning, in learning, on learning, about learning,
  started learning, pick up, up to speed, wish i, am studying, someday, love to work with,
  like to work with, {wishing} to acquire/explore/gain/master/study/try,
  i need to master, been/begun learning, process of learning, am getting started
  """)

// These are hopes if what she'd build is her know-how, and not a product.
pub const ambitions = pattern_list("""
  {wishing}/aim/intend/looking to build/develop/gain/get/grow,
  forward/interested to/in building/developing/gaining/getting/growing
  """)
pub const own_know_how = pattern_list("… {know_how}")
pub const products = phrase_list("customer experience, user experience, knowledge base")

// To have lacked these takes nothing from a deed, as in "I built it with no formal training".
pub const advantages = word_set("additional extra industry technical training")

// After a semicolon, these carry on the clause before it.
pub const instances = phrase_list("for example, for instance, e.g, such as, namely, including")

pub const topics =
  phrase_list("when it comes to, regarding, as for, as regards, in terms of, as far as")

// A gap or a beginner that follows one of these isn't her, as in "to close a gap".
pub const remedies = word_set("""
  address addressing bridge bridging close closing coaching fill filling from mentoring teaching
  """)

// To have had none of these is a boast, as in "with no downtime".
pub const mishaps = word_set("""
  accidents budget complaints defects delays downtime error errors failed help incident incidents
  loss lost missed missing outage outages
  """)

// These deny what follows them, and never what comes before.
pub const exceptions = phrase_list("""
  except, instead of, rather than, other than, apart from, aside from, everything but, anything but,
  all but, as opposed to, in place of, in lieu of, with the exception of, excluding, excl, minus,
  sans
  """)

// These are more often said of money, as in "$2M excluding tax", unless a skill comes next.
pub const deductions = word_set("excl excluding minus")

pub const harmless = phrase_list("""
  not only, not just, not merely, not least, not to mention, no stranger, no doubt, no fewer,
  no less, no more than, no matter, no problem, no trouble, can not wait, not hesitate, not afraid,
  second to none, without a doubt, without fail, nothing but, to zero, from zero, not new to
  """)

pub const subjects = word_set("i my we")
pub const be_verbs = word_set("are has is remains was were")

pub const helping_verbs =
  word_set("am are be been being can did do does feel had has have is remain was were will would")

pub const relatives = phrase_list("which i, something i, where i")
pub const pronouns = word_set("either it latter them these those")

// A denial that's followed only by these, by qualifiers and by words for know-how has no object of
// its own, as in "I have no direct experience yet".
pub const vague_words = word_set("""
  a all an any area as at been before chance claim date done ever expert familiar had hands have in
  job know learned lot me moment myself of on one opportunity or point present quickly so something
  soon speak technology that the there this though to tool tools touched tried use used with work
  worked yet
  """)
