// The English of denying a skill.
import ../text/word_lists { phrase_list, word_set }

pub const negations = phrase_list("""
  not, no, never, none, neither, nor, nothing, without, zero, lack, lacks, lacked, lacking,
  am missing, barely, hardly, scarcely, rarely, seldom, unfamiliar, inexperienced, inexperience,
  unable, unqualified, untrained, unskilled, unacquainted, clueless, ignorant, yet to, new to,
  new at, new for me, foreign to, unknown to, beyond me, outside my, outside of my,
  little experience, limited experience, minimal experience, little knowledge, limited knowledge,
  little exposure, limited exposure, know little, very little, is limited, 0 years, bad at, poor at,
  terrible at, weak, weakness, weakest, a gap, my gap, only gap, i struggle, i avoid, have avoided,
  failed to, forgotten, a beginner, a novice, far from, have little, have limited, have minimal,
  read about, heard of, heard about, lying, if i knew, if i had
  """)

// To hope for a skill is to say that she hasn't got it.
pub const hopes = phrase_list("""
  to learn, will learn, can learn, would learn, could learn, quickly learn, am learning,
  still learning, currently learning, to learning, in learning, on learning, about learning,
  started learning, pick up, up to speed, wish i, am studying, someday, love to work with,
  like to work with
  """)

// "Eager to gain" is a hope, though "used SQL to gain" isn't.
pub const wishing_words =
  word_set("chance eager excited hope hoping keen like love opportunity plan ready want")

pub const wishes = phrase_list("to acquire, to explore, to gain, to master, to study, to try")

// To have had none of these is a boast, as in "with no downtime".
pub const mishaps = word_set("""
  accidents budget complaints defects delays downtime error errors failed help incident incidents
  loss lost missed missing outage outages
  """)

// These deny what follows them, and never what comes before.
pub const exceptions = phrase_list("""
  except, instead of, rather than, other than, apart from, aside from, everything but, anything but,
  all but
  """)

pub const harmless = phrase_list("""
  not only, not just, not merely, not least, not to mention, no stranger, no doubt, no fewer,
  no less, no more than, no matter, no problem, no trouble, can not wait, not hesitate, not afraid,
  second to none, without a doubt, without fail, nothing but, to zero, from zero, not new to
  """)

pub const subjects = word_set("i my we")
pub const be_verbs = word_set("are has is remains was were")
pub const relatives = phrase_list("which i, something i, where i")
pub const pronouns = word_set("either it latter them these those")

// A denial that's followed only by these has no object of its own, as in "I have no experience".
pub const vague_words = word_set("""
  a actually all an any area at background been before chance directly done ever experience expert
  expertise exposure familiar far had hands-on have in job know knowledge learned me much myself of
  on one opportunity practical prior production professional professionally quickly real really so
  something soon that the there this though to tool tools touched tried use used with work worked
  yet
  """)
