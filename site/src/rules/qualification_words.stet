// The English of falling short of a qualification, and of gaining one.
import ../text/patterns { pattern_list }
import ../text/word_lists { word_set }

pub const exams = word_set("exam examination examinations exams")

// These don't say which qualification is meant.
pub const kinds = word_set("""
  certificate certificates certification certifications credential degree degrees diploma licence
  licences license licenses licensure qualification
  """)

pub const titles = word_set("""
  b.a b.s b.sc ba bachelor bachelors bs bsc bsn c.p.a cdl cfa cissp cma cpa doctorate ged m.a m.b.a
  m.s m.sc masters mba msc ph.d phd pmp rn
  """)

// Before one of these, such a word only describes something else, as in "a CPA firm".
pub const other_things = word_set("""
  audit audits business career checks experience fees firm job jobs management practice reports
  server servers team
  """)

// These end a name, as little words do.
pub const breaks = word_set("""
  after alongside because before despite during once since then toward towards until using
  """)

const parts = "classes/courses/coursework/credit/credits/half/modules/most/part/parts/section/"
  + "sections/semester/semesters/some/term/terms/year/years"

// These may come before a name, as in "toward the first half of my degree".
pub const lead_ins = word_set("""
  a an first for four from in my of on requirements the three through two {parts.replace("/", " ")}
  """)

// These fall short of a qualification that's named next.
pub const steps = pattern_list("""
  start/started/starting/began/begun, toward/towards, studying/studied/preparing/prepared for,
  pursue/pursued/pursuing, enrolled/enroled/enrolling, work/worked/working on,
  am/currently completing/doing/earning/finishing/getting/taking, attempted, attempting,
  applied/applying/candidate/eligible/registered for, halfway/midway/partway, short/shy of,
  away from, am in … semester/term/year, left, quit, abandoned, discontinued, stopped, paused,
  deferred, gave up, unfinished, incomplete, partial, pending, passed one/two/three/1/2/3 of,
  completed/did/done/finished/passed/taken/took … {parts} for/in/of
  """)

// These only do if it's an exam, since to take a degree is to gain it.
pub const sittings = word_set("sat sitting taken took")

const finish = "complete/earn/finish/get/graduate/obtain/pass/receive"
const finished = "completed/earned/finished/graduated/obtained/passed/received"
const finishing = "completing/earning/finishing/graduating/passing"

// These may also be about one that's named elsewhere in the sentence.
pub const stops = pattern_list("""
  dropped out of … before {finishing}, dropped/left/quit … before {finishing},
  drop/dropped/dropping/flunked out, withdrew/withdrawn, failed/unable/yet to {finish},
  failed/failing/flunked, not/never {finish}/{finished}, not yet {finished},
  not/never able/manage/managed to {finish}, without {finishing},
  almost/nearly/partially/partly {finished}, will/would {finish}, will/would have {finished},
  about/due/expect/expecting/hope/hoping/intend/plan/planning/track to {finish}, am graduating
  """)

// These are said of one that has just been named, as in "my degree is in progress".
pub const states = pattern_list("""
  unfinished, incomplete, pending, expected, ongoing, underway, in progress, on hold, candidate,
  student, dropout, halfway
  """)

pub const gains = word_set("{finished}/{finishing}/hold".replace("/", " "))

// After one of these, a verb has no object of its own, as in "I passed it" and "I passed in May".
pub const no_objects = word_set("""
  after again and at because before but by college course due early for from in it last of on once
  program programme school studies there this to twice university with within yet
  """)
