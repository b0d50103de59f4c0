# Reviews

## 2027-01-08, at b940818

I ran some 500 postings, letters and résumés through the rules, and 12,000 generated sets of them,
with no panic. In Chromium I tried inserting and undoing, correcting the checklist, synonyms, the same
line twice, editing an earlier letter, deleting letters, and a saved copy that was cut short. The
promised score, Ctrl+Z, corrections and erasing the résumé all held. A 5,000-word letter with 100 needs
and a 300-line résumé worked, at a second or two a step in the test build.

Each bug below was seen on the page. ⏎ is a line break and ␣ is a leading space. Unless a posting is
given, it's `- SQL⏎- Kafka`.

### Bugs, worst first

1. **A required skill vanishes before a list of choices.** The posting is
   `Requirements⏎- 3 years of Kafka and at least one of the following:⏎␣␣- Python⏎␣␣- R`, and the letter
   is "I cut costs by 30% with Python." An "and" needs both, so the need is Kafka and (Python or R), as
   it is when that's on one line, and the score is 0. The page lists only "Python or R", and says 100
   and "All covered".
2. **Waiving one thing deletes the requirement beside it.** The posting is
   `Requirements⏎- 3 years of SQL, degree not required⏎- Go`, and the letter is "I cut costs by 30% with
   Go." SQL is required, so the score is 50. The page lists only Go, and says 100 and "All covered". So
   it does for "SQL (certification not required)" and "You do not need to know Kafka, but you must know
   SQL".
3. **An indented heading is swallowed by the bullet above it.**
   - `Requirements⏎• SQL⏎␣Nice to have:⏎• Kafka` requires SQL and prefers Kafka, as it does without the
     one space. The page loses SQL and requires Kafka, so evidence of Kafka alone scores 100.
   - `␣␣Requirements⏎␣␣• SQL⏎␣␣Nice to have⏎␣␣• Kafka` comes out backwards: Kafka required, SQL preferred.
   - The résumé `␣␣EXPERIENCE⏎␣␣• Cut costs by 30%⏎␣␣SKILLS⏎␣␣SQL, Kafka` has no evidence of either skill.
     The page inserts "I cut costs by 30% SKILLS SQL, Kafka.", with no caution, and scores 100.
4. **A plain denial counts as having the skill,** which SPEC.md says never happens. Each of these
   denies Kafka within one sentence, by "not" or "never", and should earn nothing for it.
   - "My team used Kafka on 3 projects, but I never touched that code." It's Evidenced, for 50.
   - "I used SQL to cut costs by 30%, and although my team used Kafka, I never worked on that part of
     the system." It's Evidenced, for 100 and "All covered".
   - "I have not used SQL, my least favorite tool, or Kafka." It's Claimed.
   - "I have not yet worked with Apache⏎Kafka, but I learn fast." It's Claimed.
   - "I don't have 5 yrs. of Kafka, but I learn fast." and "I have never worked with J.P. Morgan's Kafka
     platform, but I learn fast." It's Claimed in both.
5. **A bullet that a PDF wrapped is cut in two,** if its second line starts with a number or a name.
   It should be read whole, as other wrapped lines are.
   - The résumé `• Built 12 SQL reports for the finance and operations teams, saving⏎$40,000 in a year`
     goes in as "I built 12 SQL reports for the finance and operations teams, saving.", with no caution.
   - `• Designed and built a streaming platform for the finance teams on Apache⏎Kafka that cut latency by 40%`
     is offered as "Kafka that cut latency by 40%".
   - The posting `Requirements⏎• At least three years of professional experience with SQL and Apache⏎Kafka⏎• Go`
     asks for "SQL and Apache" and Go, and Kafka is gone.
6. **A list of keywords earns full marks.** The résumé is "Skills: SQL, Kafka, distributed systems, Six
   Sigma". README.md says that such a list isn't quotable and earns nothing. The page offers it as
   "Covers 2 more needs", and inserting it gives 100 and "All covered". "Automated testing, SQL, Kafka,
   Six Sigma" does the same with no caution, as "I automated testing, SQL, Kafka, Six Sigma."
7. **Inserting garbles a true line, with no caution.**
   - "Built 9 SQL jobs for L.A. Unified School District" should only gain an "I" at its start, since
     README.md says that none follows an abbreviation. It goes in as "I built 9 SQL jobs for L.A. I
     unified School District." Likewise "…for the N.Y. Fed" ends in "the N.Y. I fed."
   - "Built 3 SQL apps and twice awarded the top prize" should go in as written, with the caution, as
     README.md's table says of a joined "awarded". It goes in as "I built 3 SQL apps and twice awarded
     the top prize.", which is the untruth that the ticket warns of.
8. **Preferred skills are listed as required,** and so count double. Kafka is preferred in each.
   - `Requirements⏎- SQL⏎⏎Nice to have⏎Experience with:⏎- Kafka⏎- Flink` requires all three.
   - `Required Qualifications⏎Experience:⏎- SQL⏎⏎Preferred Qualifications⏎Experience:⏎- Kafka` requires
     both, and so does `Requirements⏎- SQL⏎Not required but helpful:⏎- Kafka`.
   - Under "Requirements", "Kafka is a definite plus" requires "Kafka and definite". "Flink is a strong
     asset", "Go (bonus)" and "C.P.A. preferred" are required too.
9. **Repeating a keyword raises the score,** which SPEC.md says never happens, in a way that README.md's
   limits don't give. "My main strength as an analyst is writing SQL⏎Cut costs by 30% at Acme" scores
   16. With "writing SQL, SQL" it should score no more, and it scores 50.
10. **An abbreviation joins two sentences, or parts one.**
    - "I cut costs by 30% at Acme Inc." scores 0. Adding "Kafka is popular." should earn nothing, since
      it says nothing of her. It makes Kafka Evidenced, for 50.
    - "I cut costs by 30% with SQL in the U.S. Kafka is not my strength." should score 50. It scores 0,
      with SQL Denied.
    - The résumé "• Saved 40 hrs. per week with SQL" should be offered, as it is with "hours". The page
      says "Your résumé has no more evidence for what’s left".
11. **A new letter gets a résumé that she has since corrected.** Give letter A the résumé "• Built 90 SQL
    jobs", and start letter B with a posting. Go back to A, correct the 90 to 9, and press New letter.
    README.md promises her latest résumé. The new letter silently has the old one, and suggests "Built
    90 SQL jobs".
12. **The idiom "to a … degree" is taken for a result.** "I have used Kafka to a limited degree." has no
    amount, award or qualification, so it's a claim at best, for 16. It's Evidenced, for 50.
13. **"And" loses a numbered skill.** `Requirements⏎- Series 7 and 63` needs both licenses. The page
    lists only "Series 7", and "I earned my Series 7 license." scores 100.
14. **A skill's own name denies it.** With the posting `- Learning management systems`, "I specialize in
    learning management systems." is a claim. It's Denied.
15. **Paging through the suggestions goes wrong.**
    - The résumé `Acme⏎• Built 9 SQL jobs⏎Beta⏎• Built 9 SQL jobs⏎• Moved 40 services to Kafka` shows
      "1 of 3". Next should lead on to the Kafka line. It stays at "1 of 3" however often it's pressed.
    - With `- SQL⏎- Kafka⏎- Go` and the résumé `• Built 9 SQL jobs on Kafka⏎• Wrote 4 Go services`, press
      Next and then New letter, and paste `- SQL⏎- Kafka⏎- Go is a plus`. A new letter should suggest the
      line that covers two needs. It suggests the Go line, which covers one.
16. **A synonym is saved and then ignored.** With `Requirements⏎- Ability to react quickly` and "I triaged
    30 calls.", open the skill and add "triage" under "Also counts". It should become Evidenced, as
    other skills do. It stays Left out, and the box shows "react quickly" in place of "triage".

### For the owner to decide

README.md names these gaps. I tried each, and each could hurt her.

- **Too much credit.** "I cut costs by 30% with SQL, and Kafka is next on my list" scores 100. "I like
  Kafka. I have never used it" is a claim. "The team at Acme cut latency by 40% with Kafka", "I used
  SQL, and Acme raised $20M" and "I used Kafka in my 2nd job" are evidence. So is "Mentored by 3
  experts", of mentoring, and "I generated 300 sales leads", of leadership.
- **"In doubt it denies" wipes out ordinary evidence.** "I cut costs by 30% with SQL, and I am eager to
  learn more" denies SQL, and so does "…, which was no small feat". "I built 3 React apps, but I have
  not used React Native" denies React. "Achieved zero downtime across 40 Kafka clusters" denies Kafka.
- **An untrue "I", with no caution.** "Mentored in SQL by 3 experts" goes in as "I mentored in SQL by 3
  experts." "Cited in 40 papers on SQL" and "Managed Services Engineer, 3 SQL awards" get one too.
- **Needs that go missing without a word,** so that she can reach 100 without them: all that's below a
  line like "Our stack is Kafka", "AWS:" above a list, "IT", and a sentence with no cue.
- **Wrong priorities and choices.** Lines under an unknown heading such as "The icing" are required,
  lines below "Degree preferred" are preferred, and choices with no bullets are all required.
- **A repeat can undo a denial.** "I know SQL. I used Python as opposed to Kafka" scores 16, and with
  "as opposed SQL to" it scores 33.
- **Saved letters that can't be read look lost.** With the saved text cut short, the page opens on the
  example and says nothing. The browser keeps the old text, but the page offers no way to it.

## 2027-01-08, second review, at d9722f5

The code is the same as above, and none of those bugs is repeated here. I ran some 450 more postings,
letters and résumés through the rules: other headings and list markers, degrees and licenses, plurals,
ways to write an amount, and pasted Markdown and odd spaces. In Chromium I tried inserting with text
selected, undoing and redoing two insertions, deleting two letters in a row, deleting a letter from a
second tab, storage that fills and then frees, and a phone's width. Those held, and nothing panicked.
The work on a single sentence grew in step with its length, up to about 1,200 words.

Each bug below was seen on the page in Chromium. ⏎ is a line break. Unless a posting is given, it's
`- SQL⏎- Kafka`. "The SQL letter" is "I cut costs by 30% with SQL."

### Bugs, worst first

1. **"At least one year" turns a list of requirements into a choice.** The posting is
   `Requirements⏎At least one year of experience in all of the following:⏎- SQL⏎- Kafka`. Both are needed,
   so the SQL letter scores 50. The page lists "SQL or Kafka", and says 100 and "All covered". So it does
   under "At least one year of experience with:", though not with "two years", and under "Join one of
   our teams if you have:".
2. **The whole required section goes missing.** The posting is
   `Responsibilities⏎- Build pipelines⏎⏎Position Requirements⏎- SQL⏎- Kafka⏎⏎Nice to have⏎- Go`, and the
   letter is "I cut costs by 30% with Go." It should score 20, as it does under plain "Requirements".
   README.md says that an unknown heading begins the needs if nothing would otherwise be required. The
   page requires nothing, and says 100 and "All covered". So it does with "Your background" as that
   heading, and for `What you offer⏎- SQL⏎- Kafka⏎Nice to have⏎- Go`.
3. **Saying that she lacks a degree or a license is evidence of having it.** SPEC.md says that a denial
   never counts. Each of these should earn nothing, and scores 100 and "All covered".
   - For `- Bachelor's degree`: "I started a bachelor's degree, but I did not graduate." and "I dropped
     out of my bachelor's degree."
   - For `- CPA license`: "I failed the exam for my CPA license." and "I started studying for my CPA
     license." The note gives "failed" as the action, and "license" as the result.
4. **A line is inserted into the middle of her sentence.** The letter is "I used SQL at J.P. Morgan for
   years.", and the résumé is "• Moved 40 services to Kafka". Reload, and press Insert. README.md says
   that a line never splits her sentences, so it should follow "years." She gets "I used SQL at J.P. I
   moved 40 services to Kafka. Morgan for years.", with no caution. "Dr. Jane Q. Smith" and "Yahoo!"
   split her sentence too.
5. **Required skills vanish for what they're about, or how they're numbered.** The SQL letter should
   score 50 or less on each of these. The page lists only SQL, and says 100 and "All covered".
   - `Requirements⏎- SQL⏎You must have experience with these compensation tools:⏎- ADP⏎- Workday`. With
     "payroll tools" all three are listed.
   - After `Requirements⏎- SQL`, any of the bullets "Knowledge of equal opportunity law and Excel",
     "Experience with visa sponsorship and immigration law" and "Our ideal candidate knows Kafka".
   - `Requirements⏎i. SQL⏎ii. Kafka⏎iii. Go`.
6. **More denials count as having the skill.** Each should earn nothing for Kafka.
   - "I have completed 0 projects in Kafka." is Evidenced, with "0" as its result. With "zero" it earns
     nothing. "I have used SQL for 3 projects and Kafka for 0." scores 100.
   - "Had I used Kafka, I would have cut costs by 30%." is Evidenced.
   - "I have never used SQL; Kafka; or Go.", "I don't think, at this point, I know Kafka." and
     `I have never:⏎- used SQL⏎- built a Kafka app` are Claimed.
7. **A need loses the word that says what it is.** Each of these is one bullet under "Requirements", and
   its letter should score 0. Each scores 100.
   - "Class A CDL" is listed as "Class and CDL", and met by "I earned my Class B CDL license."
   - "Asset management" is listed as "management", and met by "I managed 3 interns."
   - "Operating room experience" is listed as "room", and met by "I cleaned 30 rooms."
   - "Visual Basic" is listed as "Visual", and met by "I designed 30 visuals."
8. **A résumé bullet swallows the line below it.** The résumé is
   `• Cut costs by 30% on a system that the teams depend on⏎Kafka Developer, Acme`. The second line is the
   next job's title, so there's no evidence of Kafka to offer. The page inserts "I cut costs by 30% on a
   system that the teams depend on Kafka Developer, Acme.", with no caution, and scores 50. A heading
   goes the same way: "I built 9 SQL jobs that the whole team now depends on Skills."
9. **Plain evidence is only a claim.** Each has an action and a result, so it should score 50. Each
   scores 16.
   - The note says "give a number" of "I saved USD 40,000 with SQL.", "I saved Acme 40,000 dollars with
     SQL." and "I trained 2000 people in SQL." With 1900 people it's evidence.
   - It says "say what you did" of "I was able to cut costs by 30% with SQL.", "I use SQL to cut costs by
     30%.", "I first built 3 SQL apps." and "I hit 120% of quota with SQL." The page itself writes that
     last one, when it inserts "• Hit 120% of quota with SQL" as her deed.
10. **A preferred skill takes the required ones with it.** `Requirements⏎- SQL and Kafka, with Go a plus`
    requires SQL and Kafka and prefers Go, so "I built 3 apps in SQL and Kafka." scores 66. The page has
    one preferred need, "SQL and Kafka and Go", and scores 0. "Kafka (preferred) and SQL" is one preferred
    need too.
11. **A letter that meets the posting scores 0.** Each is under "Requirements", and should score 100.
    - "Either SQL or both Kafka and Go" is listed as "(SQL or Kafka) and Go", so the SQL letter fails it.
    - "At least two of SQL, Kafka and Go" asks for all three, so "I built 3 apps in SQL and Go." fails it.
    - "SQL | Kafka | Go" is one skill, which a sentence of evidence for each doesn't meet.
    - "SQL, but not Oracle" is listed as "SQL and Oracle", so the SQL letter fails it.
12. **What the posting doesn't ask for is required.** Kafka is required in
    `Requirements⏎- SQL⏎You do not need:⏎- Kafka` and by the bullet "Kafka is not mandatory", so the SQL
    letter scores 50 and not 100. `Requirements⏎A. SQL⏎B. Kafka⏎C. Go` has five needs, with "B" and "C".
13. **The quote isn't word for word, or goes in garbled.**
    - "• -15% churn, delivered with SQL" is quoted and inserted as "15% churn, …", which turns a fall
      into a level. "• #1 of 40 SQL analysts, won 3 awards" becomes "1 of 40 SQL analysts, …".
    - With no caution, `• **Built** 9 SQL jobs` goes in as `I built** 9 SQL jobs.`, and "• Built 9 SQL
      jobs;" as "I built 9 SQL jobs;." With a no-break space after its full stop, the line ends in
      "jobs. ." Each should be a clean sentence, or have the caution.
14. **A skill isn't found in its plural, or in lower case before "to".** Each should be Evidenced, and is
    Left out: `- GPU` by "I tuned 300 GPUs.", `- SKU management` by "I managed 300 SKUs.", and
    `- Menu planning` by "I planned 30 menus." So is `- Excel` by "I used excel to cut costs by 30%.",
    though "…with excel." is evidence.
15. **A date or a length of service is a result,** which README.md rules out. "I used Kafka for half a
    year.", "…for two semesters." and "…from 03/19 to 05/22." are claims, for 16. Each is Evidenced, for 50.
16. **The synonym "IT" is saved and does nothing.** With `- Information technology` and "I cut IT costs by
    30%.", open the skill and add "IT" under "Also counts". It should become Evidenced. The box shows
    "IT", and the skill stays Left out. So it is with "OR" for an operating room.
17. **A new letter inherits a skill that was set aside.** With `- SQL and Kafka` and no letter yet, set
    Kafka aside, clear the posting, and press New letter. Paste `- Kafka⏎- Go`, and write "I built 3 Go
    apps." A new letter starts clean, so it should score 50. Kafka is still under "Set aside", and the
    page says 100 and "All covered".

### For the owner to decide

README.md names these gaps, and each could hurt her.

- **A word in the wrong sense earns full marks.** A master's degree is evidenced by "I mastered SQL in 3
  weeks." and "I led 3 teams as Scrum Master." So is C by "I raised $20M in a Series C.", and time
  management by "I managed 3 part-time staff."
- **The starter synonyms add to that.** "I prepared 500 ml samples." is evidence of machine learning, "I
  scaled Kafka to 40 nodes." of Node.js, and "I worked as a BA on 3 projects." of a bachelor's degree.
- **A skill that's also a heading hides the rest.** `Requirements⏎SQL⏎Compensation and benefits⏎Payroll⏎Excel`
  asks only for SQL, so she reaches 100 without the other three.
- **An "I" breaks a sentence, with no caution.** She gets "I optimized SQL queries reduced load time by
  40%." and "I built 9 SQL jobs and maintains them."
