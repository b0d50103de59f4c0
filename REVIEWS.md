# Reviews

## 2027-01-08, at b940818

I ran some 500 postings, letters and résumés through the rules, and 12,000 generated sets of them,
with no panic. In Chromium I tried inserting and undoing, correcting the checklist, synonyms, the same
line twice, editing an earlier letter, deleting letters, and a saved copy that was cut short. The
promised score, Ctrl+Z, corrections and erasing the résumé all held. A 5,000-word letter with 100 needs
and a 300-line résumé worked, at a second or two a step in the test build.

Each bug below was seen on the page. ⏎ is a line break and ␣ is a leading space. Unless a posting is
given, it's `- SQL⏎- Kafka`.

### Bugs, worst first

1. **A required skill vanishes before a list of choices.** The posting is
   `Requirements⏎- 3 years of Kafka and at least one of the following:⏎␣␣- Python⏎␣␣- R`, and the letter
   is "I cut costs by 30% with Python." An "and" needs both, so the need is Kafka and (Python or R), as
   it is when that's on one line, and the score is 0. The page lists only "Python or R", and says 100
   and "All covered".
2. **Waiving one thing deletes the requirement beside it.** The posting is
   `Requirements⏎- 3 years of SQL, degree not required⏎- Go`, and the letter is "I cut costs by 30% with
   Go." SQL is required, so the score is 50. The page lists only Go, and says 100 and "All covered". So
   it does for "SQL (certification not required)" and "You do not need to know Kafka, but you must know
   SQL".
3. **An indented heading is swallowed by the bullet above it.**
   - `Requirements⏎• SQL⏎␣Nice to have:⏎• Kafka` requires SQL and prefers Kafka, as it does without the
     one space. The page loses SQL and requires Kafka, so evidence of Kafka alone scores 100.
   - `␣␣Requirements⏎␣␣• SQL⏎␣␣Nice to have⏎␣␣• Kafka` comes out backwards: Kafka required, SQL preferred.
   - The résumé `␣␣EXPERIENCE⏎␣␣• Cut costs by 30%⏎␣␣SKILLS⏎␣␣SQL, Kafka` has no evidence of either skill.
     The page inserts "I cut costs by 30% SKILLS SQL, Kafka.", with no caution, and scores 100.
4. **A plain denial counts as having the skill,** which SPEC.md says never happens. Each of these
   denies Kafka within one sentence, by "not" or "never", and should earn nothing for it.
   - "My team used Kafka on 3 projects, but I never touched that code." It's Evidenced, for 50.
   - "I used SQL to cut costs by 30%, and although my team used Kafka, I never worked on that part of
     the system." It's Evidenced, for 100 and "All covered".
   - "I have not used SQL, my least favorite tool, or Kafka." It's Claimed.
   - "I have not yet worked with Apache⏎Kafka, but I learn fast." It's Claimed.
   - "I don't have 5 yrs. of Kafka, but I learn fast." and "I have never worked with J.P. Morgan's Kafka
     platform, but I learn fast." It's Claimed in both.
5. **A bullet that a PDF wrapped is cut in two,** if its second line starts with a number or a name.
   It should be read whole, as other wrapped lines are.
   - The résumé `• Built 12 SQL reports for the finance and operations teams, saving⏎$40,000 in a year`
     goes in as "I built 12 SQL reports for the finance and operations teams, saving.", with no caution.
   - `• Designed and built a streaming platform for the finance teams on Apache⏎Kafka that cut latency by 40%`
     is offered as "Kafka that cut latency by 40%".
   - The posting `Requirements⏎• At least three years of professional experience with SQL and Apache⏎Kafka⏎• Go`
     asks for "SQL and Apache" and Go, and Kafka is gone.
6. **A list of keywords earns full marks.** The résumé is "Skills: SQL, Kafka, distributed systems, Six
   Sigma". README.md says that such a list isn't quotable and earns nothing. The page offers it as
   "Covers 2 more needs", and inserting it gives 100 and "All covered". "Automated testing, SQL, Kafka,
   Six Sigma" does the same with no caution, as "I automated testing, SQL, Kafka, Six Sigma."
7. **Inserting garbles a true line, with no caution.**
   - "Built 9 SQL jobs for L.A. Unified School District" should only gain an "I" at its start, since
     README.md says that none follows an abbreviation. It goes in as "I built 9 SQL jobs for L.A. I
     unified School District." Likewise "…for the N.Y. Fed" ends in "the N.Y. I fed."
   - "Built 3 SQL apps and twice awarded the top prize" should go in as written, with the caution, as
     README.md's table says of a joined "awarded". It goes in as "I built 3 SQL apps and twice awarded
     the top prize.", which is the untruth that the ticket warns of.
8. **Preferred skills are listed as required,** and so count double. Kafka is preferred in each.
   - `Requirements⏎- SQL⏎⏎Nice to have⏎Experience with:⏎- Kafka⏎- Flink` requires all three.
   - `Required Qualifications⏎Experience:⏎- SQL⏎⏎Preferred Qualifications⏎Experience:⏎- Kafka` requires
     both, and so does `Requirements⏎- SQL⏎Not required but helpful:⏎- Kafka`.
   - Under "Requirements", "Kafka is a definite plus" requires "Kafka and definite". "Flink is a strong
     asset", "Go (bonus)" and "C.P.A. preferred" are required too.
9. **Repeating a keyword raises the score,** which SPEC.md says never happens, in a way that README.md's
   limits don't give. "My main strength as an analyst is writing SQL⏎Cut costs by 30% at Acme" scores
   16. With "writing SQL, SQL" it should score no more, and it scores 50.
10. **An abbreviation joins two sentences, or parts one.**
    - "I cut costs by 30% at Acme Inc." scores 0. Adding "Kafka is popular." should earn nothing, since
      it says nothing of her. It makes Kafka Evidenced, for 50.
    - "I cut costs by 30% with SQL in the U.S. Kafka is not my strength." should score 50. It scores 0,
      with SQL Denied.
    - The résumé "• Saved 40 hrs. per week with SQL" should be offered, as it is with "hours". The page
      says "Your résumé has no more evidence for what’s left".
11. **A new letter gets a résumé that she has since corrected.** Give letter A the résumé "• Built 90 SQL
    jobs", and start letter B with a posting. Go back to A, correct the 90 to 9, and press New letter.
    README.md promises her latest résumé. The new letter silently has the old one, and suggests "Built
    90 SQL jobs".
12. **The idiom "to a … degree" is taken for a result.** "I have used Kafka to a limited degree." has no
    amount, award or qualification, so it's a claim at best, for 16. It's Evidenced, for 50.
13. **"And" loses a numbered skill.** `Requirements⏎- Series 7 and 63` needs both licenses. The page
    lists only "Series 7", and "I earned my Series 7 license." scores 100.
14. **A skill's own name denies it.** With the posting `- Learning management systems`, "I specialize in
    learning management systems." is a claim. It's Denied.
15. **Paging through the suggestions goes wrong.**
    - The résumé `Acme⏎• Built 9 SQL jobs⏎Beta⏎• Built 9 SQL jobs⏎• Moved 40 services to Kafka` shows
      "1 of 3". Next should lead on to the Kafka line. It stays at "1 of 3" however often it's pressed.
    - With `- SQL⏎- Kafka⏎- Go` and the résumé `• Built 9 SQL jobs on Kafka⏎• Wrote 4 Go services`, press
      Next and then New letter, and paste `- SQL⏎- Kafka⏎- Go is a plus`. A new letter should suggest the
      line that covers two needs. It suggests the Go line, which covers one.
16. **A synonym is saved and then ignored.** With `Requirements⏎- Ability to react quickly` and "I triaged
    30 calls.", open the skill and add "triage" under "Also counts". It should become Evidenced, as
    other skills do. It stays Left out, and the box shows "react quickly" in place of "triage".

### For the owner to decide

README.md names these gaps. I tried each, and each could hurt her.

- **Too much credit.** "I cut costs by 30% with SQL, and Kafka is next on my list" scores 100. "I like
  Kafka. I have never used it" is a claim. "The team at Acme cut latency by 40% with Kafka", "I used
  SQL, and Acme raised $20M" and "I used Kafka in my 2nd job" are evidence. So is "Mentored by 3
  experts", of mentoring, and "I generated 300 sales leads", of leadership.
- **"In doubt it denies" wipes out ordinary evidence.** "I cut costs by 30% with SQL, and I am eager to
  learn more" denies SQL, and so does "…, which was no small feat". "I built 3 React apps, but I have
  not used React Native" denies React. "Achieved zero downtime across 40 Kafka clusters" denies Kafka.
- **An untrue "I", with no caution.** "Mentored in SQL by 3 experts" goes in as "I mentored in SQL by 3
  experts." "Cited in 40 papers on SQL" and "Managed Services Engineer, 3 SQL awards" get one too.
- **Needs that go missing without a word,** so that she can reach 100 without them: all that's below a
  line like "Our stack is Kafka", "AWS:" above a list, "IT", and a sentence with no cue.
- **Wrong priorities and choices.** Lines under an unknown heading such as "The icing" are required,
  lines below "Degree preferred" are preferred, and choices with no bullets are all required.
- **A repeat can undo a denial.** "I know SQL. I used Python as opposed to Kafka" scores 16, and with
  "as opposed SQL to" it scores 33.
- **Saved letters that can't be read look lost.** With the saved text cut short, the page opens on the
  example and says nothing. The browser keeps the old text, but the page offers no way to it.
