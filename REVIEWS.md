# Reviews

## 2027-01-08, at 0097cdb (after snags)

**No bug found.**

### What I tried

Unless it says otherwise, this was the built page in Chromium.

- **Every call that can be dealt.** That's 2,432 mixes of complaint, fault, caller and snag. I played
  each once, by the coach's route or by random presses, which included snagged checks, repeats and
  early or late visits. Readings, scores, the check that a comment names, visits, verdicts, mastery
  and the coach's route all matched a separate model. It shared only the machine's tables.
- **The draws.** In 6,000 deals on the page, about half had a snag for each caller and kind of case,
  and no snag was one that the rules forbid. In 200,000 deals by the rules alone, each fault had one
  49 to 51% of the time. So did 96 of 200 first cases.
- **Doing things twice.** Double clicks and taps on "Take the next call", with a check or a suspect
  arriving under the pointer, and Enter held on "Where next?". None made a second move.
- **Saved work.** A drill played on the page before snags; one cut short, and then put back; five that
  break a rule; storage that fills and is then freed; a frozen tab; and starting over while another
  tab has a past debrief open. With 22,000 cases, Progress opens in 1.6 s and a check takes 0.6 s.
- **Screens.** Widths from 320 to 1,920 pixels, dark mode, sorting past cases and searching the manual.

Not tried: a real phone, a screen reader or another browser.

### For the owner to decide

These are known or deliberate, so I don't count them as bugs, but they could hurt a trainee.

1. **A killed browser loses whole cases, with no warning.** README.md says "the last presses". I
   finished four cases in 40 seconds and killed Chromium, and all four were gone.
2. **Rolling back to the page before snags damages a drill for good,** as README.md warns. I mastered
   the pump filter by the ticket's case 1, and pressed one check on the old page. Back on today's
   page, that visit was Unjustified and the mastery was gone, with no warning. A drill that had a
   visit to a caller with a meter started over instead. A tab that was only left open on the old page
   did no harm, since it refused to save and said so.
3. **One unreadable case costs the whole drill.** The old text is kept in storage, but the page has
   no way to bring it back, and there's no export. Until the first press, each reload then deals a
   different case and snag.
4. **Most calls can still be worked from memory.** By my model, a snag changes the coach's route on
   50% of snagged calls for a caller who can look and listen, 24% for one who can run tests, and 18%
   for one who has a meter. That follows the ticket's rule, but may fall short of its aim.
5. **"Coming back" can make the answer likely.** With the pump filter due, it was the fault in 503 of
   729 "Leaks" calls. Sending it unproved still earns no mastery.
6. **A small laptop has to scroll once.** With 15 suspects, the last check ends 747 pixels down, so
   the tested 1366×768 is the page's own room, with no browser bars. In 650 pixels every suspect and
   check fits only after scrolling past the heading.
