# Reviews

## 2027-01-08, at 2d5f75f (a second look)

**One bug found.** This was the released page in Chromium, tried where the review below didn't look.

### Bug: on a small laptop, "Where next?" can light up the wrong check

**Input.** Use a mouse, in a window with 1366×650 pixels for the page, which is about what a 1366×768
laptop leaves. Run this in the console and reload. It's "Never finishes", with a caller who can look
and listen. From the top of the page, click "Where next?" and leave the mouse where it is.

    localStorage.drill = '{"history":[],"open":{"symptom":"stalls","fault":"inlet_hose","purpose":"practice","caller":"looks","checks":[],"was_coached":false,"crossed_off":[]},"has_coach":true}'

**Right answer.** Soap drawer lights up, as it does at 1366×768. README.md says that the coach's advice
is a visit if one would be justified, and otherwise a check that's on offer and scores 100.

**What it did.** The page scrolled, and the only check lit was **Motor supply, "Needs a technician"**.
The note, the forecasts and the probe were all for Motor supply too, and Soap drawer had no mark, not
even a focus ring. I booked the technician that this seemed to call for, and got "Visit: Unjustified".
Soap drawer lights up only once the mouse is moved off the checks, and nothing says to do that.

The wrong check can also be one that's on offer. At 1280×585, with `"caller":"has_meter"`, it lit Motor
winding in place of Spin test. Pressing that scored Narrow · 22, with the comment "On average, “Spin
test” rules out more."

**How often.** I asked for each of the 170 hints on the coach's routes with no snag, from the top of
the page. Of those, 24 open a case, one for each complaint and caller.

| Room for the page | Wrong, of all 170 | Wrong, of the 24 |
|-|-|-|
| 1366×768 | 0 | 0 |
| 1366×650 | 2 | 2 |
| 1280×585, about a 1080p laptop at 150% | 24 | 9 |

It also happened at 1024×700. With emulated touch, all six hints that I tried were right.

### What else I tried

None of this went wrong.

- **Two whole courses,** from a new drill to "19 of 19 mastered", with some guesses along the way. They
  took 24 and 28 cases, and left nothing waiting to come back.
- **Other ways in.** A case, its past debrief and "Start over" by keyboard alone; the names and
  descriptions that a call gives a screen reader; text at 150%; a window the size of a laptop's at 200%
  zoom; and an emulated phone on its side.
- **Doing things twice.** A double click on "Where next?" as it scrolls made no check. A double tap on
  "Start over", with "Erase" arriving under the finger, erased nothing, and nor did holding Enter.
- **Saved work.** With storage blocked, the page warns and plays on. Coming back by the Back button,
  after another tab had moved on, showed the latest drill.
- **Past cases.** With 130 sorted by score over six pages, each was listed once and in order, and a
  link on each page opened its own debrief.

Not tried: a real phone, a real screen reader or another browser.

### For the owner to decide

README.md names these gaps, so I don't count them as bugs. The six points below still stand.

1. **In high contrast mode, the chosen suspect's name can't be read.** With forced colors emulated, it's
   white on cream, or black on dark brown. The "Send" button still names it. The route chart also loses
   its lines, but keeps its crosses.
2. **The drum can stand still while the reading says that it moved.** With the dampers hidden, press
   Turn the drum and then Spin test. That reads "The drum starts, and then gives up", but the drawing
   doesn't move, as for "Still". It does move when Spin test comes first. The words are right.
3. **Two tabs that press at the same instant lose one press,** 20 times out of 20. Both then show the
   same drill. It took a script to do, so a trainee is unlikely to meet it.

## 2027-01-08, at 0097cdb (after snags)

**No bug found.**

### What I tried

Unless it says otherwise, this was the built page in Chromium.

- **Every call that can be dealt.** That's 2,432 mixes of complaint, fault, caller and snag. I played
  each once, by the coach's route or by random presses, which included snagged checks, repeats and
  early or late visits. Readings, scores, the check that a comment names, visits, verdicts, mastery
  and the coach's route all matched a separate model. It shared only the machine's tables.
- **The draws.** In 6,000 deals on the page, about half had a snag for each caller and kind of case,
  and no snag was one that the rules forbid. In 200,000 deals by the rules alone, each fault had one
  49 to 51% of the time. So did 96 of 200 first cases.
- **Doing things twice.** Double clicks and taps on "Take the next call", with a check or a suspect
  arriving under the pointer, and Enter held on "Where next?". None made a second move.
- **Saved work.** A drill played on the page before snags; one cut short, and then put back; five that
  break a rule; storage that fills and is then freed; a frozen tab; and starting over while another
  tab has a past debrief open. With 22,000 cases, Progress opens in 1.6 s and a check takes 0.6 s.
- **Screens.** Widths from 320 to 1,920 pixels, dark mode, sorting past cases and searching the manual.

Not tried: a real phone, a screen reader or another browser.

### For the owner to decide

These are known or deliberate, so I don't count them as bugs, but they could hurt a trainee.

1. **A killed browser loses whole cases, with no warning.** README.md says "the last presses". I
   finished four cases in 40 seconds and killed Chromium, and all four were gone.
2. **Rolling back to the page before snags damages a drill for good,** as README.md warns. I mastered
   the pump filter by the ticket's case 1, and pressed one check on the old page. Back on today's
   page, that visit was Unjustified and the mastery was gone, with no warning. A drill that had a
   visit to a caller with a meter started over instead. A tab that was only left open on the old page
   did no harm, since it refused to save and said so.
3. **One unreadable case costs the whole drill.** The old text is kept in storage, but the page has
   no way to bring it back, and there's no export. Until the first press, each reload then deals a
   different case and snag.
4. **Most calls can still be worked from memory.** By my model, a snag changes the coach's route on
   50% of snagged calls for a caller who can look and listen, 24% for one who can run tests, and 18%
   for one who has a meter. That follows the ticket's rule, but may fall short of its aim.
5. **"Coming back" can make the answer likely.** With the pump filter due, it was the fault in 503 of
   729 "Leaks" calls. Sending it unproved still earns no mastery.
6. **A small laptop has to scroll once.** With 15 suspects, the last check ends 747 pixels down, so
   the tested 1366×768 is the page's own room, with no browser bars. In 650 pixels every suspect and
   check fits only after scrolling past the heading.
