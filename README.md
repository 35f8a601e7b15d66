# Where to Measure Next

This is a fault finding drill for appliance support staff, who often send the wrong spare part
because they settle on a cause too early. On each call, a washing machine has one hidden fault, out
of 19. You choose among 21 checks until only one fault fits, and then you send the part. The page
scores each check by what it rules out, and brings back the faults that you misjudge. The machine is
invented and simplified, so don't repair a real one by it.

## Run it

The drill is a web page with no server, written in Stet. Stet's pages are experimental, and this one
has been tried only in Chromium. You need Stet, and Node 22.15 or later. Run this in the project's
folder, and open the address that it prints.

    stet run --watch

## Work a call

1. **Read the complaint.** Its suspects are all the faults that would cause it. The page also says
   what this caller can do, and names any snag, which is a check that they can't do this time.
2. **Press a check.** You get a reading, and a score for your choice. The best check splits the
   suspects most evenly. The drawing acts out the latest reading, starting from the machine as the
   caller described it.
3. **Rule out the suspects that don't fit.** The coach does that for you, and gives a hint if you
   press "Where next?". With the coach off, you keep the list yourself.
4. **Book a technician** if the caller can't prove any suspect that's left.
5. **Choose the last suspect, and send it.** The debrief charts how the case narrowed, and shows the
   route that the coach would have taken. It flags wasted checks, unjustified visits and premature
   guesses.

Your aim is to master all 19 faults, by proving each with the coach off and nothing wasted.

**Progress** shows what you've mastered, your favorite diagnosis, the faults that are coming back,
your visits and every past debrief. **Manual** describes every fault, check and caller, and you may
use it at any time.

### An example

Say that the machine won't drain, and the caller can only look and listen. Five faults fit. There are
no water marks on the floor, which rules out the air tube, the pump filter and the drain hose. The
door lock clicks, which rules out the control board. That leaves the drain pump.

The page deals its calls at random, so this command opens that one in a simulated browser and plays
it. That browser has storage of its own, so your saved drill isn't touched. Run it in the project's
folder.

```sh
stet eval site/src/app.stet <<'END'
fn work_a_call() -> List<Text> {
  tab = open_case(Case(:no_drain, :pump, caller: :looks), has_coach: false)
  tab.click("Water marks")
  tab.click("Door click")
  tab.click("Drain pump")
  tab.click("Send the drain pump")
  debrief = tab.texts(css(".judgment h2, #consequence, .steps .score"))
  tab.close()
  debrief
}
work_a_call()
END
```

It prints the verdict, what that means for your progress, and the score of each check.

```
work_a_call() => ["It was the drain pump, and you proved it.", "That's mastery: no coach, and no check wasted.", "Sharp · 100", "Sharp · 100"]
```

## The rules

SPEC.md is the owner's short brief. The full rules are here, and nowhere else.

### Checks and scores

- **A complaint has from 5 to 15 suspects,** and any of them may be dealt. A case's fault, caller and
  snag never change.
- **A check's score** is how many suspects it rules out on average, over whichever might be the
  fault, as a percentage of the best check that was on offer when you chose it. It's rounded up. So a
  long shot earns no more when it comes off, and a visit changes no earlier score.
- **A check is rated** sharp from 90, fair from 60, narrow from 1, and wasted at 0.

### Verdicts and mastery

- **A fault is proved** if you send its part when no other fault fits. A part that's sent while two or
  more fit is premature, even if the caller could do no more.
- **A fault is misjudged** if you sent the wrong part for it, or the right one by a guess.
- **Mastery** takes a proof with no help, no wasted check and no unjustified visit. A fault is judged
  by its latest case, so mastery can be lost.
- **The suspect that you've chosen isn't saved,** so a reload or another screen drops it.

### The coach

- **The coach crosses off suspects, and gives forecasts.** Point at a check to see what each suspect
  would read, which needs a pointer or a keyboard. Choose a suspect to see which checks it would upset.
- **It counts as help** to take a hint, to press a check that's on offer with the coach on, or to
  switch the coach on after a check. So you can switch it off for free until your first check or hint.
  Forecasts that you read before then aren't help, since they say only what the manual does.
- **A hint advises** a visit as soon as one would be justified, and otherwise the best check on offer.
- **A hint puts a ring and a light bulb** on that check or on the booking button. The mark stays until
  the next check or visit, wherever you point. A reload or another screen also drops it.
- **The note above the checks, the forecasts and the drawing's probe** follow a hint until you move
  the mouse or the focus. Then they follow your pointing again.

### Callers and snags

- **Each case has one of three callers,** drawn with equal chances whatever else is true of it. One
  who can look and listen does the seven checks under "Ask the caller". One who can run tests also
  does the seven service tests, and one who has a meter does all 21.
- **Half of all cases have a snag,** which is one of the caller's own checks that they can't do on this
  call. That's drawn with even chances, whatever else is true of the case.
- **The snagged check** is drawn with equal chances from those that the caller could otherwise do, and
  that wouldn't be wasted as the first check for the complaint. So it says nothing more of the hidden
  fault, or of why the case was dealt.
- **A check that's snagged or beyond the caller isn't on offer.** It keeps its forecast, but pressing
  it does nothing, and isn't help even with the coach on. Scores, comments, the coach and the judgment
  of a visit all leave it out of the caller's checks.
- **The page names a snag** beside what the caller can do, for the whole case. Its check is marked
  "Snag on this call" until a technician is booked. The debrief names it too, and the coach's route
  there has the same snag.

### A technician's visit

- **"Book a technician"** puts all 21 checks on offer for the rest of the case, including a snagged
  one. You can press it once, and can't undo it. It's offered unless the caller has a meter and no snag.
- **A visit is neither a check nor help,** so you can still switch the coach off for free after one.
- **A visit is judged** on the faults that still fit when you book it. It's justified if the caller's
  checks could tell none of them from all the others. So it's unjustified when only one fits.
- **The judgment is shown at once,** and the faults behind it only in the debrief. Before you book,
  only a hint says how a visit would be judged.

### The next call

- **Each case is drawn** as a review, a lookalike or practice, with equal chances, whatever its number
  and whatever came before. A review or a lookalike with nothing to do is practice.
  - A review brings back the misjudged fault that has waited longest, of those that have rested.
  - A lookalike has one of your favorite's complaints, and a different cause.
  - Practice may hide any fault. It and a lookalike lean toward the faults that you know least.
- **A fault rests** for two cases after each appearance.
- **Your favorite** is the part that you sent most often without proof in the last 12 cases. Lucky
  guesses, wrong guesses and misreadings each count once, and proofs count nothing. Of equals, it's
  the one that you last sent without proof. One such case is enough, and with none you have no favorite.
- **"Why this case?"** is only answered once the part is sent, with the reason that was saved when the
  case was dealt. Practice has no reason, even if it hides a misjudged fault.

### Saving

- **Your drill is saved in this browser,** and there's no export. Clearing the site's data loses it all.
- **A drill outlasts a killed browser.** Every press that was saved two seconds before is back a moment
  after the page opens. In that moment the page may show an older call, or a new one.
- **You can still lose** a press in the last two seconds before a kill, or in that moment after it, and
  one of two presses that two tabs make at the same instant. You can also lose whatever you do while
  the page says that it can't save. If the browser refuses the page IndexedDB, a kill can lose about a
  minute of work.
- **A tab that has fallen behind another** ignores a press that would change the drill, and catches up.
  Only "Start over" acts regardless.
- **A drill that can't be read starts over.** Its text stays in place until your first press, and is
  then kept in storage as "drill.unread". The new call is saved beside it, so a reload or another tab
  shows the same one.

### Drills from earlier versions of the page

- **An earlier page's drill carries on whole.** As this page first opens, it's moved from the key
  "drill" in local storage to Stet's area `:unsent`, which is also copied to IndexedDB.
- **A case that was saved before there were callers, snags or reasons** gets, for whichever it lacks,
  a caller with a meter, no snag and no reason. No verdict or score is saved, so every case is judged
  by today's lists of suspects.
- **Going back to an earlier page** shows a new, empty drill, since that page looks only in the old
  place. Your moved drill is unharmed, and is back when this page is. But whatever you did on the
  earlier page meanwhile isn't carried over. A tab that still has an earlier page behaves the same way,
  so reload it.

## Known limits

- **This is practice, and not an exam.** The hidden fault is saved with the rest, where anyone can find
  it with the browser's tools.
- **A fault that's coming back is a likely answer.** In one trial with the pump filter due, it was the
  fault in 503 of 729 "Leaks" calls. Sending it without proof still earns no mastery.
- **A small laptop has to scroll once.** With 15 suspects, the last check ends about 750 pixels down.
  A screen of 1366×768 leaves about 650 below the browser's bars, and there every suspect and check
  fits only once you've scrolled past the heading.

## What's proved

A proof covers every case, where a test covers only those that it tries. The sentences in these tables
are proved of the rules in site/src/rules, except where they say otherwise. Dealing a case and scoring
a check are also proved never to crash. The other claims say nothing of a press that crashes or hangs.

The proofs rely on four things that are only tested.

- **Each control calls the right rule, and the page shows its answer.** That includes the number beside
  a check's rating, the averages and the count of mastered faults.
- **A reload or a crash brings back the same drill,** with the same hidden fault and snag.
- **Each caller can do the checks that are listed above.**
- **Each draw has the right odds, and gives no clue to another.** So it isn't proved that a caller or a
  snag tells you nothing of the hidden fault, or of why the case was dealt.

| A case | Where |
|-|-|
| The complaint and every reading agree with the one hidden fault, by the machine's tables. | cases.stet |
| Those tables agree with a separate model of how the machine works, in mechanism.stet. Every reading is the model's, "normal" is what a healthy machine reads, and a complaint lists exactly the faults that would cause it. | checks.stet, faults.stet |
| A case keeps its fault, caller, snag and reason for being dealt. A visit can't be undone or moved. Short of starting over, a case ends only by being judged, and never changes afterward. | cases.stet, drill.stet |
| The faults that still fit are exactly those that are listed for the complaint and give every reading. The hidden one is always among them. | cases.stet |
| While another fault fits, a check that you haven't made tells it from the hidden one. That check is on offer, or will be if you book a technician. | cases.stet |
| No reading comes from a check that's snagged or beyond the caller, unless a technician was booked before it. Pressing such a check changes nothing. | cases.stet, drill.stet |

| Visits and the coach | Where |
|-|-|
| You can book a technician exactly when some check isn't on offer, and then every check is. | cases.stet |
| A visit is judged on the faults that still fit when it was booked. It's justified exactly when the caller's checks, less any snag, could tell none of them from all the others. | visits.stet |
| A visit is never justified if the caller could have proved the hidden fault on that call, by the model of the machine. | visits.stet |
| Until the fault is proved, the coach has advice. It's a visit exactly when one can be booked and would be justified. Otherwise it's a check that's on offer, scores 100 and rules something out. How ties are broken is only tested. | advice.stet |
| The coach's route in a debrief has the case's own caller and snag. That it has the same complaint and fault, follows the advice and ends in a proof is only tested. | steps.stet |

| Scores and verdicts | Where |
|-|-|
| A check is scored and rated as above, against the best check that was on offer when you chose it. Scores are rounded up. A snagged check doesn't count as the best until a visit, and a visit changes no earlier score. | scoring.stet, steps.stet |
| A check is rated wasted exactly when it ruled out nothing. Every suspect that was left would then have read the same, so bad luck is never flagged. | steps.stet |
| The part that's judged is the part that you sent, on the case as you left it. Crossing off suspects yourself doesn't affect the verdict. | drill.stet, diagnoses.stet |
| A diagnosis is proved exactly when it's right and nothing else fits, and premature exactly when more than one fault fits. | diagnoses.stet |
| A diagnosis is never called proved while another fault in the model of the machine could give the same complaint and readings. | diagnoses.stet |
| A fault is mastered exactly when its latest case was proved with no help, no wasted check and no unjustified visit. A right guess or a wrong part leaves it misjudged. | progress.stet |
| Help is taking a hint, pressing a check that's on offer with the coach on, or switching the coach on after a check. Nothing else counts, and it can't be undone. | drill.stet |
| Your favorite is the part that you sent most often without proof in the last 12 cases. In a tie, it's the one that you last sent without proof. You have none exactly when all of those cases were proved. | progress.stet |

| The next case | Where |
|-|-|
| Whatever your history, there's a next case to deal, and it hides neither of the last two faults. | schedule.stet |
| A case's kind and its caller are drawn without looking at your history. If a review is drawn, you get one exactly when a misjudged fault has had its rest. If a lookalike is drawn, you get one exactly when you have a favorite. Any other case is practice. | schedule.stet |
| The reason that's saved with a case is true. A review hides the rested, misjudged fault that had waited longest. A lookalike has one of your favorite's complaints, and a different cause. | schedule.stet, drill.stet |
| Whatever your history, practice has at least two faults to choose from for every complaint. That each of them does get dealt is only tested. | schedule.stet |
| Whether a case has a snag depends only on the deal's random number, and which check it is depends only on that, the complaint and the caller. The same number also picks the fault, and that one gives no clue to the other is only tested. | snags.stet, schedule.stet |
| A snag is a check that the caller could otherwise do, and that wouldn't be wasted as the first for that complaint. | snags.stet, schedule.stet |

Four more claims are on the page itself, and rest on Stet's experimental model of a page.

| The page | Where |
|-|-|
| "Start over" acts only after you confirm it. | app.stet |
| A new drill is dealt only by "Start over", or as the spare that the page keeps for a first case. That a spare is never saved over a drill of yours is only tested. | app.stet |
| Every press that saves, apart from "Start over", goes through the code that looks for a tab that has fallen behind. The page's only other saves are by the two tasks in saving.stet, which save a first case, move an earlier page's drill and clear away unreadable text. That a tab's late press is ignored, and that those tasks lose nothing, is only tested. | app.stet |
| "Where next?" always tries to record its hint as help. That it gives no hint when it can't is only tested. | views/hint.stet |

## What's only tested

These things about the rules are tested, and aren't proved.

- The model of the machine, in mechanism.stet, follows the faults' descriptions. It was written by hand,
  and adds a few facts of its own, such as where each leak comes out. A test holds the opening words of
  each description beside its complaints and readings.
- Average scores are right, and the coach's route masters each of the 70 cases with each caller and
  each snag. With no snag it takes six checks at most, or four if the caller can run tests or has a
  meter. With a snag it takes seven at most, or six if the caller has a meter.
- The three callers come equally often, whatever the kind of case, the complaint or the fault.
- Half of all cases have a snag, whatever the caller, the kind of case, the complaint or the fault.
  Each complaint and caller meets three or more snags, evenly whatever is hidden and why.
- The three kinds of case come equally often, and practice leans toward the faults that you know least.
  A misjudged fault is back within 19 reviews. Reviews come by chance, so no number of cases is sure
  to bring it back.

All that the page shows and does is tested too, and isn't proved.

- Every case is mastered on the page with a meter, and every fault with each of the other callers. So
  is every fault with each caller and a snag on the best first check. Random moves are compared with a
  plain model, which has its own scores, snags, visits and advice.
- Each kind of help, a waste, a guess and a visit are tried after 30 and 1,000 cases. Drills are played
  for 14 cases from 1, 15 and 1,000, beside a model of the reasons, the favorite, the visits and what's
  coming back.
- However the page deals them, 60 calls have more than 25 different pairs of complaint and fault.
- For two of the complaints, faults that have read alike look alike on every screen. One pair is also
  tried late in a drill.
- A review, a lookalike and practice look alike on every screen until the part is sent, with a snag or
  without. The focus lands on the complaint for all three.
- With the coach off, the controls look alike whether or not a visit would be justified.
- Pointing at a check moves no control, and nor does booking a technician, at widths from 320 pixels.
- A hint shows the coach's advice alone, in view and with no control moved, in six windows from 320 to
  1,366 pixels wide. It does so with the mouse resting on each check, and keeps its mark afterward.
- With 15 suspects and a snag, a page with 1366×768 pixels to itself shows every suspect, every check
  and "Book a technician" at once. The tiles, the pins and the coach's longest route fit a phone of 375
  pixels, where a longer route scrolls sideways.
- Each control that changes the drill is pressed from a tab that has fallen behind.
- Other tests read back the lists, figures, chart and drawing. They try reloads, double clicks, full,
  cleared or damaged storage, drills saved by earlier pages, a small phone and a history of 1,000 cases.
  Ten checks are read back after 10,000 cases, in a second tab and after a reload too.

Four scripts in test/ drive Chromium, for what a page test can't see.

- crash.mjs checks that a drill survives a crash. It kills the browser two seconds after each kind of
  press, and with an earlier page's drill of 28,000 cases.
- high_contrast.mjs checks high contrast mode by its pixels, in both themes. The words and icons on a
  tour of the screens can be read, the chosen suspect stands out, and the chart has its lines.
- drawing.mjs films the drum and the water. They act out each reading as if its check came first, and
  stay still with reduced motion. That each movement suits its reading is tested for four of the drum's
  readings.
- long_drill.mjs holds each press of a call to a limit of work after 10,000 cases, and checks after
  28,000 too. It counts JavaScript calls and not time, so a busy machine can't fail it, and it doesn't
  see what layout and painting cost.

The other animations, the ordinary colors and where the parts sit in the drawing have no tests. Nobody
has tried the page with a screen reader, or through a power cut.

## For the next programmer

    stet prove          # Proves the claims.
    stet test           # Runs the tests, some of which need Chromium.
    stet test --scripts # Also runs the scripts in test/.
    stet release        # Writes the site to site/dist.

The code is in site/src.

- **rules/** has the machine and the rules, with no vars or views. A trainee's whole drill is one
  `Drill` value. A new random draw gets a case of its own in draws.stet.
- **session.stet** has each press that changes the drill. It alone may use **saving.stet**, which keeps
  the drill and says which one is on show. **earlier_drill.stet** moves one that an earlier page saved.
- **views/** draws the drill, and **app.stet** puts the screens together.

A file's tests are beside it, under the same name. Those that span several files are named for their
subject: dealing.tests, callers_and_snags.tests, other_tabs.tests and layout.tests. The page tests share
page_helpers.tests, and the old saved drills are in earlier_drill.tests.

rules/mechanism.stet, the model in page_model.tests and the spec functions look like copies on purpose.
They check the code, so keep them apart from it.

The page uses Stet's look, icons, avatar, tabs, dialog, tooltips and extra/data_table. It leaves out
these parts.

- **extra/zoomable** isn't needed, since the drawing fits whole and each part that matters is also in a
  list.
- **toasts** would vanish, and a reading or a visit's judgment has to stay on show while you think.
- **shortcuts** are too risky, since a check or a visit can't be taken back, and a stray key shouldn't
  cost you mastery.
- **extra/data_table** isn't used for the route chart, whose lines run across its columns.
