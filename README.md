# Where to Measure Next

A fault finding drill for appliance support staff. A caller's washing machine has one hidden fault,
out of 19. You choose among 21 checks until only one fault fits, and then send the part. Most callers
can't do every check, and half of all calls have a snag, so you also decide whether to book a
technician. The machine is invented and simplified, so don't repair a real one by it.

It's a page with no server, written in Stet. **Stet's pages are experimental,** and this one has
been tried only in Chromium.

    stet run --watch    # serves it, with Node 22.15 or later
    stet prove          # proves its claims
    stet test           # runs its tests, some of which need Chromium
    stet test --scripts # also runs those in test/, which drive Chromium from Node
    stet release        # writes the site to site/dist

## How to use it

- **Drill.** Read the complaint and press a check. You get a reading, and a score for your choice.
  If the caller can't prove any suspect, book a technician. When one suspect is left, choose it and
  send it. The debrief charts how the case narrowed, flags wasted checks, unjustified visits and
  premature guesses, and shows the route that the coach would have taken.
- **The coach** crosses off suspects for you. Point at a check to see what each suspect would read,
  choose a suspect to see the checks that it would upset, or press "Where next?". With the coach
  off, you keep the list yourself. A check's forecast needs a pointer or a keyboard.
- **The drawing** acts out the latest reading, starting from the machine as the caller described it.
- **A hint** puts a ring and a light bulb on the check or the booking that the coach advises. That
  stays until the next check or visit, wherever you point. A reload or another screen also drops it.
  The note, the forecasts and the probe follow the advice until you move the mouse or the focus, and
  then they follow your pointing again.
- **Progress** has what you've mastered, your favorite diagnosis, the faults that are coming back,
  your visits and every past debrief. **Manual** has every fault, check and caller, and may be used at
  any time.

Everything is saved in this browser. That includes the hidden fault, which anyone can find with the
browser's tools, so this is practice and not an exam. There's no export.

## Saving

- **A drill outlasts a killed browser.** Every press that was saved two seconds before is back a
  moment after the page opens. In that moment the page may show an older call, or a new one.
- **What can still be lost** is a press in the last two seconds before a kill, or in that moment after
  it, and one of two presses that two tabs make at the same instant. So can whatever you do while the
  page says that it can't save. Clearing the site's data loses everything. In a browser that refuses
  the page IndexedDB, a kill can lose about a minute of work.
- **A drill that can't be read** starts over. Its text is left as it was until your first press, and is
  then kept in storage as "drill.unread". The new call is saved beside it, so a reload or another tab
  shows the same one.
- **A drill that an earlier page saved** carries on whole. It's moved as this page first opens, from
  the key "drill" in local storage to Stet's area `:unsent`, which is also copied to IndexedDB.
- **Going back to an earlier page** shows a new, empty drill, since that page looks only in the old
  place. It does the moved drill no harm, and that's back when this page is. But whatever was done on
  the earlier page meanwhile isn't carried over. A tab that still has an earlier page behaves the same
  way, so reload it.

## Callers and visits

- **Each case has one of three callers,** drawn with equal chances whatever else is true of it. One
  who can look and listen does the seven checks under "Ask the caller", one who can run tests also
  does the seven service tests, and one who has a meter does all 21. A case that was saved before
  there were callers has one with a meter.
- **A check that's beyond the caller** keeps its forecast. Pressing it does nothing, so it isn't help
  even with the coach on.
- **"Book a technician"** puts all 21 checks on offer for the rest of the case. It can be pressed
  once, can't be undone, and isn't offered when the caller has a meter and no snag. A visit is
  neither a check nor help, so the coach can still be switched off for free after one.
- **A visit is judged** on the faults that still fit when it's booked. It's justified if the caller's
  checks could tell none of them from all the others. So it's unjustified when only one fits. The
  judgment is shown at once, and the faults behind it only in the debrief.
- **The coach** advises a visit as soon as one would be justified, and otherwise the best check on
  offer. Before a visit is booked, only a hint says how it would be judged.
- **A part sent while two faults fit is premature,** even if the caller could do no more.

## Snags

- **Half of all new cases have a snag,** which is one of the caller's own checks that they can't do on
  this call. That's drawn with even chances, whatever else is true of the case. A case that was saved
  before there were snags has none.
- **Which check it is** is drawn with equal chances from those that the caller could otherwise do, and
  that wouldn't be wasted as the first check for the complaint. So it says nothing more of the hidden
  fault, or of why the case was dealt. It never changes during a case.
- **It counts as beyond the caller.** It keeps its forecast, and pressing it does nothing. Scores,
  comments, the coach and the judgment of a visit all leave it out of the caller's checks.
- **A technician can do it,** so with a snag you can book one even for a caller who has a meter.
- **The page names it** beside what the caller can do, for the whole case. Its check is marked "Snag on
  this call" until a technician is booked. A debrief names it too, and the coach's route there has the
  same snag.

## Where the brief was silent

- **A complaint's suspects** are all the faults that would cause it, from 5 to 15, and any of them
  may be dealt. No verdict or score is saved, so a saved case is judged by today's lists.
- **A check's score** is how many suspects it rules out on average, over whichever might be the
  fault, as a percentage of the best check that was on offer when it was chosen. So a long shot earns
  no more when it comes off, and a visit changes no earlier score. From 90 it's sharp, from 60 fair,
  from 1 narrow, and at 0 wasted.
- **Mastery** takes a proof with no coach, no wasted check and no unjustified visit. The coach can be
  switched off for free until the first check or hint. A fault is judged by its latest case, so
  mastery can be lost.
- **Forecasts that you read before the first check aren't help,** since they say only what the manual
  does. A hint always is.
- **A fault is misjudged** if you sent the wrong part for it, or the right one by a guess.
- **Your favorite** is the part that you sent most often without proof in the last 12 cases. Lucky
  guesses, wrong guesses and misreadings each count once, and proofs count nothing. Of equals, it's
  the one last sent without proof. One such case is enough, and with none you have no favorite.
- **Each case is drawn** as a review, a lookalike or practice, with equal chances, whatever its number
  and whatever came before. A review or a lookalike with nothing to do is practice.
  - A review brings back the misjudged fault that has waited longest, of those that have rested.
  - A lookalike has one of your favorite's complaints, and a different cause.
  - Practice may hide any fault. It and a lookalike lean toward the faults that you know least.
  - A fault rests for two cases after each appearance.
- **"Why this case?"** is only answered once the part is sent, with the reason that was saved when
  the case was dealt. Practice has none, even if it hides a misjudged fault. Nor does a case that was
  dealt before reasons were saved.
- **A tab that has fallen behind another** ignores a press that would change the drill, and catches
  up. Only "Start over" acts regardless.
- **The suspect that you've chosen isn't saved,** so a reload or a visit to another screen drops it.

## What's proved

These are claims on the rules in site/src/rules. Dealing a case and scoring a check are proved never
to crash. The other claims say nothing of a press that crashes or hangs.

Four things that these rules rely on are only tested:

- **The page:** that each control calls the right rule and shows its answer. That includes the number
  beside a check's rating, the averages and the count of mastered faults.
- **Saving:** that a reload or a crash brings back the same drill, with the same hidden fault and snag.
- **The callers:** which checks each of them can do.
- **Chance:** the odds of each draw, and that one draw gives no clue to another. So it isn't proved
  that a caller or a snag tells you nothing of the hidden fault, or of why the case was dealt.

| A case | Where |
|-|-|
| The complaint and every reading agree with the one hidden fault, by the machine's tables. | cases.stet |
| Those tables agree with a separate model of how the machine works, in mechanism.stet. Every reading is the model's, "normal" is what a healthy machine reads, and a complaint lists exactly the faults that would cause it. | checks.stet, faults.stet |
| A case keeps its fault, caller, snag and reason for being dealt. A visit can't be undone or moved. Short of starting over, a case ends only by being judged, and never changes afterward. | cases.stet, drill.stet |
| The faults that still fit are exactly those that are listed for the complaint and give every reading. The hidden one is always among them. | cases.stet |
| While another fault fits, a check that you haven't made tells it from the hidden one. That check is on offer, or will be if you book a technician. | cases.stet |
| No reading comes from a check that's snagged or beyond the caller, unless a technician was booked before it. Pressing such a check changes nothing. | cases.stet, drill.stet |

| Visits and the coach | Where |
|-|-|
| You can book a technician exactly when some check isn't on offer, and then every check is. | cases.stet |
| A visit is judged on the faults that still fit when it was booked. It's justified exactly when the caller's checks, less any snag, could tell none of them from all the others. | visits.stet |
| A visit is never justified if the caller could have proved the hidden fault on that call, by the model of the machine. | visits.stet |
| Until the fault is proved, the coach has advice. It's a visit exactly when one can be booked and would be justified. Otherwise it's a check that's on offer, scores 100 and rules something out. How ties are broken is only tested. | advice.stet |
| The coach's route in a debrief has the case's own caller and snag. That it has the same complaint and fault, follows the advice and ends in a proof is only tested. | steps.stet |

| Scores and verdicts | Where |
|-|-|
| A check is scored and rated as above, against the best check that was on offer when you chose it. Scores are rounded up. A snagged check doesn't count as the best until a visit, and a visit changes no earlier score. | scoring.stet, steps.stet |
| A check is rated wasted exactly when it ruled out nothing. Every suspect that was left would then have read the same, so bad luck is never flagged. | steps.stet |
| The part that's judged is the part that you sent, on the case as you left it. Crossing off suspects yourself doesn't affect the verdict. | drill.stet, diagnoses.stet |
| A diagnosis is proved exactly when it's right and nothing else fits, and premature exactly when more than one fault fits. | diagnoses.stet |
| A diagnosis is never called proved while another fault in the model of the machine could give the same complaint and readings. | diagnoses.stet |
| A fault is mastered exactly when its latest case was proved with no help, no wasted check and no unjustified visit. A right guess or a wrong part leaves it misjudged. | progress.stet |
| Help is taking a hint, pressing a check that's on offer with the coach on, or switching the coach on after a check. Nothing else counts, and it can't be undone. | drill.stet |
| Your favorite is the part that you sent most often without proof in the last 12 cases. In a tie, it's the one that you last sent without proof. You have none exactly when all of those cases were proved. | progress.stet |

| The next case | Where |
|-|-|
| Whatever your history, there's a next case to deal, and it hides neither of the last two faults. | schedule.stet |
| A case's kind and its caller are drawn without looking at your history. If a review is drawn, you get one exactly when a misjudged fault has had its rest. If a lookalike is drawn, you get one exactly when you have a favorite. Any other case is practice. | schedule.stet |
| The reason that's saved with a case is true. A review hides the rested, misjudged fault that had waited longest. A lookalike has one of your favorite's complaints, and a different cause. | schedule.stet, drill.stet |
| Whatever your history, practice has at least two faults to choose from for every complaint. That each of them does get dealt is only tested. | schedule.stet |
| Whether a case has a snag depends only on the deal's random number, and which check it is depends only on that, the complaint and the caller. The same number also picks the fault, so see "Chance" above. | snags.stet, schedule.stet |
| A snag is a check that the caller could otherwise do, and that wouldn't be wasted as the first for that complaint. | snags.stet, schedule.stet |

Four more claims are on the page itself, and rest on Stet's experimental model of a page.

| The page | Where |
|-|-|
| "Start over" acts only after you confirm it. | app.stet |
| Only "Start over" and the page's first case deal a new drill. That a first case is never saved over a drill of yours is only tested. | app.stet |
| Apart from those, and moving what an earlier page saved, every save goes through the code that looks for a tab that has fallen behind. That such a tab's press is then ignored, and that the move loses nothing, is only tested. | app.stet |
| "Where next?" always tries to record its hint as help. That it gives no hint when it can't is only tested. | views/call.stet |

## What's only tested

- That mechanism.stet follows the faults' descriptions. It was written by hand, and adds a few facts
  of its own, such as where each leak comes out. A test holds the opening words of each description
  beside its complaints and readings.
- Average scores, and that the coach's route masters each of the 70 cases with each caller and each
  snag. With no snag it takes six checks at most, or four if the caller can run tests or has a meter.
  With one it takes seven at most, or six if the caller has a meter.
- That the three callers come equally often, whatever the kind of case, the complaint or the fault.
- That half of all cases have a snag, whatever the caller, the kind of case, the complaint or the
  fault. Each complaint and caller meets three or more, evenly whatever is hidden and why.
- That the three kinds of case come equally often, the odds of each fault, and that a misjudged fault
  is back within 19 reviews. Reviews come by chance, so no number of cases is sure to bring it back.
- All that the page shows, and that its controls call the right rules:
  - Every case is mastered on the page with a meter, and every fault with each of the other callers.
    So is every fault with each caller and a snag on the best first check. Random moves are compared
    with a plain model, which has its own scores, snags, visits and advice.
  - Each kind of help, a waste, a guess and a visit are tried after 30 and 1,000 cases. Drills are
    played for 14 cases from 1, 15 and 1,000, beside a model of the reasons, the favorite, the visits
    and what's coming back.
  - For two of the complaints, faults that have read alike look alike on every screen. One pair is
    also tried late in a drill.
  - A review, a lookalike and practice look alike on every screen until the part is sent, with a
    snag or without.
  - With the coach off, the controls look alike whether or not a visit would be justified.
  - Pointing at a check moves no control, and nor does booking a technician, at widths from 320 pixels.
  - A hint shows the coach's advice alone, in view and with no control moved, in six windows from 320
    to 1,366 pixels wide. It does so with the mouse resting on each check, and keeps its mark after.
  - With 15 suspects and a snag, a laptop shows every suspect, every check and "Book a technician" at
    once. The tiles, the pins and the coach's longest route fit a phone of 375 pixels, where a longer
    route scrolls sideways.
  - Each control that changes the drill is pressed from a stale tab.
  - Other tests read back the lists, figures, chart and drawing, and try reloads, double clicks, full,
    cleared or damaged storage, drills saved by earlier pages, a small phone and a history of 1,000
    cases.
- That a drill survives a crash. test/crash.mjs kills Chromium two seconds after each kind of press,
  and with an earlier page's drill of 28,000 cases. A power cut hasn't been tried.
- High contrast mode. In both themes, test/high_contrast.mjs checks by the pixels that the words and
  icons on a tour of the screens can be read, that the chosen suspect stands out, and that the chart
  has its lines.
- That the drum and the water act out each reading as if its check came first, and stay still with
  reduced motion. test/drawing.mjs films them. That each movement suits its reading is tested for four
  of the drum's readings.

The other animations, the ordinary colors and where the parts sit in the drawing have no tests, and
the page hasn't been tried with a screen reader.

## The code

site/src/rules has the machine and the rules, with no vars or views. site/src/session.stet saves the
one `Drill` value, earlier_drill.stet moves one that an earlier page saved, and site/src/views draws it.
rules/mechanism.stet and page_model.tests are models to check the code against, so keep them apart
from it.

The page uses Stet's look, icons, avatar, tabs, dialog, tooltips and extra/data_table. It leaves out:

- **extra/zoomable,** since the drawing fits whole and each part that matters is also in a list.
- **toasts,** since a reading or a visit's judgment has to stay on show while you think.
- **shortcuts,** since a check or a visit can't be taken back, and a stray key shouldn't cost you mastery.
- **extra/data_table for the route chart,** whose lines run across its columns.
