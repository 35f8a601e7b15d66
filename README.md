# Where to Measure Next

A fault finding drill for appliance support staff. A caller's washing machine has one hidden fault,
out of 19. You choose among 21 checks until only one fault fits, and then send the part. The machine
is invented and simplified, so don't repair a real one by it.

It's a page with no server, written in Stet. **Stet's pages are experimental,** and this one has
been tried only in Chromium.

    stet run --watch    # serves it, with Node 22.15 or later
    stet prove          # proves its claims
    stet test           # runs its tests, some of which need Chromium
    stet release        # writes the site to site/dist

## How to use it

- **Drill.** Read the complaint and press a check. You get a reading, and a score for your choice.
  When one suspect is left, choose it and send it. The debrief charts how the case narrowed, flags
  wasted checks and premature guesses, and shows the route that the coach would have taken.
- **The coach** crosses off suspects for you. Point at a check to see what each suspect would read,
  choose a suspect to see the checks that it would upset, or press "Where next?". With the coach
  off, you keep the list yourself.
- **Progress** has what you've mastered, your favorite diagnosis, the faults that are coming back
  and every past debrief. **Manual** has every fault and check, and may be used at any time.

Everything is saved in this browser. That includes the hidden fault, which anyone can find with the
browser's tools, so this is practice and not an exam.

## Where the brief was silent

- **A check's score** is how many suspects it rules out on average, over whichever might be the
  fault, as a percentage of the best check's. So a long shot earns no more when it comes off. From
  90 it's sharp, from 60 fair, from 1 narrow, and at 0 wasted.
- **Mastery** takes a proof with no coach and no wasted check. The coach can be switched off for
  free until the first check or hint. A fault is judged by its latest case, so mastery can be lost.
- **A fault is misjudged** if you sent the wrong part for it, or the right one by a guess.
- **Your favorite** is the part that you named most in the last 12 cases, where naming it without
  proof counts double. One proof isn't enough to make a favorite.
- **Cases take turns.** Cases 4, 7, 10 and so on bring back the misjudged fault that has waited
  longest. Cases 2, 5, 8 and so on look like your favorite. The rest, and any turn with nothing to
  do, are drawn at random, leaning toward faults that you know least. A fault rests for two cases
  after each appearance.

## What's proved

These are claims on the rules in site/src/rules. They hold for every call that returns, and don't
say that nothing panics.

| Rule | Where |
|-|-|
| The complaint and every reading agree with the one hidden fault, by the machine's tables. | cases.stet |
| The fault never changes during a case. Short of starting over, a case ends only by being judged, and is never rewritten. | cases.stet, drill.stet |
| The faults that still fit are exactly those that explain the complaint and every reading, and the hidden one is always among them. | cases.stet |
| While another fault fits, a check that you haven't made tells it from the hidden one. | cases.stet |
| A diagnosis is proved exactly when it's right and nothing else fits, and premature exactly when more than one fault fits. | diagnoses.stet |
| A right guess is never mastery, and leaves the fault misjudged. | progress.stet |
| A check is rated wasted exactly when it ruled out nothing. Then it had only one reading to give, so bad luck is never flagged. | steps.stet |
| On a review's turn, if any misjudged fault has had its rest, the case hides one of them. | schedule.stet |
| On a lookalike's turn, if you have a favorite, the case has one of its complaints and a different cause. | schedule.stet |
| The next call never hides the same fault as the last. | schedule.stet |

A claim in site/src/app.stet also proves that "Start over" acts only after you confirm it. That one
rests on Stet's experimental model of a page.

## What's only tested

- That the machine's tables make sense, such as that a motor with no power doesn't turn.
- The scores' arithmetic, and that the coach's route proves every case within four checks.
- Finding your favorite, the length of a rest, the order in which faults come back, and that
  there's always a case to deal.
- Which uses of the coach count as help.
- All that the page shows, and that its controls call the right rules. Page tests read back the
  lists, figures, chart and drawing. They also try reloads, two tabs, double clicks, full or damaged
  storage, a small phone and a history of 1,000 cases.

The animations and colors have no tests, and the page hasn't been tried with a screen reader.

## The code

site/src/rules has the machine and the rules, with no vars or views. site/src/session.stet saves the
one `Drill` value, and site/src/views draws it.

The page uses Stet's look, icons, avatar, tabs, dialog, tooltips and extra/data_table. It leaves out:

- **extra/zoomable,** since the drawing fits whole and each part that matters is also in a list.
- **toasts,** since a reading has to stay on show while you think.
- **shortcuts,** since a check can't be taken back, and a stray key shouldn't cost you mastery.
- **extra/data_table for the route chart,** whose lines run across its columns.
