# Where Press Time Goes

The presses ran all night, and three trucks still left late. This page shows a production manager
why. It takes a made-up week at a newspaper plant, and turns its copy counters, speed records and
overlapping stop notices into minutes of good copies, waiting, setup, stops, slow running and
spoilage. Then it replays a night with a cause of loss fixed, to show which trucks that would have
saved.

## Try it

The page runs in the browser, with no server of its own. It's written in Stet, whose pages are
experimental, and it has been tried only in Chromium. With Stet and Node 22.15 or later, run this in
the project's folder, and go to http://127.0.0.1:8080.

    stet run --watch

1. **Open Friday.** The page starts on "Fri 8", the last of the nights at the top. Each mark under a
   night is a truck, and the red ones were late. The headline says "Three trucks left late on Friday
   night".
2. **See where the minutes went.** The waterfall steps down from 1,010 scheduled minutes to the 647
   that made good copies. Click "Stops". Its 103 minutes are divided by cause, with 63 for web
   breaks, and the charts below divide them by press, edition, crew and paper supplier.
3. **Replay one fix.** Press "Replay without Kestrel Mill's web breaks", beside the headline. The
   night plays again.
4. **See which trucks it saves.** The verdict is "Without Kestrel Mill's web breaks, Highmoor and
   Airport would have been on time. Elm Park would still have been late." The saved trucks turn
   green. Highmoor has 12 min to spare, Airport has 26, and Elm Park is 22 min late. Under the
   verdict is "Over the whole week, 20 trucks left late. This would have saved 9 of them."

From there, click a truck for its story, which shows how it filled and what would have helped it
most. To add a fix, press a row of the shortlist ("The week's best fixes"), tick a cause, or make up
your own. "Whole week" shows the patterns that one night hides, and the records at the foot of the
page let you check any figure.

## What's proved and what's tested

The three rules in SPEC.md are proved, for any records that the page accepts.

1. **Productive time and losses add up exactly to the scheduled time,** with overlapping stops
   counted once.
2. **Waiting for late pages is never blamed on the press.**
3. **A truck is ready only when enough good copies exist for its whole load.**

It's also proved that a replay wins no time that its fixes don't account for, that a suggested fix
saves just what it promises, and that each minute of a truck's lateness is charged once.

The proofs are about the calculations. They say nothing of a call that panics, as one would on
absurdly large numbers. Which night, filters and fixes the page passes in is only tested, and so is
all that it shows: its wording, percentages, drawings, searches, keyboard focus, printing and high
contrast. The tests compare the page with answers that were worked out by hand, or by a plain second
version of the rules.

    stet prove             # proves the claims
    stet test --scripts    # runs the tests, and without --scripts leaves out paper and high contrast
    stet release           # writes the site to site/dist

## The rules in detail

SPEC.md leaves these open, so they're settled here. Each part says which of its rules are proved.

### Records that are accepted

The proofs rest on the records making sense, so these are checked as the page runs, and a night that
breaks one is refused as it's made.

- A minute's copies are within its speed, and that's within the press's top speed.
- No good copy comes before its pages.
- A press has one shift, of a day at most, whose runs neither overlap nor leave a gap.

### Counting the minutes

These are proved.

- A press is scheduled from 22:00 until its last run ends, and its runs add up to that time.
- A run's waiting is exactly the minutes before its pages came in, even after rounding. That
  includes any in which copies were spoiled or the crew washed up, so late pages can lower a press's
  losses.
- A wait is "Late pages" from the pages' deadline on. Before that it's "Pages not yet due", which no
  fix can remove.
- Once the pages are in, the counters are believed over the notices. A minute in which any copy came
  off the press, good or spoiled, is running time, whatever stop or setup notices were open.
- A minute with no copies at all goes to the one of its run's open notices that opened first,
  whatever the speed record says. If none is open, it's running time too.
- In running time, a copy is worth what it takes at the press's top speed. That prices the good
  copies, the spoiled ones, those given up by running slowly, and any that the counters missed,
  which are unlogged stops. Each gets just its own share, so every spoiled copy is in Spoilage.
- Each run is rounded to whole minutes once, so a run, any sum of runs and the waterfall's bars
  still add up to the scheduled time. Rounding moves each cause and step by less than a minute in
  one run, but a night's or a week's can be out by several.

It's only tested, on the made-up week, that a run ends with its last good copy, so that there's no
idle time to explain.

### The waterfall and the charts

A click on a step of the waterfall, or on one of its causes, filters the four charts. A click on a
bar in those filters the waterfall in turn. These are proved.

- A filter picks just the runs that match it. Each chart follows the other three's filters, and
  counts each of those runs once, in the right bar. It ignores its own filter, so that Atlas can
  still be compared with the other presses.
- No minute of waiting is in a press's losses, or in the time that they're measured against. Nor is
  any in a chart's bar, or in the whole that its percentage is of, unless you've clicked the waiting
  or the scheduled time.

The percentages are only tested. Each is rounded separately, and the waterfall's are of the
scheduled time, waiting included, so that its steps make up the whole.

### Loading the trucks

These are proved.

- No truck is loaded ahead of one that's due sooner, however they're listed, and the ready trucks
  never hold more copies than exist.
- A truck is ready at the first minute when there are enough good copies, of every edition that it
  carries, for it and for the trucks ahead of it. Those are the copies on the counters, or in a
  replay, the ones that it has made.
- Loading takes no time. A truck is full from that minute on and no sooner, and its minutes late or
  to spare are counted from then. One that's full in the minute when it's due is on time.

It's only tested that trucks which are due together are loaded as they're listed, and how full a
truck is on the way.

### Choosing fixes

A fix has a cause, a place and a size. The place is the whole plant, or one press, edition, crew or
paper supplier, and the size is all or half. It's proved that choosing a fix replaces any other of
its cause and place, even a larger one, and leaves the rest. These are only tested.

- Late pages can be fixed only for the whole plant or an edition, so picking them in the form sets
  any other place back to the whole plant.
- Chosen fixes stay from night to night.
- A cause's box is ticked just when all of it is fixed for the whole plant, and unticking it leaves
  that cause's other fixes. Its "saves" figure, and its row in a truck's story, are for ticking it
  on top of the chosen fixes.

### Replaying a night

These are proved.

- A fix takes away all or half of its cause's time. Where several fixes of one cause cover a run,
  only the largest counts there, so halves alone win at most half of the pages' delay, and half of
  each minute after they came.
- A running minute keeps half of a halved cause's share, rounded up to a millisecond. Fixing a stop
  leaves the spoilage and slow running in it, even if the stop's notice was still open. So knock-on
  effects stay, such as the slow run-up after a web break.
- A stopped or waiting minute keeps the most that any of its open notices keeps, so a stop that was
  hidden behind a fixed one still costs its time.
- Halved late pages come halfway between their deadline and when they really came.
- The work that's left is done in its recorded order, and each run begins when the one before it
  ends. Whatever really came after the pages still waits for them, even a wash-up, so a replay may
  promise too little.
- A fix for another place may let a run begin sooner, but doesn't shorten its work or move its
  pages.
- No minute is won twice. A run gains no more than the time by which it began sooner, the losses
  that were fixed, before rounding, and the waiting that earlier pages spare it.
- The same good copies are made, and none before its pages or faster than top speed. So no fix fills
  a truck whose copies were never printed.
- With nothing fixed, every truck is ready just when it really was. Adding or enlarging a fix never
  makes a truck later.
- A truck counts as saved just if it was late and the replay has it on time.
- A run has an *idle wait* just when the replay has its press wait, however briefly, for pages that
  were already in when the run really began, and no fix removes all of that run's wash-ups. Each
  such press and edition is listed once, in the order of the edition chart's bars, and there are
  none with nothing fixed.

A note beside the verdict names the open night's idle waits, and says that the replay may promise
too little, just when there are any. A run whose pages came partway through its wash-up isn't named,
though the rest of that wash-up waits for them too. In the made-up week that's one minute, of
Monday's Sport.

That note is only tested. So are the lists of trucks' names, what a press is doing at a given
minute, and which of the remaining causes a replayed stop or wait is drawn as.

### The shortlist and the headline

Each fix is tried on top of the chosen ones, over the whole week, and a truck that's on time counts
as 0 minutes late. These are proved.

- Choosing a suggested fix saves just as many trucks, and minutes of lateness, as it says.
- The shortlist has at most five, each of which saves a truck. They're ranked by trucks saved, and
  then by minutes off the total lateness. A fix that's tried, and would save a truck, is only left
  out for five that are at least as good.

These are only tested.

- The fixes that are tried are all of each edition's late pages, half of each crew's wash-ups and
  plate changes, all of each supplier's web breaks, weak paper and creases, and all of every other
  cause on each press.
- Ties are in the order of the causes, and then of the charts' bars. No fix is listed twice, and
  each button chooses the fix that it names.
- The headline suggests the best of those same fixes for the open night alone, with nothing else
  chosen, and its button replays just that fix. A night with no late truck has no suggestion. Every
  other night of the made-up week has one, so no test has seen the headline say that there's none.

### Who held up a truck

A late truck's story lists what it was short of, its card says who held it up, and a line under the
dock sums up the night. All three follow the chosen fixes. These are proved, for the real night and
any replay.

- A truck is short of something at its due time just when it's late. Each edition that it lacked is
  listed once, with just those of its own copies that were missing after the trucks ahead of it had
  taken theirs, so never more than it carries.
- The edition that it got last comes first, and those that it got in the same minute are in the
  order of the charts' bars. It waited for that first edition until the minute when it was full.
- If the truck got its copies in the end, a shortage names a press that printed good copies of the
  edition in the minute when the truck got its last.
- To divide a truck's lateness, the night is replayed with every edition's pages on time. The
  minutes that go away are charged to late pages. If the truck is still late, it and the rest of its
  minutes are charged to the press of its first shortage in that replay. That can be another press
  than the first in its story, as for Wednesday's Central.
- Those two parts add up to its lateness, and neither is negative. Removing late pages changes none
  of a press's minutes, and nothing held up a truck that's on time.
- The line has each press that held up a truck once, with just its own trucks and minutes. The most
  minutes come first, and ties are in the order of the charts' bars. With those of late pages, its
  minutes add up to the night's lateness.

These are only tested.

- A card names the press, late pages or both, as in "held up by Atlas and late pages".
- In the line, late pages come after the presses, with all their minutes and the trucks that they
  alone made late. There's no line if no truck is late.
- If the line charges both a press and late pages, it adds that a press's minutes are those that
  would be left with the pages on time, so fixing the press alone may not win them back.

### The tables of records

It's proved that the copy counters have a row for each minute of a run, with the copies that were
spoiled in the minute just ended, and with a cause just if there are any. Before rounding, a cause
of spoilage gets the time of those copies in the minutes whose rows name it, and no time in any
other.

The counters' running totals and the other tables are only tested, as are every table's filters and
these two rules.

- Copies that were spoiled before the pages came have the wait as their cause, which is "Late pages"
  or "Pages not yet due".
- In every table, a search finds a row by any part of what one of its cells shows, and by a number
  without its commas too.

### The keyboard, paper and high contrast

These are only tested.

- A button that's disabled or removed by its own press leaves the keyboard's focus close by. After
  "Put everything back", Tab goes to the first cause.
- Every bar, mark and legend key is printed, even with the browser's backgrounds off, and no chart
  or timeline is cut across two sheets.
- In high contrast they keep their colors, so that the legend still tells them apart. A picked
  night, step or bar has a heavy outline.
- On paper and in high contrast, a disabled button's words aren't faded, and nor are the bars beside
  a picked one.
- No words are printed on other words, wherever a sheet ends. So a table's menu that's left open
  isn't printed, though the rows that it picks are.
- No sheet is blank. With a truck's story open, just that story is printed, and the page behind it
  stays where it was scrolled to.

The scripts print to Letter and A4, either way up, and measure the marks' and labels' pixels in
Chromium's own light and dark forced colors. The timeline's lanes, the trucks' pictures and a
story's lines and their keys were only looked at.

They also read each word's place back from the PDFs. That's for some chosen handouts, and for four
sets of a night, filters and fixes that are drawn from fixed seeds. Those are printed on papers of
other heights too, to move the sheets' ends.

## Limits

The page is for its made-up week, which has none of these cases. Nor does it have any copies that
were spoiled during a wait.

- A notice that nobody closed takes every later stop in its run, even one with its own notice.
- A notice doesn't carry over to the next run, where the same stop would count as unlogged.
- Idle minutes after a run's last good copy are accepted, and counted as unlogged stops.
- A truck that's never filled says so, but the headline counts it as having left late. It adds no
  minutes to the lateness, which no fix could change. An edition that it never gets all of comes
  first in its story, and if no press printed any of that, none is named.
- If several presses print an edition, a shortage names one: the first, in the charts' order, that
  delivered any in the minute when the truck got its last, or at any time if it never did. That
  choice is only tested.
- A wait for pages that aren't due yet isn't late pages, so a truck that it delays goes to the
  press.

## The code

The rules are plain functions with their claims, in site/src/rules. Most files have their tests
beside them, and examples.tests builds the small runs, trucks and nights that those use.

| In site/src/rules | What it holds |
|-|-|
| plant, records, activities, groups | The plant, what it writes down, what time can go to, and how runs are grouped |
| minutes, tally, ledger | The division of one minute, and the sums of those for runs and charts |
| waterfall, focus, logs | The waterfall's bars, the part that's clicked, and the rows of the tables |
| fixes | A fix, and the `Cuts` that some fixes come to in one run |
| replay, replay_rule, replay_theorems | The code that replays a run, the rule that it follows, and what follows from that |
| lanes, trucks, loading, night | A press's runs on the clock, when a truck is ready, the loading of them all, and a whole night |
| fates, idle_waits | Which trucks a replay saves, and where it may promise too little |
| shortlist, cause_trials | The suggested fixes, and what ticking each cause would win |
| shortages, blame | What a late truck lacked, and who's charged for it |
| proofs/ | The longer proofs' steps |

| Elsewhere | What it holds |
|-|-|
| site/src/sample/ | The made-up week, from fixed seeds |
| site/src/state/ | The open night, the filters, the chosen fixes and the clock |
| site/src/views/ | The page's parts and their style sheets, which app.stet puts together, with wording from words.stet |
| site/src/*.tests | The page tests. walkthrough.tests has the example above, days.tests opens a night, and reading.tests reads the page |
| test/ | The scripts that check paper and high contrast in Chromium, with what they share in support/ |
| slow/ | more_states.sh, which prints sixteen drawn states in place of four, and is run by hand |
| proofs/ | What the prover saved from its longer searches |

site/src/by_hand.tests is the plain second version. It replays every night, and the idle waits and
each truck on the dock have to agree with it, on a truck's minutes and on what held it up. It and
the spec functions look like copies of the rules on purpose, so don't merge them with the code that
they check.

The page uses Stet's look, data table, tabs, dialog, tooltips and icons. Stet has no part for
charts, so those are drawn here. extra/zoomable was left out because it would scale the timeline's
labels along with its lanes, and the whole night fits without it. widgets/combobox's MultiSelect was
left out because filters are chosen on the charts, and all the causes need to be in sight with what
each saves. The fix form's lists are short enough for plain selects. The shortlist isn't a data
table, since it's five buttons in a fixed order, with nothing to sort, search or page.
