# Where Press Time Goes

The presses ran all night, and three trucks still left late. This page takes a made-up week at a
newspaper plant, turns its copy counters, speed records and overlapping stop notices into minutes,
and shows which losses the late trucks came from. It runs in the browser, with no server.

- **Pick a night** at the top. Each mark is a truck, and the red ones were late.
- **Click a step of the waterfall,** or one of its causes, to filter the charts by press, edition,
  crew and paper supplier. Click a bar in those to filter the waterfall in turn. "Whole week" shows
  the patterns that one night hides.
- **Choose fixes.** Press a row of the shortlist, make up a fix of your own, or tick a cause to fix
  all of it for the whole plant. The night plays again, and the trucks that would have been on time
  turn green. Click a truck to see how it filled and what would have helped it most.
- **See who held up each late truck** on its card, and what it was short of in its story. A line
  under the dock sums up the night.
- **Check the figures** against the records at the foot of the page.

A button that's disabled or removed by its own press leaves the keyboard's focus close by. After "Put
everything back", Tab goes to the first cause.

It's written in Stet, whose pages are experimental. It has been tried only in Chromium.

    stet run --watch    # serves it at http://127.0.0.1:8080, and needs Node 22.15 or later
    stet test           # runs the tests, and with --scripts also checks paper and high contrast
    stet prove          # proves the claims
    stet release        # writes the site to site/dist

## How minutes are counted

The brief leaves these open, so they're settled here.

- A press is scheduled from 22:00 until its last copy, so there's no idle time to explain.
- A minute before an edition's pages are in is waiting, even if copies were spoiled in it. A
  wash-up that's done during the wait isn't charged, so late pages can lower a press's losses.
- Once the pages are in, the counters are believed over the notices. A minute in which any copy came
  off the press, good or spoiled, is running time, whatever stop or setup notices were open.
- A minute with no copies at all goes to the open notice that opened first, whatever the speed
  record says. If none is open, it's running time too.
- A wait counts as "Late pages" from the pages' deadline on. Before that it's "Pages not yet due",
  which a replay can't remove. The made-up week has none of those.
- In running time, a copy is worth what it takes at the press's top speed. That prices the good
  copies, the spoiled ones, those given up by running slowly, and any that the counters missed,
  which are unlogged stops.
- Each run is rounded to whole minutes once, so every chart adds up to the same totals. A run's
  figure is out by less than a minute, so a night's or a week's can be out by several. Percentages
  are rounded separately.
- The waterfall's percentages are of the scheduled time, waiting included, so that its steps make up
  the whole.
- Trucks are loaded in the order in which they're due, or as they're listed if that's the same
  minute. Loading takes no time, and a truck that's full in the minute when it's due is on time.

## Fixes and the shortlist

- A fix has a cause, a place and a size. The place is the whole plant, or one press, edition, crew or
  paper supplier, and the size is all or half. Late pages can be fixed only for the whole plant or an
  edition, so picking them in the form sets any other place back to the whole plant.
- Chosen fixes stay from night to night. Choosing a cause and place again replaces its size, even
  with a smaller one. Where several fixes of one cause cover a run, only the largest counts there.
- A cause's box is ticked just when all of it is fixed for the whole plant, and unticking it leaves
  that cause's other fixes. Its "saves" figure, and its row in a truck's story, are for ticking it on
  top of the chosen fixes.
- A replay drops the time that the fixes win and keeps the rest in order. A running minute keeps
  half of a halved cause's share, rounded up to a millisecond. A stopped or waiting minute keeps the
  most that any of its open notices keeps, so a stop that was hidden behind a fixed one still costs
  its time.
- Halved late pages come halfway between their deadline and when they really came. Nothing that
  followed the pages can come before them.
- Knock-on effects stay: fixing a web break doesn't remove the slow run-up after it.
- A replay washes up before the pages come only if the crew really did, so it may promise too little.
- A warning beside the verdict says so just when the open night's replay has a press wait, however
  briefly, for pages that were already in when that run really began, and no fix removes all of that
  run's wash-ups. It names each such press and edition, in the order of the edition chart's bars.
  A run whose pages came partway through its wash-up gets no warning, though the rest of that wash-up
  waits for them too. In the made-up week that's one minute, of Monday's Sport.
- The shortlist tries all of each edition's late pages, half of each crew's wash-ups and plate
  changes, all of each supplier's web breaks, weak paper and creases, and all of every other cause on
  each press. Each is tried on top of the chosen fixes, over the whole week.
- It shows the first five that save a truck. They're ranked by trucks saved, then by minutes off the
  total lateness, then as the causes are listed, and then as the charts' bars are. A truck that's on
  time is 0 minutes late.
- The headline suggests the best of those same fixes for the open night alone, with nothing else
  chosen, and its button replays just that fix. A night with no late truck has no suggestion.

## Who held up a truck

- A late truck's story lists what it was short of at its due time: each edition, how many of its own
  copies were missing, and the press that printed them. The edition that it got last comes first,
  and those that it got in the same minute are in the order of the charts' bars.
- The press of the first of those held it up, and is charged with the truck and all its lateness,
  unless late pages had a part in it.
- To tell, the night is replayed with every edition's pages on time. The minutes of lateness that go
  away are charged to late pages. If the truck is still late, it and the rest of its minutes go to
  the press of its first shortage in that replay, and its card names both, as in "held up by Atlas
  and late pages". That can be another press than the first in its story, as for Wednesday's Central.
- The line under the dock gives each press that made a truck late, with the most minutes first, and
  ties in the order of the charts' bars. Late pages come after the presses, with all their minutes
  and the trucks that they alone made late. There's no line if no truck is late.
- If the line charges both a press and late pages, it adds that a press's minutes are those that
  would be left with the pages on time, so fixing the press alone may not win them back.
- All of this follows the chosen fixes, so a truck that the replay saves is short of nothing.

## The records

- Each row of the copy counters says how many copies were spoiled in the minute just ended, and the
  cause that the page charges them to. A minute with none spoiled has no cause.
- Copies that were spoiled before the pages came are part of the wait, so their cause is "Late pages"
  or "Pages not yet due". The made-up week has none of those.
- In every table, a search finds a row by any part of what one of its cells shows, and by a number
  without its commas too.

## On paper and in high contrast

- Every bar, mark and legend key is printed, even with the browser's backgrounds off, and no chart or
  timeline is cut across two sheets.
- In high contrast they keep their colors, so that the legend still tells them apart. A picked night,
  step or bar has a heavy outline.
- In both, a disabled button's words aren't faded, and nor are the bars beside a picked one.
- No words are printed on other words, wherever a sheet ends. So a table's menu that's left open isn't
  printed, though the rows that it picks are.
- No sheet is blank. With a truck's story open, just that story is printed, and the page behind it
  stays where it was scrolled to.

## Limits

The page is for its made-up week, which has none of these cases.

- A notice that nobody closed takes every later stop in its run, even one with its own notice.
- A notice doesn't carry over to the next run, where the same stop would count as unlogged.
- Idle minutes after a run's last good copy are accepted, and charged as unlogged stops.
- A truck that's never filled says so, but the headline counts it as having left late. It adds no
  minutes to the lateness, which no fix could change. An edition that it never gets all of comes
  first in its story, and if no press printed any of that, none is named.
- If several presses print an edition, a shortage names one: the first, in the charts' order, that
  delivered any in the minute when the truck got its last, or at any time if it never did.
- A wait for pages that aren't due yet isn't late pages, so a truck that it delays goes to the press.

## The rules, and what's proved

**Productive time and losses add up exactly to the scheduled time, with overlapping stops counted
once.** It's proved that:

- Every minute is counted once and in full, however many notices are open. A stopped minute goes to
  the one of its run's open notices that opened first. In a running minute, good copies, spoilage,
  slow running and unlogged stops each get just their own share.
- Once the pages are in, no notice changes how a minute with any copies is divided, and every
  spoiled copy is in Spoilage.
- After rounding, a run, any sum of runs and the waterfall's bars still add up to the scheduled time.
- Rounding moves each cause and step by less than a minute in one run. That limit doesn't hold for a
  night or a week, where the errors add up.
- A night's runs add up to each press's time from 22:00 until its last run ends.
- A filter picks just the runs that match it. Each of the four charts follows the other three's
  filters, and counts each of those runs once, in the right bar. It ignores its own filter, so that
  Atlas can still be compared with the other presses.

That a run ends with its last good copy is only tested, on the made-up week.

**Waiting for late pages is never blamed on the press.** It's proved that:

- A run's waiting is exactly the minutes before its pages came in, even after rounding, and nothing
  else gets any of them. Only those from the deadline on are called late.
- No minute of waiting is in a press's losses, or in the time that they're measured against.
- Nor is any in a bar of the four charts, or in the whole that its percentage is of, unless you've
  clicked the waiting or the scheduled time.

Working out the percentages from those minutes is only tested.

**A truck is ready only when enough good copies exist for its whole load.** It's proved that:

- A truck is ready at the first minute when the counters show enough good copies, of every edition
  that it carries, for it and for the trucks ahead of it. It's full from then on and no sooner, and
  its minutes late or to spare are counted from then.
- No truck is loaded ahead of one that's due sooner, however they're listed.
- The ready trucks never hold more copies than exist.

The order of trucks that are due together, and how full a truck is on the way, are only tested.

**A replay doesn't cheat.** It's proved that:

- A fix takes away all or half of its cause's time, and if several fixes of that cause cover a run,
  only the largest counts. A stop or a wait still lasts as long as any other notice that was open
  would have made it.
- The work that's left is done in its recorded order, and each run begins when the one before it
  ends. Whatever really came after the pages still waits for them, even a wash-up, so a replay isn't
  always the soonest that the night could have gone.
- Once the pages are in, fixing a stop doesn't take away the spoilage or slow running that went on
  while its notice was open.
- A fix for another place may let a run begin sooner, but doesn't shorten its work or move its pages.
- No minute is won twice. A run gains no more than the time by which it began sooner, the losses that
  were fixed, before rounding, and the waiting that earlier pages spare it. Two halves don't make a
  whole: halves alone win at most half of the pages' delay, and half of each minute after they came.
- The same good copies are made, none before its pages or faster than top speed. A truck is ready at
  the first minute when the replay has made enough of them.
- With nothing fixed, every truck is ready just when it really was. Adding or enlarging a fix never
  makes a truck later, and no fix fills one whose copies were never printed.
- Choosing a fix replaces any other of its cause and place, and leaves the rest.
- A truck counts as saved just if it was late and the replay has it on time.

Trying each cause in turn, for its "saves" figure and a truck's story, is only tested. So is which of
the remaining causes a replayed stop or wait is drawn as.

**The warning names just the presses that stand idle.** It's proved that a press and edition are
listed just when the rule above holds for one of their runs, each once and in the editions' order,
and that none is listed with nothing fixed. The warning's wording is only tested.

**The shortlist and the headline keep their promises.** It's proved that:

- Choosing a suggested fix saves just as many trucks, and minutes of lateness, as it promises.
- There are at most five, each saves a truck, and they're in order of trucks and then minutes. A fix
  that's tried, and would save a truck, is only left out for five that are at least as good.

Which fixes are tried, that none is listed twice, the order of ties, and that a button chooses the
fix that it names are only tested. The made-up week has a suggestion for every night with a late
truck, so no test has seen the headline say that there's none.

**A truck is short of something at its due time just when it's late, and never of more copies than it
carries.** That's proved, for the real night and any replay, and so is this:

- Each edition that it lacked is listed once, with just the copies that were missing after the trucks
  ahead of it had taken theirs.
- The edition that it got last comes first, and ties are in the order of the charts' bars. A late
  truck waited for that first edition until the minute when it was full.
- If the truck got its copies in the end, a press is named, and that press printed good copies of
  the edition in the minute when the truck got its last.

Which press is named if two printed in that minute, or if the copies never came, is only tested.

**No minute of a truck's lateness is charged twice.** It's proved that:

- A truck's minutes for a press and for late pages add up to its lateness, and neither is negative.
  Nothing held up a truck that's on time.
- A press is charged only with the lateness that's left in a replay with the pages on time, and never
  with a truck that this replay saves. It's the press behind the truck's first shortage in that
  replay, which may not be the first in its story.
- Removing late pages changes none of the minutes that go to a press.
- The line has each press that held up a truck once, with just its own trucks and minutes, in the
  order given above. With those of late pages, its minutes add up to the night's lateness.

How many trucks late pages alone made late is only tested, as is the wording of the cards, the
stories and the line, and when the line has its last sentence.

**The counters' spoiled copies for a cause are just those that are charged to it.** It's proved that
each minute of a run has a row with that minute's spoiled copies, that the row has a cause just if
there are any, and that a cause of spoilage gets the time of those copies in the minutes whose rows
name it, and no time in any other. That's before rounding. The running totals, and what a row says
of copies that were spoiled during a wait, are only tested.

**Checked as the page runs.** The proofs rest on the records making sense, and a night that breaks
one of these is refused as it's made. A minute's copies are within its speed, and that's within the
press's top speed. No good copy comes before its pages. A press has one shift, of a day at most,
whose runs neither overlap nor leave a gap.

**Where the proofs stop.** They say nothing about a call that panics, as one would on absurdly large
numbers, about which night, filters and fixes the page passes in, or about what is drawn. The other
record tables, every table's search and filters, the lists of trucks' names, what a press is doing at
a given minute and where the keyboard's focus goes are only tested. Page tests read back the figures,
lists and drawings, and compare them with answers worked out by hand or by a plain second version.
That version replays every night, and the warning and each truck on the dock have to agree with it, on
a truck's minutes and on what held it up.

Paper and high contrast are only tested, by the scripts in test/. They print to Letter and A4, either
way up, and measure the marks' and labels' pixels in Chromium's own light and dark forced colors. The
timeline's lanes, the trucks' pictures and a story's lines and their keys were only looked at.

They also read each word's place back from the PDFs, to find any that's missing or lies on another,
and any blank sheet. That's for some chosen handouts, and for four sets of a night, filters and fixes
that are drawn from fixed seeds. Those are printed on papers of other heights too, to move the sheets'
ends. slow/more_states.sh tries sixteen.

## The code

| In site/src | |
|-|-|
| rules/ | The records, the division of a minute, the ledger, the trucks, the fixes, the replay and its warning, the shortlist, the shortages and who's charged for them, with their claims |
| rules/proofs/ | The longer proofs' steps |
| sample/ | Makes up the week from fixed seeds |
| state/ | The open night, the filters, the chosen fixes and the clock |
| views/ | The page's parts, each with its style sheet |
| *.tests | The page tests, and by_hand.tests, the plain version that they compare with |

It uses Stet's look, data table, tabs, dialog, tooltips and icons. Stet has no part for charts, so
those are drawn here. extra/zoomable was left out because it would scale the timeline's labels along
with its lanes, and the whole night fits without it. widgets/combobox's MultiSelect was left out
because filters are chosen on the charts, and all the causes need to be in sight with what each
saves. The fix form's lists are short enough for plain selects. The shortlist isn't a data table,
since it's five buttons in a fixed order, with nothing to sort, search or page.
