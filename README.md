# Where Press Time Goes

The presses ran all night, and three trucks still left late. This page takes a made-up week at a
newspaper plant, turns its copy counters, speed records and overlapping stop notices into minutes,
and shows which losses the late trucks came from. It runs in the browser, with no server.

- **Pick a night** at the top. Each mark is a truck, and the red ones were late.
- **Click a step of the waterfall,** or one of its causes, to filter the charts by press, edition,
  crew and paper supplier. Click a bar in those to filter the waterfall in turn. "Whole week" shows
  the patterns that one night hides.
- **Tick a cause to remove it,** or several. The night plays again, and the trucks that would have
  been on time turn green. Click a truck to see how it filled and what would have helped it most.
- **Check the figures** against the records at the foot of the page.

It's written in Stet, whose pages are experimental. It has been tried only in Chromium.

    stet run --watch    # serves it at http://127.0.0.1:8080, and needs Node 22.15 or later
    stet test           # runs the tests
    stet prove          # proves the claims
    stet release        # writes the site to site/dist

## How minutes are counted

The brief leaves these open, so they're this page's own choices.

- A press is scheduled from 22:00 until its last copy, so there's no idle time to explain.
- A minute before an edition's pages are in is waiting, whatever else was going on. Otherwise, if no
  good copies came, it goes to the open notice that opened first. Otherwise it's running time.
- A wait counts as "Late pages" from the pages' deadline on. Before that it's "Pages not yet due",
  which a replay can't remove. The made-up week has none of those.
- In running time, a copy is worth what it takes at the press's top speed. That prices the good
  copies, the spoiled ones, those given up by running slowly, and any that the counters missed,
  which are unlogged stops.
- Each run is rounded to whole minutes once, so every chart adds up to the same totals. A run's
  figure can be out by less than a minute. Percentages are rounded separately.
- Trucks are loaded in the order in which they're due, or as they're listed if that's the same
  minute. Loading takes no time, and a truck that's full in the minute when it's due is on time.
- A replay drops the removed causes' time and keeps the rest in order. A stop that was hidden behind
  a removed one still costs its minutes, and nothing that followed the pages can come before them.
  Knock-on effects stay too: removing a web break doesn't remove the slow run-up after it.

## The rules, and what's proved

**Productive time and losses add up exactly to the scheduled time, with overlapping stops counted
once.** It's proved that every minute is divided into exactly one minute, however many notices are
open, and that a stopped minute goes whole to a notice that opened first. It's proved that a run's
rounded minutes, any sum of runs, and the waterfall's bars add up to the scheduled time, and that a
run's productive time is what its good copies take at top speed, to within a minute. How the rest of
a running minute is shared out, and which runs a filter picks, are only tested. That one press's runs
neither overlap nor leave a gap is checked whenever a night is made.

**Waiting for late pages is never blamed on the press.** It's proved that a run's waiting is exactly
the minutes before its pages came in, even after rounding, and that no other activity gets any of
those minutes. It's proved that a press's losses, and the time that they're measured against, stay
the same however much waiting is added. That the charts use those figures is only tested.

**A truck is ready only when enough good copies exist for its whole load.** Given the copies and when
they were made, it's proved that a truck is ready at the first minute when every edition that it
carries has enough for it and for the trucks ahead of it. It's also proved that the ready trucks never
hold more copies than exist. Gathering each run's good copies for that is only tested.

**A replay doesn't cheat.** For one run, it's proved that a replay makes the same good copies, none of
them later than before, before its pages, or faster than top speed. With nothing removed, each comes
just when it did. How many minutes a removal wins, and how they carry on to the next run, are only
tested.

The proofs say nothing about a call that panics, as one would on absurdly large numbers, or about what
is drawn. Page tests read back the figures, lists and drawings, and compare them with answers worked
out by hand or by a plain second version.

## The code

| In site/src | |
|-|-|
| rules/ | The records, the division of a minute, the ledger, the trucks and the replay, with their claims |
| sample/ | Makes up the week from fixed seeds |
| state/ | The open night, the filters, the removed causes and the clock |
| views/ | The page's parts, each with its style sheet |
| *.tests | The page tests, and by_hand.tests, the plain version that they compare with |

It uses Stet's look, data table, tabs, dialog, tooltips and icons. Stet has no part for charts, so
those are drawn here. extra/zoomable was left out because it would scale the timeline's labels along
with its lanes, and the whole night fits without it. widgets/combobox's MultiSelect was left out
because filters are chosen on the charts, and all the causes need to be in sight with what each saves.
