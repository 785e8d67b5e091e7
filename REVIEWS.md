# Reviews

## 2027-01-09, at 857c4ed

**No bug found.**

### What was tried

- Each of the 484 single fixes on each night. Shortages and holdups agree with by_hand.tests, and a
  card never names a press that isn't in the truck's story.
- On the page, each cause ticked on each night, reading back the cards and the line. Each crew's
  filter with each step, on each night: the waterfall adds up, and the other charts add up to the
  step.
- Adding a fix twice, double-clicking the shortlist, changing the form's cause after its place,
  fixing and putting back from a truck's story, clicking the timeline, odd searches, and 250 random
  steps.
- Pictures in Chromium at 320, 360, 900 and 1280 px, some of them in dark mode.

### For the owner to decide

README.md allows the first four, but each could mislead someone or lose their work.

1. **A card can name another press than the ticket asks for.** Wednesday's Central was kept waiting
   longest by Comet's Sport copies, and its card says "held up by Atlas and late pages". Comet is
   charged with 4 minutes that night, though the five trucks whose last copies it printed were 130
   minutes late between them. This is README.md's open question.
2. **A replay can leave the crew idle, and wash up only once the pages come.** On Wednesday, press
   "Replay without the Business edition's late pages". Stadium is 14 minutes late and Central 9, and
   the line charges 16 minutes to late pages. If Comet washed up while it waited, as the crews do in
   the records, they'd be 4 and 3 minutes late. No other single fix makes a late truck later in this
   way, and it never decides whether a single fix saves a truck. The page doesn't mention it.
3. **Chosen fixes can be lost, with no way back.** The headline's button replaces them all, and a
   reload clears them. Add "Half of all web breaks", then tick and untick Web breaks, and the half is
   gone too.
4. **The week's steps are out by up to four minutes.** "Whole week" shows 767 minutes of stops and
   460 of slow running, where the records give 770.9 and 455.9. The total is exact.
5. **A search for part of a number finds nothing if it has a comma.** In Wednesday's copy counters,
   "62" and "62,210" find rows, but "62," and "62,2" find none, though a row shows 62,210.

A wait for pages that aren't due yet is charged to the press, as README.md's Limits say. In a test, a
press that stood six minutes for them, and lost nothing itself, was charged with a truck and 5
minutes. I found no way to see that with the made-up week, but it would matter with real records.

## 2027-01-09, second review, at 7326421

**No bug found.**

### What was tried

All of this was on the released build, driven in Chromium.

- Every row of the four record tables was read off the page, for all seven nights, and a new model
  was written from those rows, the trucks' loads, the causes of spoilage and README.md's rules. It
  agrees with the page on:
  - 60 random sets of up to 30 fixes, on each night: the cards, the line under the dock, the "saves"
    figures, the shortlist, the presses' finishing times and 1,212 trucks' stories.
  - Every minute of every recorded night: what each press is doing, and which trucks have gone.
  - 272 steps of mixing press, edition, crew and supplier filters over the whole week.
- Sorting, filtering, searching and paging the records, across midnight too. The slider and the fix
  form by keyboard, the tooltips, and leaving the page and coming back.
- Touch on a phone, upright and on its side, and 82 widths from 320 to 2560 px, with no overflow.
  Printing, and high contrast. A tick takes about 0.1 s, or 0.4 s on a processor four times slower.

### For the owner to decide

The first review's five still stand. The first item here adds to its second.

1. **With two fixes, the idle crew does decide which trucks are saved.** On Wednesday, press "Replay
   without the Business edition's late pages", and tick Folder jams. The page says that Stadium and
   Central "would still have been late", by 9 and 4 minutes, and blames late pages. If Comet washed
   up while it waited for the Suburbs pages, they'd have 3 and 8 minutes to spare. It changes a
   truck's fate for 25 pairs of ticks and shortlist fixes, all on Wednesday and all with that first
   fix, and it changes the shortlist after that fix too. README.md allows it, but the page gives no
   warning.
2. **Fixing a press's loss can raise the minutes charged to late pages.** On Sunday, the line gives
   Atlas 9 minutes and late pages 15. Tick Wash-ups. Airport and Old Town are exactly as late as
   before, but Atlas is cleared, and late pages have "added 22 minutes". That follows README.md's
   rule, but a meeting could take Atlas's 9 minutes for time that Atlas alone could win back.
3. **A printout has no bars.** With Chromium's default of no backgrounds, the waterfall and the
   charts print as bare numbers, and the nights lose their marks. High contrast (forced colors) also
   loses those bars, the timeline's waits and the legend's colors. There the open night's name is
   invisible, and the waterfall's "Lost on the press" nearly so.
4. **The causes of spoilage can't be checked against the records.** The page says that "the night's
   minutes are all worked out from these", but no table says why a copy was spoiled. Friday's 37
   minutes can be checked, but not their split into 16 of color drift, 11 of creases and 10 of
   start-up waste.

Two of README.md's Limits were tried on a changed copy of the week. Neither can be seen with the
made-up one, but both would mislead with real records.

- With Friday's Country wash-up never closed, wash-ups go from 51 minutes to 99, and web breaks from
  63 to 32. The headline no longer suggests Kestrel Mill's web breaks, and nothing warns of it.
- A truck with more Valley copies than were ordered is "never filled" and "held up by Bertha", and
  the line says "Bertha made one truck late, by 0 minutes".
