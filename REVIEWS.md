# Reviews

## 2027-01-09, at 857c4ed

**No bug found.**

### What was tried

- Each of the 484 single fixes on each night. Shortages and holdups agree with by_hand.tests, and a
  card never names a press that isn't in the truck's story.
- On the page, each cause ticked on each night, reading back the cards and the line. Each crew's
  filter with each step, on each night: the waterfall adds up, and the other charts add up to the
  step.
- Adding a fix twice, double-clicking the shortlist, changing the form's cause after its place,
  fixing and putting back from a truck's story, clicking the timeline, odd searches, and 250 random
  steps.
- Pictures in Chromium at 320, 360, 900 and 1280 px, some of them in dark mode.

### For the owner to decide

README.md allows the first four, but each could mislead someone or lose their work.

1. **A card can name another press than the ticket asks for.** Wednesday's Central was kept waiting
   longest by Comet's Sport copies, and its card says "held up by Atlas and late pages". Comet is
   charged with 4 minutes that night, though the five trucks whose last copies it printed were 130
   minutes late between them. This is README.md's open question.
2. **A replay can leave the crew idle, and wash up only once the pages come.** On Wednesday, press
   "Replay without the Business edition's late pages". Stadium is 14 minutes late and Central 9, and
   the line charges 16 minutes to late pages. If Comet washed up while it waited, as the crews do in
   the records, they'd be 4 and 3 minutes late. No other single fix makes a late truck later in this
   way, and it never decides whether a single fix saves a truck. The page doesn't mention it.
3. **Chosen fixes can be lost, with no way back.** The headline's button replaces them all, and a
   reload clears them. Add "Half of all web breaks", then tick and untick Web breaks, and the half is
   gone too.
4. **The week's steps are out by up to four minutes.** "Whole week" shows 767 minutes of stops and
   460 of slow running, where the records give 770.9 and 455.9. The total is exact.
5. **A search for part of a number finds nothing if it has a comma.** In Wednesday's copy counters,
   "62" and "62,210" find rows, but "62," and "62,2" find none, though a row shows 62,210.

A wait for pages that aren't due yet is charged to the press, as README.md's Limits say. In a test, a
press that stood six minutes for them, and lost nothing itself, was charged with a truck and 5
minutes. I found no way to see that with the made-up week, but it would matter with real records.
