import ../rules/examples { flat_out, notice, removing, run_of, standing }
import ../rules/records { Reading }

test "a minute is stacked by its shares, and like minutes are joined" {
  slow = Reading { speed: 700, good: 600, spoiled: 100, slowed_by: :weak_paper }
  timelines = [replay.as_recorded(run_of([slow, slow] + flat_out(1)))]
  expect outline(blocks(timelines, :slow)) == "M0 0H120V30H0z"
  expect outline(blocks(timelines, :spoilage)) == "M0 30H120V40H0z"
  expect outline(blocks(timelines, :good)) == "M0 40H120V100H0zM120 0H180V100H120z"
}

test "in a replay, work that's done before the pages come isn't drawn as the press's" {
  run = run_of(
    standing(9) + flat_out(1),
    notices: [notice(:wash_up, 0, 5)],
    pages_due: 2,
    pages_in: 9,
  )
  timelines = [replay.replay(run, 0, removing([:late_pages]))]
  expect outline(blocks(timelines, :setup)) == "M120 0H300V100H120z"
}

test "notices share a level only if they don't overlap" {
  notices = [
    notice(:web_break, 0, 5), notice(:web_break, 1, 6), notice(:folder_jam, 4, 7),
    notice(:folder_jam, 5, 9),
  ]
  expect stack_notices(notices).map(it => it.level) == [0, 1, 2, 0]
}
