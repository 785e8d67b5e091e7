// Turns a press's night into shapes. Across, a unit is one second. Upward, a press's whole capacity
// is 100, so an area on the page is in proportion to the minutes that it stands for.
import ../rules/activities { Step }
import ../rules/records { Notice }
import ../rules/replay { Stretch, Timeline }

pub data Block { from: Int, to: Int, top: Int, bottom: Int }

// The blocks of one step. There are none until a run's pages are in, since that's all waiting.
pub fn blocks(timelines: [Timeline], step: Step) -> List<Block> {
  var found = List<Block>()
  for timeline in timelines {
    for stretch in timeline.stretches {
      if stretch.to == stretch.from { continue }
      add(edit found, Block {
        from: max(stretch.from, timeline.pages_at) / 1000,
        to: stretch.to / 1000,
        top: depth(stretch, Int(step)),
        bottom: depth(stretch, Int(step) + 1),
      })
    }
  }

  found
}

// How far down the first few steps reach. They're stacked in the waterfall's order.
fn depth(stretch: Stretch, step_count: Int) -> Int {
  100 * Step.all[..step_count].sum(step => stretch.spent.of_step(step)) / stretch.spent.total()
}

// An empty block is dropped, and one that carries on from the last is joined to it.
fn add(edit found: List<Block>, block: Block) {
  if block.to <= block.from or block.top == block.bottom { return }
  if found.last() is some(last) and Block { ..last, from: last.to, to: block.to } == block {
    found[found.size - 1].to = block.to
  } else {
    found.push(block)
  }
}

pub fn outline(all_blocks: [Block]) -> Text {
  all_blocks.map(it => "M{it.from} {it.top}H{it.to}V{it.bottom}H{it.from}z").join("")
}

pub data StackedNotice { notice: Notice, level: Int }

// A level for each notice, so that those which overlap are drawn one above another.
pub fn stack_notices(notices: [Notice]) -> List<StackedNotice> {
  var stacked = List<StackedNotice>()
  for notice in notices.sorted_by(it => it.from) {
    var level = 0
    while stacked.any(it => it.level == level and it.notice.to > notice.from) { level += 1 }
    stacked.push(StackedNotice { notice, level })
  }

  stacked
}
