import test_tabs { BrowserTab, css, open_tab }
import ./by_hand
import ./days { night_on, open_night, open_on }
import ./rules/activities { Step }
import ./rules/plant { Crew, Edition, Press, Supplier }
import ./rules/records { Run }
import ./sample/week { make_up_week }

with test_tabs

fn click_bar(tab: BrowserTab, label: Str) { tab.click(css(".bar-row .label", text: label)) }

fn click_step(tab: BrowserTab, label: Str) { tab.click(css(".waterfall .name", text: label)) }

// `groups` has the runs that each of a chart's bars should be about.
fn check_chart(tab: BrowserTab, chart: Str, groups: List<List<Run>>, step: Step, total: Str) {
  shown = tab.texts(css(".by-{chart} b"))
  ran = groups.filter(runs => not runs.is_empty())
  expect shown.size == ran.size
  for i, runs in ran { expect by_hand.agrees(shown[i], runs, step) }
  expect shown.sum(figure => by_hand.number(figure)) == by_hand.number(total)
}

test "clicking a step filters all four charts, and each adds up to that step" {
  tab = open_tab("/")
  runs = night_on(:friday).runs()
  for i, step in Step.all {
    click_step(tab, step.label)
    total = tab.texts(css(".waterfall .bar"))[i + 1]
    expect tab.texts(css(".subject")) == ["{step.label}: {total} min"]
    check_chart(tab, "press", Press.all.map(it => runs.filter(run => run.press == it)), step, total)
    check_chart(
      tab,
      "edition",
      Edition.all.map(it => runs.filter(run => run.edition == it)),
      step,
      total,
    )
    check_chart(tab, "crew", Crew.all.map(it => runs.filter(run => run.crew == it)), step, total)
    check_chart(
      tab,
      "supplier",
      Supplier.all.map(it => runs.filter(run => run.supplier == it)),
      step,
      total,
    )
  }
}

test "the steps that notices feed say which minutes a notice gets" {
  tab = open_tab("/")
  click_step(tab, "Setup")
  expect tab.has_text(css(".method"), "any copy came off the press, good or spoiled, is running")
  click_step(tab, "Stops")
  expect tab.has_text(css(".method"), "A minute with no copies at all counts once")
  expect tab.has_text(css(".method"), "stood with no notice")
}

test "a press's losses and its percentage leave out its wait for pages" {
  tab = open_tab("/")
  expect tab.texts(css(".by-press .label")) == ["Atlas", "Bertha", "Comet"]
  expect tab.texts(css(".by-press b")) == ["141", "83", "86"]
  expect tab.count(css(".by-press .step-waiting")) == 0

  // Comet was scheduled for 350 minutes and waited for 53 of them, and 86 of 297 is 29%.
  expect tab.texts(css(".by-press .share")) == ["39%", "28%", "29%"]
  click_step(tab, "Scheduled")
  expect tab.texts(css(".by-press b")) == ["363", "297", "350"]
  expect tab.count(css(".by-press .step-waiting")) == 1
}

// The bar's own figure, as a percentage of its runs' minutes.
fn check_shares(tab: BrowserTab, chart: Str, groups: List<List<Run>>, counts_waiting: Bool) {
  (figures, shares) = (tab.texts(css(".by-{chart} b")), tab.texts(css(".by-{chart} .share")))
  expect shares.size == groups.size
  for i, runs in groups {
    whole = runs.sum(run => {
      run.start
        + run.readings.size
        - if counts_waiting { run.start } else { max(run.start, run.pages_in) }
    })

    expect shares[i] == "{(100.0 * F64(by_hand.number(figures[i])) / F64(whole)).to_fixed(0)}%"
  }
}

test "every chart's percentages leave out the wait for pages, unless that's in focus" {
  tab = open_tab("/")
  tab.click("Whole week")
  runs = make_up_week().flat_map(night => night.runs())
  for label in Step.all.map(step => "{step.label}") + ["Scheduled"] {
    click_step(tab, label)
    counts_waiting = label is "Waiting for pages" | "Scheduled"
    expect tab.texts(css(".footnote"))[0].contains("scheduled time") == counts_waiting
    check_shares(
      tab,
      "press",
      Press.all.map(it => runs.filter(run => run.press == it)),
      counts_waiting,
    )
    check_shares(
      tab,
      "edition",
      Edition.all.map(it => runs.filter(run => run.edition == it)),
      counts_waiting,
    )
    check_shares(
      tab,
      "crew",
      Crew.all.map(it => runs.filter(run => run.crew == it)),
      counts_waiting,
    )
    check_shares(
      tab,
      "supplier",
      Supplier.all.map(it => runs.filter(run => run.supplier == it)),
      counts_waiting,
    )
  }
}

test "a cause narrows its step, and clicking again goes back up a level at a time" {
  tab = open_tab("/")
  click_bar(tab, "Web breaks")
  expect tab.texts(css(".subject")) == ["Web breaks: 63 min"]
  expect tab.texts(css(".by-cause .label")) == ["Web breaks", "Folder jams", "Unlogged stops"]
  expect tab.texts(css(".by-cause b")) == ["63", "36", "4"]
  expect tab.texts(css(".by-supplier b")).sum(figure => by_hand.number(figure)) == 63
  click_bar(tab, "Web breaks")
  expect tab.texts(css(".subject")) == ["Stops: 103 min"]
  click_step(tab, "Stops")
  expect tab.texts(css(".subject")) == ["Lost on the press: 310 min"]
}

test "bars filter the week's waterfall together, until they're cleared" {
  tab = open_tab("/")
  tab.click("Whole week")
  click_bar(tab, "Kestrel Mill")
  click_bar(tab, "Bertha")
  runs = make_up_week()
    .flat_map(night => night.runs())
    .filter(run => run.supplier == :kestrel and run.press == :bertha)
  shown = tab.texts(css(".waterfall .bar"))
  expect by_hand.number(shown[0]) == runs.sum(run => run.readings.size)
  for i, step in Step.all { expect by_hand.agrees(shown[i + 1], runs, step) }

  tab.click("Clear filters")
  open_night(tab, :friday)
  expect tab.texts(css(".waterfall .bar"))[0] == "1,010"
}

test "a filter that matches nothing on another night says so, and can be taken away" {
  tab = open_on(:thursday)
  click_bar(tab, "Lindqvist")
  open_night(tab, :friday)
  expect tab.is_visible("No run matches all of these filters. Take one away to see its minutes.")
  tab.click("Stop filtering by Lindqvist")
  expect tab.texts(css(".waterfall .bar"))[0] == "1,010"
}

test "a chart's bars are drawn to one scale" {
  tab = open_tab("/")
  widths = [1, 4].map(row => tab.bounding_box(css(".by-cause .bar-row:nth-child({row}) i")).width)
  expect (widths[1] - widths[0] * 36.0 / 63.0).abs() < 1.0
}

test "a stacked bar gives each step its own share" {
  tab = open_tab("/")

  // Atlas's two setups took 23 minutes each, out of the 141 that it lost.
  whole = tab.bounding_box(css(".by-press .bar-row:first-of-type .pieces")).width
  setup = tab.bounding_box(css(".by-press .bar-row:first-of-type .step-setup")).width
  expect (setup - whole * 46.0 / 141.0).abs() < 1.0
}

test "choosing a press narrows the other charts, and leaves the presses to be compared" {
  tab = open_tab("/")
  expect tab.texts(css(".bracket")) == ["Lost on the press: 310 min"]
  click_bar(tab, "Atlas")
  expect tab.texts(css(".bracket")) == ["Lost on the press: 141 min"]
  expect tab.texts(css(".by-edition b")) == ["78", "63"]
  expect tab.texts(css(".by-crew b")) == ["141"]
  expect tab.texts(css(".by-press b")) == ["141", "83", "86"]
}
