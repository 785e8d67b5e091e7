// What a newcomer would try first, from the page as it opens. The first is README.md's example.
import test_tabs { css, open_tab }
import ./days { open_on }
import ./reading { blame_line, results, story_part, verdict }
import ./rules/activities { causes }

with test_tabs

test "Friday's suggested fix saves two of its three late trucks" {
  tab = open_tab("/")
  expect tab.texts(css(".lead h2")) == ["Three trucks left late on Friday night"]
  expect tab.texts(css(".waterfall .bar")) == ["1,010", "53", "112", "103", "58", "37", "647"]
  tab.click("Stops, 103 min")
  expect tab.texts(css(".by-cause .bar-row"))[0] == "Web breaks 63"

  tab.click("Replay without Kestrel Mill's web breaks")
  expect verdict(tab)
    == "Without Kestrel Mill's web breaks, Highmoor and Airport would have been on time. Elm Park would still have been late."
  expect results(tab, ["Highmoor", "Airport", "Elm Park"])
    == ["12 min to spare", "26 min to spare", "22 min late"]
  expect tab.texts(css(".week"))
    == ["Over the whole week, 20 trucks left late. This would have saved 9 of them."]
}

test "late pages alone held up Saturday's Elm Park" {
  tab = open_on(:saturday)
  expect blame_line(tab)
    == ["Late pages made one truck late and added 5 minutes, which no press is charged with."]
  expect story_part(tab, "Elm Park", ".story")
    == "It was due out at 01:15 with 48,000 Suburbs copies. It was full at 01:20 (5 min late)."
  expect story_part(tab, "Elm Park", ".shortage")
    == "At 01:15 it was still short of 4,550 Suburbs copies from Comet."
}

test "Sunday's suggested fix saves three trucks" {
  tab = open_on(:sunday)
  expect tab.texts(css(".suggestion p")) == [
    "Removing Kestrel Mill's web breaks would have got three trucks out on time, and taken 22 minutes off the night's lateness.",
  ]
  tab.click("Replay without Kestrel Mill's web breaks")
  expect verdict(tab)
    == "Without Kestrel Mill's web breaks, Airport, Old Town and Central would have been on time. Elm Park would still have been late."
}

test "Monday's suggested fix saves one truck" {
  tab = open_on(:monday)
  expect tab.texts(css(".suggestion p")) == [
    "Removing Bertha's folder jams would have got one truck out on time, and taken 59 minutes off the night's lateness.",
  ]
  tab.click("Replay without Bertha's folder jams")
  expect verdict(tab)
    == "Without Bertha's folder jams, Millbrook would have been on time. Two Rivers would still have been late."
}

test "Wednesday's suggested fix leaves Central short of two editions" {
  tab = open_on(:wednesday)
  tab.click("Replay without the Business edition's late pages")
  expect story_part(tab, "Central", ".shortage")
    == "At 04:15 in the replay, it's still short of 5,936 Sport copies from Comet and 2,614 City copies from Atlas."
  expect story_part(tab, "Central", ".pages-part")
    == "Late pages account for 6 min of its lateness, and Atlas for the other 3 min."
}

test "with every cause ticked, Friday's trucks are all saved, and there's nothing left to win" {
  set_time_limit(120s)
  tab = open_tab("/")
  for cause in causes { tab.click("Remove {cause.label.lower_ascii()}") }
  expect verdict(tab)
    == "With these 14 fixes, Highmoor, Elm Park and Airport would have been on time."

  tab.click(css(".route", text: "Highmoor"))
  expect tab.has_text(css(".story"), "In the replay, it's full at 22:46 (59 min to spare).")
  expect tab.count(css(".shortage")) == 0 and tab.count(css(".gain")) == 0
  expect tab.is_visible("No one cause would have won it a minute.")
}
