import ./examples { all_of, flat_out, half_of, night_of, notice, run_of, standing, truck_of }
import ./fixes { Place }
import ./records { Minute, Notice }

// The press stands for ten minutes and prints for one. Its trucks share that minute's copies.
fn ten_minutes_lost(notices: List<Notice>, dues: [Minute]) -> Night {
  run = run_of(standing(10) + flat_out(1), notices: notices)
  night_of([run], dues.map(due => truck_of("Any", due, [(:city, 1)])))
}

const comet = Place.group(:press(:comet))
const marsh = Place.group(:crew(:marsh))
const kestrel = Place.group(:supplier(:kestrel))

test "each cause is tried only against those who could own it" {
  expect causes.map(cause => candidates.count(fix => fix.cause == cause))
    == [7, 4, 4, 3, 3, 3, 3, 3, 3, 3, 3, 3, 3, 3]
  expect candidates.filter(fix => fix.place == kestrel)
    == [Cause(:web_break), :weak_paper, :creases].map(cause => all_of(cause, place: kestrel))
  expect candidates.filter(fix => fix.place == marsh)
    == [half_of(:wash_up, place: marsh), half_of(:plate_change, place: marsh)]
  expect candidates.count(fix => fix.size == :half) == 8
}

test "minutes to spare aren't counted, so these tie, and come in the order of their causes" {
  night = ten_minutes_lost([notice(:folder_jam, 0, 7), notice(:web_break, 7, 10)], [9])
  expect best_fixes([night], []) == [
    Prospect { fix: all_of(:web_break, place: kestrel), trucks: 1, minutes: 2 },
    Prospect { fix: all_of(:folder_jam, place: comet), trucks: 1, minutes: 2 },
  ]
}

test "trucks rank before minutes, and a fix that only wins minutes isn't listed" {
  jammed = ten_minutes_lost([notice(:folder_jam, 0, 9), notice(:wash_up, 9, 10)], [2])
  broken = ten_minutes_lost([notice(:web_break, 0, 2), notice(:mailroom_jam, 2, 10)], [10, 9])
  expect best_fixes([jammed, broken], []).map(it => (it.fix.cause, it.trucks, it.minutes))
    == [(:web_break, 2, 3), (:mailroom_jam, 2, 3), (:folder_jam, 1, 9)]
}

test "a fix isn't offered if as large a one covers its runs already" {
  night = ten_minutes_lost([notice(:wash_up, 0, 10)], [6, 1, 0])
  expect best_fixes([night], []).map(it => it.fix) == [half_of(:wash_up, place: marsh)]
  for chosen in [half_of(:wash_up, place: comet), all_of(:wash_up, place: marsh)] {
    expect best_fixes([night], [chosen]).is_empty()
  }
}
