import ./examples { flat_out, night_of, notice, run_of, standing, truck_of }

test "a truck's gains list each cause that wins it even a minute, with the largest first" {
  notices = [notice(:wash_up, 0, 1), notice(:web_break, 1, 51), notice(:folder_jam, 51, 111)]
  run = run_of(standing(111) + flat_out(2), notices: notices)
  night = night_of([run], [truck_of("Any", 9, [(:city, 2000)])])
  found = gains(try_each(night, []), night.as_recorded(), 0)
  expect found.map(gain => (gain.cause, gain.minutes, gain.ready))
    == [(:folder_jam, 60, 53), (:web_break, 50, 63), (:wash_up, 1, 112)]
}
