import ./examples { flat_out, night_of, run_of, standing }
import ./records { Reading }

test "a press is said to be losing whatever costs it most in that minute" {
  creased = Reading {
    speed: 900,
    good: 600,
    spoiled: 300,
    slowed_by: :weak_paper,
    spoiled_by: :creases,
  }

  slow = Reading { ..creased, speed: 700, spoiled: 100 }
  run = run_of(standing(1) + [creased, slow] + flat_out(1), pages_due: 5, pages_in: 1)
  lane = night_of([run], []).as_recorded().lanes[0]
  expect [0, 1, 2, 3, 4].map(minute => lane.doing_at(minute))
    == [some(:waiting), some(:losing(:creases)), some(:losing(:weak_paper)), some(:printing), none]
}
