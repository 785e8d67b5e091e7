// The steps behind the claims that compare two replays' lanes.
part of lanes

pub proof fn compare_replays(
  shifts: [Shift],
  fewer: [Fix],
  slower: [Lane],
  more: [Fix],
  faster: [Lane],
  edition: Edition,
  minute: Int,
) {
  require goes_as_far(more, fewer)
  require are_replays_of(slower, shifts, fewer), are_replays_of(faster, shifts, more)
  claim on_lanes(slower, edition, minute) <= on_lanes(faster, edition, minute)

  if shifts.size > 0 {
    last = shifts.size - 1
    compare_replays(shifts[..last], fewer, slower[..last], more, faster[..last], edition, minute)
    compare_lanes(
      shifts[last],
      fewer,
      slower[last],
      more,
      faster[last],
      edition,
      minute,
      shifts[last].runs.size,
    )
  }
}

// A press that finishes one run no later begins the next no later.
proof fn compare_lanes(
  shift: Shift,
  fewer: [Fix],
  slower: Lane,
  more: [Fix],
  faster: Lane,
  edition: Edition,
  minute: Int,
  count: Int,
) {
  require goes_as_far(more, fewer)
  require slower.replays(shift, fewer), faster.replays(shift, more), 0 <= count <= shift.runs.size
  claim count == 0 or faster.timelines[count - 1].to <= slower.timelines[count - 1].to
  claim slower.timelines[..count].sum(it => on_timeline(it, edition, minute))
    <= faster.timelines[..count].sum(it => on_timeline(it, edition, minute))

  if count > 0 {
    compare_lanes(shift, fewer, slower, more, faster, edition, minute, count - 1)
    (slow, fast) = (slower.timelines[count - 1], faster.timelines[count - 1])
    replay.fixing_more_delays_nothing(shift.runs[count - 1], fewer, slow, more, fast)
    prove on_timeline(slow, edition, minute) <= on_timeline(fast, edition, minute)
  }
}
