import ./machine { Stage }
import ./samples { after, history_after, missing_skittle, needs_detour, wait_until_stopped }

fn report_of(stages: List<Stage>, letters: Str) -> Report {
  var game = after(stages, letters)
  waits = ".".repeat(wait_until_stopped(edit game))
  Report.new(history_after(stages, letters + waits))
}

test "a repair at the last moment has no ticks to spare" {
  expect report_of(missing_skittle(), ">....t>>>1").lines()
    == ["1 repair in 15 ticks", "1 part scavenged, 0 detours", "Closest call: not a tick to spare!"]
}

test "a detour counts even if she took it down afterward" {
  expect report_of(needs_detour(), "g>>1<t>>>1<<....t")
    == Report { ticks: 23, repairs: 1, scavenged: 2, detours: 1, closest_call: 8 }
}
