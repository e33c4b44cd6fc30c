import system { FakeDisk }
import tasks
import ./samples { record_of, time_to_spare, two_fuses, won }
import ./score { Slate }

with Fs, Disk, FileInfo, FileControl = FakeDisk.new()

const id = MachineId { day: :monday, seed: 1 }

fn shelf() -> Shelf { Shelf { folder: "state/book" } }

fn kept(kind: Kind) -> Record? { shelf().read(id, kind, time_to_spare()) }

fn offer(kind: Kind, record: Record) { shelf().offer(id, kind, record, 1s) }

fn run_at(letters: Str, from_now: Duration) -> Record {
  Record { ..record_of(time_to_spare(), letters), played_at: (Clock.now() + from_now).ms() }
}

test "a run and a best come back as they went in, and there's neither at first" {
  expect kept(:run) is none and kept(:best) is none
  run = run_at("g>", 0s)
  offer(:run, run)
  offer(:best, won(:clean, 4))
  expect kept(:run) == run and kept(:best) == won(:clean, 4)
}

test "the best is the first of those with the most stars and then the earliest finish" (
  wins: List<(Slate, u8)>,
) {
  var offered = List<Record>()
  for (slate, delay) in wins {
    record = Record { ..won(slate, 4 + delay % 3), played_at: offered.size }
    offer(:best, record)
    offered.push(record)
    ranked = offered.sorted_by(win => (-win.slate.stars, win.score().finish))
    expect kept(:best) == ranked[0]
  }
}

test "games that offer their bests at once keep the best of them" {
  simulate(only: [], () => {
    _ = tasks.map([6, 4, 5], finish => shelf().offer(id, :best, won(:clean, finish), forever))
  })

  expect kept(:best) == won(:clean, 4)
}

test "the run that was played last is kept, even if it's saved first" {
  (earlier, later) = (run_at("g", -2s), run_at(">", -1s))
  for run in each([earlier, later], [later, earlier]) { offer(:run, run) }
  expect kept(:run) == later
}

test "a run that was played before the clock was put back doesn't block new ones" {
  offer(:run, run_at("g", 24h))
  offer(:run, run_at(">", 0s))
  expect kept(:run)?.moves == [:walk(:right)]
}

test "what's damaged is neither read nor overwritten" {
  (kind, contents) = each<(Kind, List<u8>)>(
    (:run, []),
    (:run, record_of(time_to_spare(), "<>").encode()),
    (:run, record_of(two_fuses(), ">").encode()),
    (:run, won(:clean, 4).encode()),
    (:best, copy "toast".bytes),
    (:best, record_of(time_to_spare(), "g>>1").encode()),
    (:best, record_of(time_to_spare(), ".".repeat(14)).encode()),
  )
  path = "state/book/monday-1.{kind.name}"
  Fs.files[path] = contents
  expect kept(kind) fails Unreadable { is_out_of_reach: false }
  record = if kind is :best { won(:clean, 4) } else { run_at("g", 0s) }
  expect offer(kind, record) fails Unreadable { is_out_of_reach: false }
  expect Fs.files[path] == contents
}

test "where there can be no folder, nothing is found and a save fails" {
  Fs.files["state"] = []
  nowhere = each(shelf(), Shelf { folder: none })
  expect nowhere.read(id, :run, none) is none
  expect nowhere.offer(id, :run, run_at("g", 0s), 1s) fails io.Error { .. }
}
