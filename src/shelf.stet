// The book's files. Each machine's run and best have a file each, so that a save costs the same
// however large the book is, and damage to one leaves the rest in use.
import io
import ./machine { Stage }
import ./record { Record }
import ./week { MachineId }

// What's kept for a machine. A run that's over leaves a record that hasn't begun, which still says
// when the machine was played.
pub type Kind = best | run

// A file is there, but it's damaged, or else it's out of reach and may be sound.
pub data Unreadable { is_out_of_reach: Bool = false }

// It has no folder if she has no home. Then it's empty, and every save fails.
pub data Shelf { folder: Path? }

// The record in a file, if it could have been saved there. Without the machine's `stages`, which
// are slow to make, the record's own are taken on trust.
fn sound_record(kind: Kind, contents: [u8], stages: [Stage]?) -> Record {
  claim if succeeds {
    Record.decode(contents) == result
      and (stages is none or stages == result.stages)
      and result.play_on(result.stages) is some(run)
      and (run.now.reaction.status is :cracked) == (kind is :best)
  }

  record = Record.decode(contents) else fail Unreadable {}
  run = record.play_on(stages else record.stages) else fail Unreadable {}
  if (run.now.reaction.status is :cracked) != (kind is :best) { fail Unreadable {} }
  record
}

// Whether `offered` takes the place of `kept`.
pub fn replaces(kind: Kind, offered: Record, kept: Record, now: Int) -> Bool {
  match kind {
    :best => offered.score().beats(kept.score())

    // A run from the future was played before the clock was put back, so it isn't the later one.
    :run => not (offered.played_at < kept.played_at <= now)
  }
}

// What a machine's file should hold once it has been offered this record.
fn merged(kind: Kind, contents: [u8]?, offered: Record, now: Int) -> List<u8> {
  // What's damaged is never overwritten.
  claim if succeeds and contents is some(had) { sound_record(kind, had, offered.stages) succeeds }
  claim if succeeds { contents == result or result == offered.encode() }

  // A best gives way to one with more stars, or as many and an earlier finish, and to no other.
  claim if succeeds
      and kind is :best
      and contents is some(had)
      and Record.decode(had) is some(kept) {
    (new, was) = (offered.score(), kept.score())
    if new.slate.stars > was.slate.stars or (new.slate == was.slate and new.finish < was.finish) {
      result == offered.encode()
    } else {
      result == had
    }
  }

  had = contents else return offered.encode()
  kept = sound_record(kind, had, offered.stages)
  if replaces(kind, offered, kept, now) { offered.encode() } else { copy had }
}

pub fn Shelf.read(self, id: MachineId, kind: Kind, stages: [Stage]?) -> Record? {
  sound_record(kind, try @contents("{id.name()}.{kind.name}"), stages)
}

// Another game may be saving the same file, and this waits that long for its turn.
pub fn Shelf.offer(self, id: MachineId, kind: Kind, record: Record, wait: Duration) {
  path = @path_to_write("{id.name()}.{kind.name}")
  io.update(path, wait: wait, contents => merged(kind, contents, record, Clock.now().ms()))
}

// The machines that have a file.
pub fn Shelf.machines(self) -> Set<MachineId> {
  names = io.list_names(@folder else return Set()) catch e {
    if is_absent(e) { return Set() }
    fail Unreadable { is_out_of_reach: true }
  }

  Set.of(names.filter_map(name => MachineId.from_name(name.cut('.').0)))
}

// This file names the machine to open when she comes back.
const place_file = "place"

fn place_in(contents: [u8]) -> MachineId {
  name = contents.strip_suffix("\n")?.utf8() else fail Unreadable {}
  MachineId.from_name(name) else fail Unreadable {}
}

pub fn Shelf.place(self) -> MachineId? { place_in(try @contents(place_file)) }

pub fn Shelf.mark_place(self, id: MachineId, wait: Duration) {
  io.update(@path_to_write(place_file), wait: wait, contents => {
    if contents is some(had) { _ = place_in(had) }
    concat([id.name(), "\n"])
  })
}

fn is_absent(error: io.Error) -> Bool { error.reason is :missing | :not_folder }

fn Shelf.contents(self, name: Str) -> List<u8>? {
  folder = try @folder
  io.read("{folder}/{name}") catch e {
    if is_absent(e) { return none }
    fail Unreadable { is_out_of_reach: true }
  }
}

fn Shelf.path_to_write(self, name: Str) -> Path {
  folder = @folder else fail io.error("HOME", :missing)
  if not io.exists(folder) { io.make_folders(folder) }
  "{folder}/{name}"
}
