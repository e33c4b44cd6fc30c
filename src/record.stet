// A run as the book keeps it, and the bytes that it's kept as.
import crc
import json { Json }
import ./game { Game, Move }
import ./history { History }
import ./machine { Stage }
import ./rules
import ./score { Score, Slate }

// `stages` is the machine before her first move. It's kept so that the moves can't be made on any
// other, even if a later version builds another machine from the same seed.
pub data Record {
  played_at: Int,  // In milliseconds since 1970.
  slate: Slate,
  moves: List<Move>,
  stages: List<Stage>,
}

pub Record is Json { is_saved = true }

// A run begins at her first move or hint, and rewinding to the marble leaves a mark on the slate.
pub fn Record.has_begun(self) -> Bool { not @moves.is_empty() or @slate is not :clean }

pub fn Record.score(self) -> Score { Score.of(@moves, @slate) }

// A win as an unfinished run. The egg is already firing then, so any move cracks it.
pub fn Record.before_the_crack(self) -> Record {
  Record { ..self, moves: @moves[..@moves.size - 1] }
}

// Makes the moves again. It's none if this is another machine, or if the rules refuse a move.
pub fn Record.play_on(self, stages: [Stage]) -> History? {
  claim if result is some(run) {
    stages == @stages and rules.is_start(run.at(0), stages) and run.moves == @moves
  }

  // Whichever run was recorded is the one that comes out, tick for tick.
  claim every played: History {
    if stages == @stages and rules.is_start(played.at(0), stages) and played.moves == @moves {
      result is some(run) and every tick in 0..=played.tick() { run.at(tick) == played.at(tick) }
    }
  }

  if stages != @stages or stages.is_empty() { return none }
  var run = History.new(Game.new(copy stages))
  for at, move in @moves {
    invariant rules.is_start(run.at(0), stages) and run.moves == @moves[..at]
    invariant every played: History {
      if rules.is_start(played.at(0), stages) and played.moves == @moves {
        every tick in 0..=at { run.at(tick) == played.at(tick) }
      }
    }

    run.play(move) catch _ { return none }
  }

  run
}

// A line of JSON, after a line with its checksum. The rules alone would miss damage that leaves a
// run playable, such as another step or a cleaner slate.
pub fn Record.encode(self) -> List<u8> {
  body = json.encode(self)
  concat([checksum_line(body), body])
}

pub fn Record.decode(contents: [u8]) -> Record? {
  body = try contents.slice(checksum_size, contents.size)
  if contents[..checksum_size] != checksum_line(body).bytes { return none }
  json.decode_saved<Record>(body) catch _ { return none }
}

pub proof fn it_reads_back(record: Record) { claim Record.decode(record.encode()) == record }

const checksum_size = 9

fn checksum_line(body: [u8]) -> Text { "{crc.crc32(0, body).hex(8)}\n" }
