// The file that keeps a game between seasons.
import bytes
import io
import ./envelope
import ./game { Game }

pub table Problem | message: LogLine {
  not_a_save      | "the file doesn't hold a saved game, or is damaged"
  changed         | "something else has changed the file. Move it away and try again."
}

// A save takes some tens of KB at most, so a file that's larger than this isn't worth reading.
const max_bytes = 16 << 20

pub fn encode(game: Game) -> List<u8> { envelope.seal(bytes.encode(game)) }

pub fn decode(contents: [u8]) -> Game? {
  game = try bytes.try_decode<Game>(try envelope.unseal(contents))
  if game.can_go_on() { game } else { none }
}

pub proof fn comes_back_the_same(game: Game) {
  require game.can_go_on()
  claim decode(encode(game)) == game
}

// If any one byte of a save changes, it's refused, and never comes back as some other game.
pub proof fn damage_is_refused(game: Game, damaged: [u8], at: Size, byte: u8) {
  claim if encode(game) returns saved {
    if at < saved.size and byte != saved[at] and damaged == saved.with_item_at(at, byte) {
      decode(damaged) is none
    }
  }

  if encode(game) returns saved {
    if at < saved.size and byte != saved[at] and damaged == saved.with_item_at(at, byte) {
      envelope.shows_damage(saved, bytes.encode(game), damaged, at, byte)
    }
  }
}

// What this run has read from the file or tried to write there. Anything else in it is another
// run's game, which mustn't be overwritten. A write that fails may still have reached the file, so
// there can be several.
pub type Slot { known: List<List<u8>> = [] }

// Returns the game that's saved at this path, which is none if there's no file yet.
pub fn open(path: Path) -> (Slot, Game?) {
  // A game is the one that the file holds, and only a missing file means that there's none.
  claim if succeeds and result.1 is some(found) {
    any io.read(from, _) returned saved { from == path and decode(saved) == found }
  }

  claim if succeeds and result.1 is none {
    any io.read(_, _) failed error { error.reason is :missing }
  }

  contents = io.read(path, max_bytes) catch e {
    if e.reason is :missing { return (Slot {}, none) }
    if e.reason is :too_large { fail Problem.not_a_save }
    fail e
  }

  game = decode(contents) else fail Problem.not_a_save
  (Slot { known: [contents] }, game)
}

type CalledOff {}

// Fails if a game can't be saved at this path. To find out, it begins a save and calls it off.
pub fn check_writable(path: Path) {
  claim never uses files except [io.update]

  io.update(path, max_bytes, wait: 0s, _ => {
    // It never gives any bytes to write, so the file stays as it was.
    claim fails

    fail CalledOff {}
  }) catch e {
    // A file that's busy is being saved by another run, which will be done in a moment.
    if e is io.Error(error) and error.reason is not :busy { fail error }
  }
}

pub fn Slot.store(edit self, path: Path, game: Game) {
  require game.can_go_on()

  // The file is only ever replaced whole and in one step, so a failure can't leave half a save.
  claim never uses files except [io.update]
  claim io.update.calls.size <= 1
  claim if succeeds { io.update(path: path) returned _ }

  contents = encode(game)
  @known.push_unique(contents)
  var was_read = false
  io.update(path, max_bytes, wait: 2s, present => {
    // It's this game that's written, and never over one that this run doesn't know.
    claim if succeeds { result == contents }
    claim if succeeds and present is some(found) {
      any known in @known { known == found }
    }

    was_read = true
    if present is some(found) and not @known.any(known => known == found) { fail Problem.changed }
    copy contents
  }) catch io.Error(error) {
    // This run didn't write a file that's too large to read.
    if error.reason is :too_large and not was_read { fail Problem.changed }
    fail error
  }

  @known = [contents]
}
