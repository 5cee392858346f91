// What the music box plays after a move.
import ./sign { Sign }

// `pitch` is in semitones above C, and `start` is in seconds from now.
pub data Note { pitch: Int, start: F64 }

const room_pitches = [0, 2, 4, 7, 9]
const seconds_per_room = 0.11

// This is the first line of "Twinkle, Twinkle, Little Star".
const lullaby = [0, 0, 7, 7, 9, 9, 7]
const lullaby_start = 0.9
const seconds_per_beat = 0.3

// Each room that has just lit up rings its note, and a house that has just lit up plays a lullaby.
pub fn tune_for(before: Sign, after: Sign) -> List<Note> {
  var notes = List<Note>()
  for room, wall in after.walls {
    if wall.is_lit() and not before.walls[room].is_lit() {
      notes.push(Note { pitch: room_pitches[room], start: F64(notes.size) * seconds_per_room })
    }
  }

  if after.is_lit() and not before.is_lit() {
    for beat, pitch in lullaby {
      notes.push(Note { pitch, start: lullaby_start + F64(beat) * seconds_per_beat })
    }
  }

  notes
}
