// Sets a couplet to music. The same words always get the same tune.
import random
import ./words/score { Verse, Voice }

pub data Note { hertz: F64, length: Duration }

// This is a tragedy, so the scale is harmonic minor.
const scale = [0, 2, 3, 5, 7, 8, 11, 12]
const tonic = 0
const dominant = 4
const syllables_in_a_line = 10

table lowest_hertz(voice: Voice) -> F64 {
  :solo(:dolcina)   => 440.0
  :solo(:forchetta) => 329.6
  :solo(:meringa)   => 246.9
  :solo(:zuppo)     => 220.0
  :solo(:coltello)  => 146.8
  :solo(:mestolo)   => 98.0
  :chorus           => 587.3
}

pub fn tune(verse: Verse) -> List<Note> {
  var rng = random.new(verse.couplet.bytes.sum(byte => Int(byte)))
  question = phrase(verse.voice, dominant, edit rng)
  question + phrase(verse.voice, tonic, edit rng)
}

// A phrase is composed backward from its last note, so that it always arrives there smoothly. Its
// rhythm is that of the verse, short and then long.
fn phrase(voice: Voice, last_degree: Int, edit rng: random.Rng) -> List<Note> {
  var degree = last_degree
  var notes: List<Note> = [note(voice, degree, 700ms)]
  for syllable in reverse 1..syllables_in_a_line {
    degree = (degree + rng.below(5) - 2).clamp(0, scale.size - 1)
    notes.push(note(voice, degree, if syllable % 2 == 0 { 210ms } else { 120ms }))
  }

  notes.reversed()
}

fn note(voice: Voice, degree: Int, length: Duration) -> Note {
  Note { hertz: lowest_hertz(voice) * 2.0.pow(F64(scale[degree]) / 12.0), length }
}

test "a tune stays within its singer's octave, and comes home" (couplet: Text) {
  notes = tune(Verse { voice: :solo(:zuppo), couplet })
  expect notes.size == 20 and notes.last()?.hertz == 220.0
  expect notes.all(sung => 220.0 <= sung.hertz <= 440.0)
}
