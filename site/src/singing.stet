// Takes the voices on stage through their verses, one after another, and aloud if that's wanted.
import browser
import ./melody { Note }
import ./words/score { Verse, Voice }

// This is the verse that's being sung, and these are the voices whose mouths are open.
pub var current: Verse? = none
pub live voices: List<Voice> = if @current is some(verse) { [verse.voice] } else { [] }
pub var is_aloud = false

// A browser allows sound only after a click, so this isn't made until the sound is turned on.
var audio: AudioContext? = none
var last_tone: OscillatorNode? = none

pub fn toggle_sound() {
  @is_aloud = not @is_aloud
  if @audio is none and window.supports("AudioContext") { @audio = AudioContext() }
}

// Each note is started only when it's due, and a new scene cuts off the one that's sounding. So a
// singer who's borrowed doesn't even finish the note.
pub fn perform(verses: List<Verse>) {
  if @last_tone is some(tone) { tone.stop() }
  for verse in verses {
    @current = verse
    for note in melody.tune(verse) {
      if @is_aloud { @last_tone = start_tone(note) }
      await sleep(note.length)
    }
  }

  @current = none
}

fn start_tone(note: Note) -> OscillatorNode? {
  context = try @audio
  start = context.current_time
  end = start + F64(note.length.ms()) / 1000.0
  tone = OscillatorNode(context, frequency: note.hertz, type: :sawtooth)
  add_vibrato(context, tone, end)

  // A resonance just above the note turns the buzz into something like a vowel.
  throat = BiquadFilterNode(context, type: :lowpass, frequency: 600.0 + note.hertz, q: 5.0)
  volume = GainNode(context, gain: 0.0)
  volume.gain.set_target_at_time(0.08, start, 0.015)
  volume.gain.set_target_at_time(0.0, end - 0.05, 0.012)
  tone.connect(throat)
  throat.connect(volume)
  volume.connect(context.destination)
  tone.start(start)
  tone.stop(end)
  tone
}

fn add_vibrato(context: AudioContext, tone: OscillatorNode, end: F64) {
  wobble = OscillatorNode(context, frequency: 6.0)
  cents = GainNode(context, gain: 45.0)
  wobble.connect(cents)
  cents.connect(tone.detune)
  wobble.start()
  wobble.stop(end)
}
