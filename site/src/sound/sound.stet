// The family's voices and the music box, made with Web Audio.
import browser
import storage
import ../rules/family { Person }
import ../rules/language { Language, Word }
import ./score { Note, Syllable, syllable_length }

live silenced = storage.slot("what-do-i-call-her-muted", false)
pub live is_muted = @silenced.value

// A browser allows sound only after a click or a key press, so this is made for the first sound.
var audio: AudioContext? = none

// Everything that's sounding goes through this, so that it can all be faded at once.
var channel: GainNode? = none

pub fn set_muted(is_wanted: Bool) {
  @silenced.set(is_wanted)
  hush()
}

pub fn hush() {
  if @audio is some(context) and @channel.take() is some(playing) {
    playing.gain.set_target_at_time(0, context.current_time, 0.05)
  }
}

// Silences what was playing, and returns somewhere to play the next sound, if there can be one.
fn begin() -> (AudioContext, GainNode)? {
  hush()
  if @is_muted { return none }
  if @audio is none and window.supports("AudioContext") { @audio = AudioContext() }
  context = try @audio
  output = GainNode(context)
  output.connect(context.destination)
  @channel = output
  (context, output)
}

pub fn say(word: Word, speaker: Person) {
  (context, output) = begin() else return
  for syllable in score.pronounce(word, speaker) { voice(context, output, syllable) }
}

pub fn play_tune(language: Language) {
  (context, output) = begin() else return
  for note in score.tune(language) { chime(context, output, note) }
}

// A buzz, which two filters shape into a vowel.
fn voice(context: AudioContext, output: GainNode, syllable: Syllable) {
  start = context.current_time + syllable.start
  end = start + syllable_length

  volume = GainNode(context, gain: 0)
  volume.gain.set_value_at_time(0, start)
  volume.gain.linear_ramp_to_value_at_time(0.3, start + 0.04)
  volume.gain.linear_ramp_to_value_at_time(0.22, end - 0.06)
  volume.gain.linear_ramp_to_value_at_time(0, end)
  volume.connect(output)

  buzz = OscillatorNode(context, frequency: syllable.pitch, type: :sawtooth)
  for resonance in [syllable.vowel.low, syllable.vowel.high] {
    mouth = BiquadFilterNode(context, frequency: resonance, q: 5, type: :bandpass)
    buzz.connect(mouth)
    mouth.connect(volume)
  }

  buzz.start(start)
  buzz.stop(end)
}

// A music box's tooth is a pure tone, with a faint high one that dies sooner.
fn chime(context: AudioContext, output: GainNode, note: Note) {
  start = context.current_time + note.start
  for (overtone, loudness, length) in [(1.0, 0.14, 2.2), (4.0, 0.02, 0.4)] {
    volume = GainNode(context, gain: 0)
    volume.gain.set_value_at_time(0, start)
    volume.gain.linear_ramp_to_value_at_time(loudness, start + 0.006)
    volume.gain.exponential_ramp_to_value_at_time(0.0005, start + length)
    volume.connect(output)

    tone = OscillatorNode(context, frequency: note.pitch * overtone)
    tone.connect(volume)
    tone.start(start)
    tone.stop(start + length)
  }
}
