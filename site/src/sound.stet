// A few soft notes. The puddle answers each block's note with the same interval, turned downward.
import browser
import storage

const middle_hertz = 523.25
const seconds_between_notes = 0.11
const pentatonic = [2, 4, 7, 9, 12]

live muting = storage.slot("muted", false)
pub live is_muted = @muting.value

// A browser only allows sound after a click or a key press, so this is made for the first note.
var audio: AudioContext? = none

pub fn toggle() { @muting.set(not @is_muted) }

pub fn plink(story: Int) {
  interval = pentatonic[story % pentatonic.size]
  play([interval, -interval])
}

pub fn cheer(stars: Int) { play([0, 4, 7, 12, 16, 19][..3 + stars]) }

// Each note is a number of semitones from the middle.
fn play(notes: [Int]) {
  if @is_muted or not window.supports("AudioContext") { return }
  context = @audio else AudioContext()
  @audio = context
  for index, note in notes {
    start = context.current_time + F64(index) * seconds_between_notes
    tone = OscillatorNode(context, frequency: middle_hertz * (F64(note) / 12.0).exp2())
    volume = GainNode(context, gain: 0)
    volume.gain.set_value_at_time(0.1, start)
    volume.gain.exponential_ramp_to_value_at_time(0.001, start + 0.6)
    tone.connect(volume)
    volume.connect(context.destination)
    tone.start(start)
    tone.stop(start + 0.6)
  }
}
