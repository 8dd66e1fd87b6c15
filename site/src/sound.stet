// A few soft notes. The puddle answers each block's note with the same interval, turned downward.
import browser
import storage

const middle_hertz = 523.25
const seconds_between_notes = 0.11
const pentatonic = [2, 4, 7, 9, 12]

live muting = storage.slot("muted", false)
pub live is_muted = @muting.value

// A browser only allows sound after a click or a key press, so this is made for the first note.
var audio: AudioContext? = none

// The tones that may not have ended, each with when it does by the audio's clock.
var tones: List<(OscillatorNode, F64)> = []

pub fn toggle() { @muting.set(not @is_muted) }

pub fn plink(story: Int) {
  interval = pentatonic[story % pentatonic.size]
  play([interval, -interval])
}

pub fn cheer(stars: Int) { play([0, 4, 7, 12, 16, 19][..3 + stars]) }

// Each note is a number of semitones from the middle.
action play(notes: List<Int>) {
  // Of the moves that are made while the audio wakes, only the last is heard.
  restart if running

  if @is_muted or not window.supports("AudioContext") { return }
  if @audio is some(stopped) and stopped.state != :running {
    await wake(stopped)
    if @is_muted { return }
  }

  context = @audio else AudioContext()
  @audio = context
  @tones.retain(((_, end)) => end > context.current_time)
  for index, note in notes {
    start = context.current_time + F64(index) * seconds_between_notes
    end = start + 0.6
    tone = OscillatorNode(context, frequency: middle_hertz * (F64(note) / 12.0).exp2())
    volume = GainNode(context, gain: 0)
    volume.gain.set_value_at_time(0.1, start)
    volume.gain.exponential_ramp_to_value_at_time(0.001, end)
    tone.connect(volume)
    volume.connect(context.destination)
    tone.start(start)
    tone.stop(end)
    @tones.push((tone, end))
  }
}

// The audio's clock has stood still, so any tone that was cut off would go on from there.
fn wake(context: AudioContext) {
  for (tone, _) in @tones { tone.stop() }
  @tones.clear()

  // Audio that has been closed can't be woken, and has to be made again.
  await context.resume() catch _ { @audio = none }
}
