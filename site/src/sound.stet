// The sounds of a heave, made from plain tones.
import browser
import storage
import ./rules/heave { Outcome }

live muted = storage.slot("muted", false)
pub live is_on = not @muted.value

var audio: AudioContext? = none

// A tone that glides from one pitch to another as it fades. Times are in seconds.
data Tone { from: F64, to: F64, start: F64 = 0.0, length: F64 }

// A browser allows sound only after a click or a key press, so the page calls this at each one.
pub fn wake() {
  if @audio is none and window.supports("AudioContext") { @audio = AudioContext() }
}

pub fn toggle() { @muted.set(@is_on) }

pub fn hop() { play([Tone { from: 380.0, to: 760.0, length: 0.14 }]) }

pub fn heave(outcome: Outcome) { play(tones_of(outcome)) }

pub fn finish(is_happy: Bool) {
  notes = if is_happy { [392.0, 494.0, 587.0, 784.0] } else { [392.0, 349.0, 311.0, 262.0] }
  play(List.filled_by(4, i => Tone {
    from: notes[i],
    to: notes[i],
    start: F64(i) * 0.15,
    length: 0.5,
  }))
}

fn tones_of(outcome: Outcome) -> List<Tone> {
  match outcome {
    :still => [Tone { from: 160.0, to: 150.0, length: 0.2 }]
    :moved(:slide(_)) => [Tone { from: 130.0, to: 200.0, length: 0.45 }]
    :moved(:skid(_)) => [Tone { from: 130.0, to: 340.0, length: 0.55 }]
    :moved(:turn(_)) => [Tone { from: 170.0, to: 520.0, length: 0.55 }]
    :blocked(_) | :snagged(_, _) => [Tone { from: 190.0, to: 50.0, length: 0.2 }]
    :broke(_, _) => List.filled_by(5, i => {
      Tone { from: 1700.0 - F64(i) * 240.0, to: 200.0, start: F64(i) * 0.045, length: 0.06 }
    })
  }
}

fn play(tones: [Tone]) {
  if not @is_on { return }
  context = @audio else return
  for tone in tones {
    start = context.current_time + tone.start
    source = OscillatorNode(context, type: :triangle)
    source.frequency.set_value_at_time(tone.from, start)
    source.frequency.exponential_ramp_to_value_at_time(tone.to, start + tone.length)
    volume = GainNode(context)
    volume.gain.set_value_at_time(0.18, start)
    volume.gain.exponential_ramp_to_value_at_time(0.005, start + tone.length)
    source.connect(volume)
    volume.connect(context.destination)
    source.start(start)
    source.stop(start + tone.length)
  }
}
