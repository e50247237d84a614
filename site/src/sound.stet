// The rush of the water and a few noises, all made on the spot.
import browser
import random
import storage
import ./rules/game { Event, hard_speed }

live setting = storage.slot("is_muted", false)
pub live is_muted = @setting.value

data Speaker { context: AudioContext, rush: GainNode }

var speaker: Speaker? = none

pub fn toggle() {
  @setting.set(not @is_muted)
  wake()
}

// A browser allows sound only after a key press or a click, so those call this.
pub fn wake() {
  if @speaker is some(speaker) {
    if speaker.context.state == :suspended { resume(speaker.context) }
  } else if not @is_muted and window.supports("AudioContext") {
    context = AudioContext()
    @speaker = Speaker { context, rush: start_rush(context) }
  }
}

action resume(context: AudioContext) {
  overlap if running

  // If the browser refuses, the game is silent until the next try.
  await context.resume() catch _ { return }
}

// Water is noise with its hiss taken off. It starts out silent.
fn start_rush(context: AudioContext) -> GainNode {
  rate = 22_050
  var rng = random.new(1)
  buffer = context.create_buffer(1, 2 * rate, rate)
  buffer.copy_to_channel(List.filled_by(2 * rate, _ => F32(rng.float() * 2.0 - 1.0)), 0)
  noise = AudioBufferSourceNode(context, buffer: buffer, loop_value: true)
  muffle = BiquadFilterNode(context, type: :lowpass, frequency: 1100.0)
  volume = GainNode(context, gain: 0.0)
  noise.connect(muffle)
  muffle.connect(volume)
  volume.connect(context.destination)
  noise.start()
  volume
}

// Call this every frame. The rush dies away by itself if frames stop, as they do in a hidden tab.
pub fn set_rush(loudness: F64) {
  claim before swell(target) { target == 0.0 or not @is_muted }
  claim swell called

  swell(if @is_muted { 0.0 } else { loudness })
}

fn swell(loudness: F64) {
  Speaker { context, rush } = @speaker else return
  now = context.current_time
  rush.gain.cancel_scheduled_values(now)
  rush.gain.set_target_at_time(loudness, now, 0.08)
  rush.gain.set_target_at_time(0.0, now + 0.3, 0.08)
}

pub fn announce(event: Event) {
  claim if old @is_muted { note never called }

  if @is_muted { return }
  match event {
    :bumped(speed) => note(:sine, 120.0, 40.0, volume: if speed >= hard_speed { 0.5 } else { 0.2 })
    :burst(_) => note(:sawtooth, 60.0, 240.0, length: 0.5)
    :blocked(_) => note(:sine, 180.0, 720.0, volume: 0.3)
    :turned(_) => for click in 0..4 {
      note(:square, 300.0, 200.0, delay: F64(click) * 0.07, length: 0.05)
    }
    :found_duck => for delay in [0.0, 0.16] {
      note(:sawtooth, 640.0, 420.0, delay: delay, length: 0.14)
    }
    :parked => {
      for at, pitch in [523.3, 659.3, 784.0, 1046.5] {
        note(:triangle, pitch, pitch, delay: F64(at) * 0.12, length: 0.6, volume: 0.2)
      }
    }
  }
}

// A note that slides from one pitch to another as it fades.
fn note(
  wave: OscillatorType,
  from: F64,
  to: F64,
  delay: F64 = 0.0,
  length: F64 = 0.22,
  volume: F64 = 0.12,
) {
  context = @speaker?.context else return
  start = context.current_time + delay
  tone = OscillatorNode(context, type: wave)
  tone.frequency.set_value_at_time(from, start)
  tone.frequency.exponential_ramp_to_value_at_time(to, start + length)
  fade = GainNode(context)
  fade.gain.set_value_at_time(volume, start)
  fade.gain.exponential_ramp_to_value_at_time(0.002, start + length)
  tone.connect(fade)
  fade.connect(context.destination)
  tone.start(start)
  tone.stop(start + length)
}
