// The sound of the work, which is noise through two filters: a hiss for the jet, and a lower rush
// for the falling rock.
import browser
import icons
import shading { random }
import ./session

const noise_samples = 88_200

// A browser allows sound only after a click, so this is made when it's first switched on.
var mixer: Mixer? = none
var is_on = false
var is_hidden = false

type Mixer { context: AudioContext, jet: GainNode, rockfall: GainNode }

fn Mixer.new() -> Mixer {
  context = AudioContext()
  samples = AudioBuffer(length: noise_samples, sample_rate: 44_100)
  samples.copy_to_channel(Float32Array(List.filled_by(noise_samples, k => random(k) * 2 - 1)), 0)
  noise = AudioBufferSourceNode(context, buffer: samples, loop_value: true)
  noise.start()
  Mixer { context, jet: voice(context, noise, 3800), rockfall: voice(context, noise, 600) }
}

fn voice(context: AudioContext, noise: AudioBufferSourceNode, pitch: Int) -> GainNode {
  filter = BiquadFilterNode(context, type: :bandpass, frequency: pitch, q: 0.7)
  volume = GainNode(context, gain: 0)
  noise.connect(filter)
  filter.connect(volume)
  volume.connect(context.destination)
  volume
}

// The work stops in a hidden tab, and so should its sound.
task watch_visibility {
  loop {
    await Window.wait_for(["visibilitychange"])
    @is_hidden = document.hidden
  }
}

live is_heard = @is_on and not @is_hidden
live jet_volume = if @is_heard and session.status.is_blowing { 0.05 } else { 0.0 }

live rockfall_volume = if @is_heard {
  min(F64(session.tally.airborne).sqrt() / 450.0, 0.3)
} else {
  0.0
}

task follow_the_work {
  run while @mixer is some(sound)
  restart on @jet_volume, @rockfall_volume

  sound.jet.gain.set_target_at_time(@jet_volume, sound.context.current_time, 0.05)
  sound.rockfall.gain.set_target_at_time(@rockfall_volume, sound.context.current_time, 0.15)
}

fn toggle() {
  if @mixer is none and window.supports("AudioContext") { @mixer = Mixer() }
  @is_on = not @is_on
}

pub view SoundButton() {
  <button class="ghost icon" aria-label="Sound" aria-pressed={@is_on} on.click={toggle()}>
    <icons.Icon name={if @is_on { icons.volume_2 } else { icons.volume_x }}/>
  </button>
}
