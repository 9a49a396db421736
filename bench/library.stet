// Makes up a Foley library to time the program on: `library FOLDER` writes the same 1,000 takes on
// every run. Each is a 24-bit WAV file of 0.4 to 3 seconds, with a little hiss throughout.
import cores
import io
import math { tau }
import random { Rng }

const takes = 1000

table Prop {
  glass
  pipe
  pan
  knock
  scrape
}

// `life` is the seconds that it takes to fade by one neper.
data Ring { hertz: F64, level: F64, life: F64, phase: F64 }

fn between(edit rng: Rng, low: F64, high: F64) -> F64 { low * (high / low).pow(rng.float()) }

fn any_ring(edit rng: Rng, hertz: (F64, F64), life: (F64, F64)) -> Ring {
  Ring {
    hertz: between(edit rng, hertz.0, hertz.1),
    level: between(edit rng, 0.1, 1.0),
    life: between(edit rng, life.0, life.1),
    phase: tau * rng.float(),
  }
}

fn rings_of(prop: Prop, edit rng: Rng) -> List<Ring> {
  var rings = List<Ring>()
  match prop {
    :glass | :pipe => {
      count = rng.between(5, 10)
      lowest = if prop == :glass { 600.0 } else { 200.0 }
      while rings.size < count {
        ring = any_ring(edit rng, (lowest, 12_000.0), (0.15, 1.2))
        rings.push(ring)
        if rings.size < count and rng.chance(0.3) {
          twin = (ring.hertz + 0.5, ring.hertz + 6.0)
          rings.push(any_ring(edit rng, twin, (0.8 * ring.life, 1.2 * ring.life)))
        }
      }
    }
    :pan => for _ in 0..rng.between(140, 160) {
      rings.push(any_ring(edit rng, (200.0, 14_000.0), (0.03, 0.5)))
    }
    :knock => for _ in 0..rng.between(6, 20) {
      rings.push(any_ring(edit rng, (150.0, 5000.0), (0.004, 0.04)))
    }
    :scrape => {}
  }

  rings
}

// Adds a burst of noise, and the rings.
fn strike(edit levels: [F64], rings: [Ring], force: F64, burst: F64, rate: F64, edit rng: Rng) {
  for n, edit level in levels {
    level += force * rng.normal() * (-F64(n) / rate / burst).exp()
  }

  for ring in rings {
    (shrink, angle) = ((-1.0 / (ring.life * rate)).exp(), tau * ring.hertz / rate)
    (turn_re, turn_im) = (shrink * angle.cos(), shrink * angle.sin())
    var re = force * ring.level * ring.phase.cos(), im = force * ring.level * ring.phase.sin()
    for edit level in levels {
      if re.abs() + im.abs() < 1e-12 { break }
      level += re
      (re, im) = (re * turn_re - im * turn_im, re * turn_im + im * turn_re)
    }
  }
}

fn add_room(edit levels: [F64], rate: F64, edit rng: Rng) {
  dry = copy levels
  for _ in 0..40 {
    seconds = between(edit rng, 0.004, 0.25)
    gain = 0.15 * rng.normal() * (-seconds / 0.08).exp()
    delay = (seconds * rate).to_int_clamped(0, levels.size)
    for n in delay..levels.size { levels[n] += gain * dry[n - delay] }
  }
}

fn wav_file(levels: [F64], channels: Int, rate: Int, edit rng: Rng) -> List<u8> {
  size = 3 * channels * levels.size
  var file: List<u8> = copy "RIFF".bytes
  file.put_le32(u32(36 + size.round_up(2)))
  file.extend("WAVEfmt ")
  for word in [16, 1 + (channels << 16), rate, 3 * channels * rate, 3 * channels + (24 << 16)] {
    file.put_le32(u32(word))
  }

  file.extend("data")
  file.put_le32(u32(size))
  gain = between(edit rng, 0.2, 0.9) / (levels.map(level => level.abs()).max() else 1.0)
  hiss = between(edit rng, 3e-5, 3e-4)
  for level in levels {
    for channel in 0..channels {
      heard = gain * level * (1.0 - 0.2 * F64(channel)) + hiss * rng.normal()
      file.extend(u32.wrap((heard * F64(1 << 23)).to_int_clamped()).le_bytes()[..3])
    }
  }

  file.grow_by(size % 2, 0)
  file
}

fn record(folder: Path, number: Int) {
  var rng = random.stream(1, number)
  prop = if number % 10 == 9 { Prop.scrape } else { Prop.all[rng.below(4)] }
  (channels, rate) = match rng.below(10) {
    0 => (2, 48_000)
    1 => (1, 96_000)
    else => (1, 48_000)
  }

  per_second = F64(rate)
  var levels = List.filled(((0.4 + 2.6 * rng.float()) * per_second).to_int_clamped(), 0.0)
  start = (between(edit rng, 0.01, 0.06) * per_second).to_int_clamped()
  rings = rings_of(prop, edit rng)
  burst = if prop == :scrape { between(edit rng, 0.1, 0.6) } else { 0.001 }
  strike(edit levels[start..], rings, 1.0, burst, per_second, edit rng)
  var name = "{number.zero_pad(4)}-{prop.name}"
  if rng.chance(0.1) {
    again = start + (between(edit rng, 0.08, 0.3) * per_second).to_int_clamped()
    strike(edit levels[again..], rings, 0.4, burst, per_second, edit rng)
    name.add("-bounce")
  }

  if rng.chance(0.2) {
    add_room(edit levels, per_second, edit rng)
    name.add("-room")
  }

  io.save("{folder}/{name}.wav", wav_file(levels, channels, rate, edit rng), durable: false)
}

fn main() -> u8 {
  [name] = Env.args() else return io.report(2, "usage: library FOLDER")
  folder: Path = "{name}"
  io.make_folders(folder)
  _ = cores.map(List.filled_by(takes, number => number), number => record(folder, number))
  0
}
