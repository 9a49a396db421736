import random
import ./plain_peaks

fn peaks_by(tables: Windows, signal: [F32]) -> List<Peak> {
  finder = Finder(tables, signal.size)
  var survey = Survey(), found = List<Peak>()
  finder.look(signal, edit survey)
  while finder.next_peak(edit survey) is some(peak) { found.push(peak) }
  found
}

fn peaks_of(signal: [F32]) -> List<Peak> { peaks_by(Windows.for_one(signal.size), signal) }

test "the highest peak has about the pitch, the fade and the energy of a lone tone" {
  pitch = each(0.3, 1.0, 2.71)
  fade = each(0.001, 0.004, 0.03)
  signal = List.filled_by(3000, n => F32((-fade * F64(n)).exp() * (pitch * F64(n)).sin()))
  energy = signal.sum(sample => F64(sample * sample))
  peak = peaks_of(signal)[0]

  // A tone's spectrum has half of its power at a distance of `fade`. The guess can't be exact,
  // since the mirror image of a low, short tone pulls its peak down.
  expect peak.exponent.im.is_near(pitch, fade)
  expect fade / 4.0 < -peak.exponent.re < fade * 4.0
  expect energy / 3.0 < peak.energy < energy * 1.1
}

test "peaks are found at both ends of the spectrum" {
  expect peaks_of(List.filled(64, F32(1)))[0].exponent.im == 0.0
  expect peaks_of(List.filled_by(64, n => F32(1 - n % 2 * 2)))[0].exponent.im == tau / 2.0
}

test "silence has no peaks" {
  expect peaks_of(List.filled(each(1, 100), F32(0))).is_empty()
}

test "the peaks are the plain version's, in its order" (seed: u16) {
  var rng = random.new(seed)
  (length, pitch, level) = (1 + rng.below(1500), 3.0 * rng.float(), rng.normal())
  signal = List.filled_by(length, n => F32(rng.normal() + level * (pitch * F64(n)).sin()))
  var plain = plain_peaks.Finder(length)
  expected = plain.find(signal)
  expect peaks_of(signal) == expected
  expect peaks_by(Windows.for_batch([2000, 9000, 1, 1800]), signal) == expected
}

test "a batch shares only the tables that two of its lengths need" {
  expect not Windows.for_batch([500]).can_search(500)
  expect Windows.for_batch([500, 300]).can_search(500)
    and not Windows.for_batch([500, 300]).can_search(501)
  expect Windows.for_batch([5000, 300]).can_search(300)
    and not Windows.for_batch([5000, 300]).can_search(5000)
  expect not Windows.for_one(500).can_search(200)
}

test "peaks that tie are in the plain version's order too" {
  click = List.filled_by(each(1, 40, 600), n => F32(Int(n == 0)))
  var plain = plain_peaks.Finder(click.size)
  expect peaks_of(click) == plain.find(click)
}
