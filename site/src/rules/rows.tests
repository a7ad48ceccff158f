import ./drive { drives_of }
import ./findings { Findings }
import ./limits { Check, Limit, Limits, Rating }
import ./notation
import ./sketches { Pause, SteppedSketch, by_hand, in_steps, slew_rates, steps_of, unrolled }
import ./tilt { Coil, Tilt }

fn breaches_in(sequence: Sequence, tilt: Tilt, rating: Rating) -> List<Breach> {
  limits = Limits { x: rating, y: rating, z: rating, window: 100 }
  Findings(drives_of(sequence, tilt, limits.window), limits).breaches
}

// Each row's first stretch, its steps and when its worst stretch begins.
fn outline(text: Str, rating: Rating) -> List<(Int, Int, List<Int>, Int)> {
  sequence = notation.parse(text).sequence
  rows_of(breaches_in(sequence, Tilt {}, rating), sequence).map(
    row => (
      row.first().span.from,
      row.first().span.to,
      row.steps(sequence.period),
      row.worst().span.from,
    )
  )
}

const only_slew = Rating { strength: 999, heating: 999 }
const only_strength = Rating { slew: 9999, heating: 999 }

test "stretches that only touch have their own rows, until another step's overlaps both" {
  // Step 1 is steep until 100 µs, and step 2 from then until 200 µs.
  corners = "100 a 0 0\n200 b 0 0\n1000 0 0 0"
  expect outline("table a 20 0\ntable b 20 20\n{corners}", only_slew)
    == [(0, 100, [1], 0), (1100, 1200, [2], 1100)]
  expect outline("table a 20 0 20\ntable b 20 20 50\n{corners}", only_slew)
    == [(0, 100, [1, 2, 3], 2000)]
}

test "a step that's over twice in one row is counted once, and a tie goes to the earliest" {
  // Step 1 dips under the limit in the middle. Step 2 doesn't, and it goes over sooner in its step.
  text = "table a 50 60 60\ntable b 0 60 60\n100 a 0 0\n200 b 0 0\n300 60 0 0\n400 0 0 0"
  expect outline(text, only_strength) == [(80, 120, [1, 2, 3], 266)]
}

fn rating_of(allowed: Pause) -> Rating {
  (gentle, fast) = (Limit.units(allowed * 1000), Limit.units(allowed * 100_000))
  Rating { strength: gentle, slew: fast, heating: gentle }
}

// A slow model of the rows. It plays each step alone, and merges any two rows that have a pair of
// stretches in common time, until none are left.
data Stretch { step: Int, breach: Breach }

fn plain_rows(stepped: SteppedSketch, tilt: Tilt, rating: Rating) -> List<List<Stretch>> {
  var rows = List<List<Stretch>>()
  for i, corners in steps_of(stepped) {
    alone = Sequence.from_corners("", corners, 1) else panic("a step is valid")
    for breach in breaches_in(alone, tilt, rating).filter(it => it.check != :heating) {
      met = rows.filter(row => meets(row, breach))
      rows.retain(row => not meets(row, breach))
      rows.push(met.flatten() + [Stretch { step: i + 1, breach }])
    }
  }

  rows.map(row => row.sorted_by(it => (it.step, it.breach.span.from)))
}

fn meets(row: [Stretch], breach: Breach) -> Bool {
  row.any(
    it => (it.breach.coil, it.breach.check) == (breach.coil, breach.check)
      and max(it.breach.span.from, breach.span.from) < min(it.breach.span.to, breach.span.to)
  )
}

test "the rows are those of a model that plays each step alone and compares every pair" (
  stepped: SteppedSketch,
  tilt: Tilt,
  allowed: Pause,
) {
  sequence = in_steps(stepped)
  breaches = breaches_in(sequence, tilt, rating_of(allowed))
  rows = rows_of(breaches, sequence)
  expect rows.first()?.first() == breaches.first()
  expect rows.is_sorted_by(row => row.first().trips_at)
  expect rows.filter(row => row.first().check == :heating).map(row => row.stretches.size)
    == breaches.filter(it => it.check == :heating).map(_ => 1)

  plain = plain_rows(stepped, tilt, rating_of(allowed))
  expect rows.count(row => row.first().check != :heating) == plain.size
  for stretches in plain {
    var worst = stretches[0]
    for it in stretches {
      if it.breach.peak > worst.breach.peak { worst = it }
    }

    expect rows.any(
      row => is_played_as(row.first(), stretches[0], sequence.period)
        and is_played_as(row.worst(), worst, sequence.period)
        and row.steps(sequence.period)
          == [1, 2, 3, 4, 5, 6].filter(step => stretches.any(it => it.step == step))
    )
  }
}

fn is_played_as(breach: Breach, stretch: Stretch, period: Int) -> Bool {
  (alone, start) = (stretch.breach, (stretch.step - 1) * period)
  (breach.coil, breach.check, breach.peak) == (alone.coil, alone.check, alone.peak)
    and (breach.span.from, breach.span.to) == (start + alone.span.from, start + alone.span.to)
}

test "a row counts just the steps that are over there, going by every microsecond" (
  stepped: SteppedSketch,
  tilt: Tilt,
  allowed: Pause,
  coil: Coil,
) {
  (sequence, period) = (in_steps(stepped), in_steps(stepped).period)
  rows = rows_of(breaches_in(sequence, tilt, rating_of(allowed)), sequence)
  samples = unrolled(by_hand(stepped), tilt.mix(coil))
  slews = slew_rates(samples)
  for check in [Check.strength, Check.slew] {
    // How far over the limit the coil gets in each microsecond of the first pass.
    excess = List.filled_by(sequence.pass, at => if check == :slew {
      slews[at] - F64(allowed) * 100.0
    } else {
      max(samples[at].abs(), samples[at + 1].abs()) - F64(allowed)
    })

    var has_row = List.filled(period, false)
    for row in rows.filter(it => (it.first().coil, it.first().check) == (coil, check)) {
      from = row.stretches.map(it => it.span.from % period).min() else panic("it isn't empty")
      to = row.stretches.map(it => (it.span.to - 1) % period + 1).max() else panic("it isn't empty")
      has_row[from..to].fill(true)
      for i in 0..stepped.count {
        most = excess[i * period + from..i * period + to].max() else panic("it isn't empty")

        // The model's floats can't settle a tie.
        if most.abs() > 1e-9 { expect row.steps(period).has(i + 1) == (most > 0.0) }
      }
    }

    for at, over in excess { expect over < 1e-9 or has_row[at % period] }
  }
}
