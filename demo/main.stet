// Tunes 24 settings of a made-up storage system for latency. Only the first four have any effect.

import knobs { Setting, Tuner, Values }
import random

const pairs = 600

fn declare_settings() -> List<Setting> {
  var settings: List<Setting> = [
    Setting.whole("cache_mb", 16, 16384, start: 32, scale: :log),
    Setting.whole("threads", 1, 32, start: 28),
    Setting.real("fill_factor", 0.5, 1.0, start: 0.55),
    Setting.whole("compress", 0, 1, start: 0),
  ]

  for number in 1..=20 {
    settings.push(Setting.real("spare_{number}", 0.0, 1.0, start: 0.5))
  }

  settings
}

// The best is 10 ms, with a cache of 2048 MB, 12 threads, a fill factor of 0.85 and compression.
fn true_latency(values: Values) -> F64 {
  cache = (F64(values.whole("cache_mb")) / 2048.0).log2() / 3.0
  threads = F64(values.whole("threads") - 12) / 8.0
  fill = (values.real("fill_factor") - 0.85) / 0.15
  uncompressed = F64(1 - values.whole("compress"))
  10.0 + cache * cache + threads * threads + fill * fill + uncompressed
}

fn benchmark(values: Values, edit rng: random.Rng) -> F64 {
  true_latency(values) + 0.5 * rng.normal()
}

fn main() {
  settings = declare_settings()
  var tuner = Tuner.new(settings, :minimize), rng = random.new(1), kept = 0, undone = 0
  before = true_latency(tuner.confirmed())

  for _ in 0..pairs {
    signs = settings.map(_ => rng.chance(0.5))
    pair = tuner.next_pair(signs) else panic("every earlier pair has been scored")
    _ = tuner.report(pair.id, :first, benchmark(pair.first, edit rng))
    match tuner.report(pair.id, :second, benchmark(pair.second, edit rng)) {
      :kept => kept += 1
      :undone => undone += 1
      :recorded | :stayed | :moved => {}
    }
  }

  best = tuner.confirmed()
  Console.print("{pairs} pairs: {kept} moves kept, {undone} undone")
  Console.print("latency: {before.to_fixed(1)} ms -> {true_latency(best).to_fixed(1)} ms")
  Console.print("the settings that seem to matter:")
  for influence in tuner.influences() {
    if not influence.matters { continue }

    value = best.get(influence.name) else panic("every setting has a value")
    shown = match value {
      :real(number) => number.to_fixed(2)
      :whole(number) => "{number}"
    }

    Console.print("  {influence.name} = {shown}")
  }
}
