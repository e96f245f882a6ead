// Every later release has to read these saves, which the first one wrote. Never write them anew.
// Their run has a real x on a log scale and a whole t, and two nudges in each round.

import crc
import knobs { Setting, Tuner }
import random
import ./helpers { report_trial }

const with_move: Text = [
  "knobs-save:1:gpqo8PKKDhNfGIRJ3WU/dBl+7YCNgzviPfeiBd8wHUD0YeaeDvZBeOIzMzMzMzPDP8GCZuIAAAAAAAD",
  "gP8AAbsKCZuJ7FK5H4XqEP+IAAAAAAADwP0F04jMzMzMzM8M/wS9yCMDFRMIvcgEYIIGj1vEC0iXviT6Ou78AAAAAAAA",
  "AAIJ9wOHr8QYAAAAAAADwPwAAAAAAAPA/AAAAAAAA8D8AAAAAAADwPwAAAAAAAPA/AAAAAAAA8D/xBaCZmZmZmbk/oJm",
  "ZmZmZuT+gmZmZmZm5P6CZmZmZmbk/oJmZmZmZuT8JgaPW8QIAAAAAAAAAAAAAAAAAAAAAwGqvA4M6Xqt6A9biAAAAAAA",
  "AAEAC4gAAAAAAAPA/gRSeogbxBt8wy2X8vgHUZvLiAAAAAAAAGEBBeOIAAAAAAAAYQAbijPzva54jC0DifUlg58jf8z/",
  "iAAAAAAAAGEBBdOIAAAAAAAAAAAbiAAAAAAAAAADiAAAAAAAAAACDIAeHIg+gAvECAAAAAAAAGEAAAAAAAAAAAEIAAII",
  "LPNj0D2IOg9lwJX/AkMCVnuDBgmbiAAAAAAAAAEA=:37f759f2",
].join("")

const with_hold: Text = [
  "knobs-save:1:gpqo8PKKDhNfGIRJ3WU/dBl+7YCNgzviPfeiBd8wHUD0YeaeDvZBeOIzMzMzMzPDP8GCZuIAAAAAAAD",
  "gP8AAbsKCZuJ7FK5H4XqEP+IAAAAAAADwP0F04jMzMzMzM8M/wS9yCMDFRMIvcgEYIOCCfcDh6/EIAAAAAAAA8D8AAAA",
  "AAADwPwAAAAAAAPA/AAAAAAAA8D8AAAAAAADwPwAAAAAAAPA/AAAAAAAA8D8AAAAAAADwP/EFoJmZmZmZuT+gmZmZmZm",
  "5P6CZmZmZmbk/oJmZmZmZuT+gmZmZmZm5Pw2Bo9bxAgAAAAAAAAAAAAAAAAAAAADAaq8Egzpeq3oD1uIAAAAAAAAAQAL",
  "iAAAAAAAA8D+BFJ6iBvEG3zDLZfy+AdRm8uIAAAAAAAAYQEF44gAAAAAAABhABuKM/O9rniMLQOJ9SWDnyN/zP+IAAAA",
  "AAAAgQEF04gAAAAAAAAAACOIAAAAAAAAAAOIAAAAAAAAAAIMgB4ciD6AA8QIAAAAAAAAAAAAAAAAAAAAAQgEAggs82PQ",
  "UZhGD2XAlf8CQwLFxwYJm4gAAAAAAAAxAwYJm4gAAAAAAAAhAEoPZcCV/wJDBHUBCAQDAlU/gE4PZcCV/wJDBHUBCAQD",
  "g4A==:c9318206",
].join("")

test "a version 1 save, with a confirmation that has one score" {
  var tuner = Tuner.resume(with_move)
  expect "{tuner.current()}" == "x=0.3045731065772626 t=8" and tuner.pending() == [14]

  // It's the third undone move in a row.
  expect tuner.report(14, :second, 1.0) == :undone
  expect "{tuner.current()}" == "x=0.5 t=8" and tuner.held() == ["x"]
  expect tuner.step_size().is_near(1.6.pow(-0.602), 1e-12)
}

test "a version 1 save, with a hold, a scored repeat, a crash and a pair with no score" {
  var tuner = Tuner.resume(with_hold)
  expect tuner.held() == ["x"] and tuner.pending() == [18, 19]
  expect tuner.trials(19) is some(pair) and "{pair.first}, {pair.second}" == "x=0.5 t=4, x=0.5 t=12"

  expect tuner.report(18, :first, 1.0) == :recorded and tuner.report(19, :first, 1.0) == :recorded
  expect tuner.report(19, :second, 3.0) == :moved and "{tuner.current()}" == "x=0.5 t=4"
  expect tuner.noise() == 0.10000000000000009 and tuner.step_size() == 0.726557097030284
  expect tuner.influences().map(found => (found.name, found.slope, found.p_value))
    == [("x", 3.392392009030635, 0.28876705435715605), ("t", 0.861111111111111, 1.0)]
  expect tuner.next_pair([true, true]) is some(next) and next.id == 20
}

// The release that added multiple_of wrote this one, and it has to be read for good too. Its block
// is at 32768, in multiples of 4096, and has taken one step that was too small to change it.
const with_multiples: Text = [
  "knobs-save:1:gpqo8PKKDhNfGIRJ3WU/dBl+7YCNgzviPfehBt8wHUD0YeaeZrEO9kVibG9ja+IzMzMzMzPDP8Evchk",
  "AgMDFRBkAEMIvchkAEBoAAALggn3A4evxAgAAAAAAAAhAAAAAAAAACEDxBQAAAAAAAAAAAAAAAAAAAAAAAAAAAAAAAAA",
  "AAAAAAAAAAAAAAAAAAAABgaPW8QHRExw9wdGDv8BqrwGDOl6regPW4gAAAAAAAABAAuK4HoXrUbiuP4EUnqEG8QbfMMt",
  "l/L4B1Gby4gAAAAAAAABARWJsb2Nr4gAAAAAAAABAAuKamZmZmZkiQOIoKf6WDBO+P4MgB4ciD6AA8QEAAAAAAAAAAEE",
  "Aggs82PQIYA==:00f71619",
].join("")

test "a version 1 save, with a setting that's kept to multiples" {
  var tuner = Tuner.resume(with_multiples)
  expect "{tuner.current()}" == "block=32768"
  expect tuner.next_pair([true]) is some(pair)
    and "{pair.first}, {pair.second}" == "block=49152, block=12288"
}

// The last release of version 1 wrote this one. Its pair 10 went out with y at 0.1993 and 0.
const near_a_bound: Text = [
  "knobs-save:1:gpqo8PKKDhNfGIRJ3WU/dBl+7YCNgzviPfejBt8wHUD0YeaeZrEO9kF44jMzMzMzM8M/wYJm4pqZmZm",
  "Zmbk/wMVEAcKCZuIAAAAAAAAAAOIAAAAAAADwP0F54jMzMzMzM8M/wYJm4pqZmZmZmak/wMVEAcKCZuIAAAAAAAAAAOI",
  "AAAAAAADwP0JvbuIzMzMzMzPDP8EvcgHAxUQBwi9yAAHggn3A4evxAgAAAAAAAPA/AAAAAAAA8D/xBQAAAAAAAAAAAAA",
  "AAAAAAAAAAAAAAAAAAAAAAAAAAAAAAAAAAAAAAAABgaPW8QMAAAAAAAAAAAAAAAAAAAAAAAAAAAAAAADAaq8Cgzpeq3o",
  "D1uIAAAAAAAAAQALiAAAAAAAA8D+BFJ6jBvEG3zDLZfy+AdRm8uIAAAAAAAAAQEF44gAAAAAAAAAAAuIAAAAAAAAAAOI",
  "AAAAAAAAAAOIAAAAAAAAAQEF54gAAAAAAAAAAAuIAAAAAAAAAAOIAAAAAAAAAAOIAAAAAAAAAQEJvbuIAAAAAAAAAwAL",
  "iAAAAAAAA8L/iKCn+lgwTvj+DIAeHIg+gAPEDAAAAAAAAAAAAAAAAAAAAAAAAAAAAAAAAQwAAAIILPNj0C2IKg9lwJX/",
  "AkMEdQEMBAQHgwYJm4gAAAAAAAPA/:10952a58",
].join("")

test "a version 1 save keeps its values and what's owed, and goes on by today's rules" {
  var tuner = Tuner.resume(near_a_bound)
  expect "{tuner.current()}" == "x=0.1 y=0.05 on=1"
  expect tuner.pending() == [10] and not tuner.awaits(10, :first)
  expect tuner.trials(10) is some(pair)
    and "{pair.first}, {pair.second}" == "x=0.2 y=0.1 on=1, x=0 y=0 on=0"
  expect tuner.report(10, :second, 2.0) == :recorded and tuner.save().starts_with("knobs-save:2:")
}

// The checksum is of what the last release of version 1 answered.
test "a run that's clear of bounds and of pairs with two crashes goes as it did then" {
  settings = [
    Setting.real("x", 0.0, 1.0, 0.5, nudge: 0.04),
    Setting.real("y", 0.01, 100.0, 1.0, :log, 0.04),
    Setting.whole("n", 4, 400, 200, nudge: 0.04, multiple_of: 4),
  ]

  var tuner = Tuner.new(settings, :minimize), rng = random.new(1), answers = ""
  for _ in 0..1000 {
    pair = tuner.next_pair(settings.map(_ => rng.chance(0.5))) else panic("no score is owed")
    first: F64? = if rng.chance(0.2) { none } else { rng.normal().powi(5) }
    _ = report_trial(edit tuner, pair.id, :first, first)
    outcome = tuner.report(pair.id, :second, rng.normal())
    answers.add("{pair} {outcome.name} {tuner.influences().map(found => found.p_value)}")
  }

  expect crc.crc32(0, answers) == 2939803953
}
