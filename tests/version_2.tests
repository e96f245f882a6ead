// Every later release has to read this save. Never write it anew. If its pair would get other
// trials, earlier releases would misread the new saves too, so the version has to be raised.

import knobs { Tuner }

// Dials x and y are at 0.1 and 0.05, a switch is held, and crashes have halved the nudges.
const with_halving: Text = [
  "knobs-save:2:gpqo8PKKDhNfGIRJ3WU/dBl+7YCNgzviPfejBt8wHUD0YeaeZrEO9kF44jMzMzMzM8M/wYJm4pqZmZm",
  "Zmbk/wMVEAcKCZuIAAAAAAAAAAOIAAAAAAADwP0F54jMzMzMzM8M/wYJm4pqZmZmZmak/wMVEAcKCZuIAAAAAAAAAAOI",
  "AAAAAAADwP0JvbuIzMzMzMzPDP8EvcgHAxUQBwi9yAAHggn3A4evxAgAAAAAAAPA/AAAAAAAA8D/xBQAAAAAAAAAAAAA",
  "AAAAAAAAAAAAAAAAAAAAAAAAAAAAAAAAAAAAAAAABgaPW8QMAAAAAAAAAAAAAAAAAAAAAAAAAAAAAAADAaq8Cgzpeq3o",
  "D1uIAAAAAAAAAQALiAAAAAAAA8D+BFJ6jBvEG3zDLZfy+AdRm8uIAAAAAAAAAQEF44gAAAAAAAAAAAuIAAAAAAAAAAOI",
  "AAAAAAAAAAOIAAAAAAAAAQEF54gAAAAAAAAAAAuIAAAAAAAAAAOIAAAAAAAAAAOIAAAAAAAAAQEJvbuIAAAAAAAAAwAL",
  "iAAAAAAAA8L/iKCn+lgwTvj+EIAeHIg+gr6kA8QMAAAAAAAAAAAAAAAAAAAAAAAAAAAAAAABDAAABAYILPNj0C2IKg9l",
  "wJX/AkMEdQEMBAQHgwYJm4gAAAAAAAPA/:590273ba",
].join("")

test "a version 2 save, with halved nudges, a held switch and a pair near a bound" {
  var tuner = Tuner.resume(with_halving)
  expect "{tuner.current()}" == "x=0.1 y=0.05 on=1" and tuner.held() == ["on"]
  expect tuner.pending() == [10] and not tuner.awaits(10, :first)
  expect tuner.trials(10) is some(pair)
    and "{pair.first}, {pair.second}"
      == "x=0.17463132363538006 y=0.1 on=1, x=0.025368676364619945 y=0 on=1"
  expect tuner.report(10, :second, 2.0) == :recorded
}

test "a version 2 save that's resumed and saved again has the same text" {
  expect Tuner.resume(with_halving).save() == with_halving
}
