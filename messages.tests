// What each failure says.

import ./braid { CeilingError, DecodeError, LoadError, MergeError, TotalTooLarge }

// Each failure's message, and the sentence that it should be.
fn sentences() -> List<(Text, Text)> {
  [
    ("{TotalTooLarge {}}", "a braid can't count more than 2^63 - 1 in all"),
    ("{CeilingError.overflowed}", "the braid's top layer overflowed"),
    ("{LoadError.not_a_braid}", "the bytes aren't a saved braid"),
    (
      "{LoadError.unknown_version}",
      "the braid was saved in a version that this release doesn't know",
    ),
    ("{LoadError.damaged}", "the saved braid is damaged"),
    ("{MergeError.different_seeds}", "the braids have different seeds"),
    ("{MergeError.different_layers}", "the braids have different layers"),
    ("{MergeError.total_too_large}", "the braids have counted more than 2^63 - 1 between them"),
    ("{DecodeError.overflowed}", "the braid's top layer overflowed"),
    ("{DecodeError.repeated_key(7)}", "a key is listed twice"),
    ("{DecodeError.missing_keys}", "a key that was counted isn't in the list"),
  ]
}

test "each failure says what went wrong" {
  for (message, sentence) in sentences() { expect message == sentence }
}

test "whatever a failure holds, its message is a fixed sentence, and so shows no seed or key" (
  adding: TotalTooLarge,
  asking: CeilingError,
  loading: LoadError,
  merging: MergeError,
  decoding: DecodeError,
) {
  for message in ["{adding}", "{asking}", "{loading}", "{merging}", "{decoding}"] {
    expect sentences().any(((_, sentence)) => message == sentence)
  }
}
