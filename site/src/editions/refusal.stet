// Why an edition isn't added, and the words for it.

// The last three are only for a file's editions.
pub type Reason =
  | drafts(builds: Int)
  | nothing_differs
  | not_ours
  | out_of_order(in_place_of: Int)
  | older_style

pub data Refusal { edition: Int, reason: Reason }

// This follows "since".
pub fn Refusal.why(self) -> Text {
  match @reason {
    :drafts(builds) => builds.with_noun("build is a draft", "builds are drafts")
    :nothing_differs => "no manual differs from edition {@edition - 1}"
    :not_ours => "it differs from this browser's edition {@edition}"
    :out_of_order(number) => "it stands where edition {number} should"
    :older_style => "it prints in an older style than edition {@edition - 1}"
  }
}
