// The ways that passages have been printed, proofread and compared. An edition's manuals go on
// using its style, so a row here never changes. To do any of those in another way, add a row.

// Whether titles and passages are read as they were typed, or as spacing.stet tidies them.
pub type Spacing = as_typed | tidied

// Whether a comparison takes a page break or a no-break space for a plain one, as `loose` does.
pub type Matching = loose | exact

// The oldest is first. `prints_per_piece` follows a total with words such as "(4 per top rail)",
// and `has_piece_limits` holds a manual to README.md's rule 9. The files that are only for proofs
// name the styles where they can, so that a slip in this table doesn't change them too.
pub table Style | prints_per_piece: Bool | spacing: Spacing | has_piece_limits: Bool
    | matching: Matching {
  totals_only      | false | :as_typed | false | :loose
  counts_per_piece | true  | :as_typed | false | :loose
  strict           | true  | :tidied   | true  | :exact
}

// The style of the working passages, and so of each new edition.
pub const current_style = Style.strict

pub fn Style.is_older_than(self, other: Style) -> Bool { Int(self) < Int(other) }
