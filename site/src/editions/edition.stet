// The passages as they were issued on one day.
import json { Json }
import time { Date }
import ../rules/library { Library }
import ../rules/steps { ParsedLibrary }
import ../rules/style { Style, current_style }

// An edition that was saved with no style is from when there was just one.
pub data Edition {
  key number: Int,
  date: Date,
  note: Text,
  passages: Library,
  style: Style = :totals_only,
}

pub Edition is Json

pub fn Edition.manuscript(self) -> Manuscript { Manuscript { passages: @passages, style: @style } }

// All that an edition's manuals are made from.
pub data Manuscript { passages: Library, style: Style }

// The working passages, as they would be issued now.
pub fn Manuscript.working(passages: Library) -> Manuscript {
  Manuscript { passages, style: current_style }
}

pub fn Manuscript.parsed(self) -> ParsedLibrary { ParsedLibrary(@passages, @style) }
