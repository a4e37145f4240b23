// How a log's stamps are written, which decides how each of its lines is read.
import ./pattern_stamps { Found }
import ./patterns { Pattern }
import ./stamps { BuiltInForm }

pub type Notation =
  | undetected  // The log's first built-in stamp will decide.
  | built_in(BuiltInForm)
  | patterns(List<Pattern>)

// Reads the stamp that begins a line. The first that's found settles a notation that's undetected.
pub fn Notation.read(edit self, line: [u8]) -> Found? {
  from line

  if self is :undetected and stamps.detect(line) is some(form) { self = :built_in(form) }
  match self {
    :undetected => none
    :built_in(form) => Found { stamp: try stamps.parse(line, form), zone_name: none }
    :patterns(given) => pattern_stamps.read(given, line)
  }
}

// Says whether a line that `read` finds no stamp in might still be taken for an entry.
pub fn Notation.resembles_stamp(self, line: [u8]) -> Bool {
  stamps.resembles_stamp(line, has_bare_counts: self is :built_in(:any_number))
}
