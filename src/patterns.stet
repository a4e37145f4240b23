// Reads the pattern of a --format, and checks that its fields make up a time.

pub table Field | letter: Char {
  year          | 'Y'
  month         | 'm'
  month_name    | 'b'
  day           | 'd'
  hour          | 'H'
  minutes       | 'M'
  seconds       | 'S'
  am_or_pm      | 'p'
  offset        | 'z'
  zone_name     | 'Z'
  unix_seconds  | 's'
  unix_millis   | 'Q'
  uptime        | 'u'
}

pub type Part = literal(Text) | spaces | field(Field)

pub table Kind | description: Str {
  dated        | "has a year"
  yearless     | "has no year"
  since_boot   | "counts seconds since boot"
}

// There's a %* between each section and the next.
pub type Pattern { pub readonly sections: List<List<Part>>, pub readonly kind: Kind }

pub data BadPattern { reason: Text }

pub fn parse(text: Str) -> Pattern {
  var sections: List<List<Part>> = [[]], fields = List<Field>(), follows_percent = false
  for char in text.chars {
    edit parts = sections[sections.size - 1]
    match (replace(edit follows_percent, false), char) {
      (false, '%') => follows_percent = true
      (false, ' ') => if parts.last() != :spaces { parts.push(:spaces) }
      (false, _) | (true, '%') => add_literal(edit parts, char)
      (true, '*') => {
        // %* can take the rest of the run, or leave it for spaces that follow in the pattern.
        if parts.last() == :spaces { parts[parts.size - 1] = :literal(" ") }
        sections.push([])
      }
      (true, _) => {
        field = Field.all.first_where(known => known.letter == char)
          else fail BadPattern { reason: "%{char} isn't a part of a pattern" }
        parts.push(:field(field))
        fields.push(field)
      }
    }
  }

  if follows_percent {
    fail BadPattern { reason: "it ends in a lone %. Write %% for a percent sign" }
  }

  Pattern { sections, kind: kind_of(fields) }
}

fn add_literal(edit parts: List<Part>, char: Char) {
  if edit parts.last() is some(:literal(text)) {
    text.push_char(char)
  } else {
    parts.push(:literal("{char}"))
  }
}

fn kind_of(fields: [Field]) -> Kind {
  for at, field in fields {
    if fields[..at].has(field) { fail BadPattern { reason: "%{field.letter} comes twice" } }
  }

  if fields.first_where(field => field is :unix_seconds | :unix_millis | :uptime) is some(count) {
    if fields.size > 1 {
      fail BadPattern { reason: "%{count.letter} has to be the only field" }
    }

    return if count == :uptime { :since_boot } else { :dated }
  }

  for (one, other) in [(Field.month, Field.month_name), (Field.offset, Field.zone_name)] {
    if fields.has(one) and fields.has(other) {
      fail BadPattern { reason: "it can't have both %{one.letter} and %{other.letter}" }
    }
  }

  has_month = fields.has(:month) or fields.has(:month_name)
  if not (has_month and fields.has(:day) and fields.has(:hour) and fields.has(:minutes)) {
    fail BadPattern {
      reason: "it needs a month, a day, an hour and minutes, or one of %s, %Q and %u",
    }
  }

  if fields.has(:year) { :dated } else { :yearless }
}
