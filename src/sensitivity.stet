// Reads from a model's header the most that two of its microphones may differ by at 1000 Hz.
import ./grid { LevelLimit }
import ./header { BadHeader, key_of, unpadded, value_on }
import ./sheet { Line, Sheet, parse_number }

pub fn read(sheet: Sheet) -> LevelLimit {
  // Some line gives this limit, and none gives another.
  claim if succeeds {
    (any line in sheet.header { limit_on(line) == result })
      and every line in sheet.header { limit_on(line) is none or limit_on(line) == result }
  }

  var found: LevelLimit? = none
  for at, line in sheet.header {
    invariant every i in 0..at {
      limit_on(sheet.header[i]) returns seen and (seen is none or seen == found)
    }

    limit = limit_on(line) else continue
    if found is none { found = limit }
    if found != limit { fail BadHeader.contradiction(line.number, :sensitivity) }
  }

  found else fail BadHeader.missing(:sensitivity)
}

fn limit_on(line: Line) -> LevelLimit? {
  value = try value_on(line, :sensitivity)
  limit_in(value) else fail BadHeader.not_a_limit(line.number)
}

fn limit_in(value: Str) -> LevelLimit? {
  // Without its comma, ",5" would be ten times as loose.
  if value.starts_with(",") { return none }
  number = key_of(unpadded(value))
  grid.level_limit_of(try parse_number(number.trim_suffix("db").trim()))
}
