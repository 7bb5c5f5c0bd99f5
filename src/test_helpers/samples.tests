// Cues that several modules' tests use.
import ../cue { Entry, Record, Version }

pub fn light(page: Int, level: Int = 0) -> Entry {
  Entry { page, kind: :light, target: 1, value: level, fade: 0 }
}

pub fn light_record(page: Int, version: Version = 1, level: Int = 0) -> Record {
  Record { entry: light(page, level), version }
}
