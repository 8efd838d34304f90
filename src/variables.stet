// Reads a process's environment, as /proc gives it.

pub fn variable(environment: Str, name: Str) -> Text? {
  for entry in environment.split(0) {
    if entry.cut('=') is (key, some(value)) and key == name { return value }
  }

  none
}
