import ./manuals { Manual }

fn operand_in(line: Str) -> Text? {
  arguments = line.words().map(word => "{word}")
  arguments[try operand(arguments)]
}

test "the operand is the script just if every option before it still runs it" {
  manual = each(Manual.all)
  running = manual.running.split(',').list()
  options = running + manual.not_running.split(',').list()
  for first in options {
    for second in options {
      line = "{manual.name} {first} {second} tool -c other"
      expected: Text? = if running.has(first) and running.has(second) { "tool" } else { none }
      expect (line, operand_in(line)) == (line, expected)
    }
  }
}

test "a word of any bytes is at worst an unknown option" (letters: Text) {
  arguments: List<Text> = [each(Manual.all).name, "-é{letters}", "tool"]
  expect operand(arguments) is none
}
