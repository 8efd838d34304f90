// From each interpreter's manual: options that still run the script, and ones that don't.
pub table Manual | running: Str                                        | not_running: Str {
  bash           | "-x,+e,-o pipefail,-euo pipefail,-oe pipefail,-O extglob,-l,--norc,--posix" | "-n,-ec,-s,-o noexec,--version"
  python3        | "-u,-P,-W error,-Werror,-BX dev,-OO"                | "-c,-m,-Bm,-mpdb,-V,-"
  perl           | "-w,-T,-Ilib,-I lib,-wIlib,-Mblib,-CS,-d:NYTProf"   | "-c,-e,-wc,-v"
  ruby           | "-w,-Ilib,-I lib,-rjson,-r json,-W0,--disable-gems" | "-c,-e,-wc"
  node           | "--no-warnings,--expose-gc,--max-old-space-size=64,-r hook,--import=hook" | "-c,--check,-e,--eval=1"
}
