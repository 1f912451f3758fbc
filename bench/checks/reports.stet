// Prints each of a check's figures beside its limit, and remembers whether any missed it.

pub type Report { has_failed: Bool }

pub fn Report.new() -> Report { Report { has_failed: false } }

pub fn Report.at_most<T: Ordered + Shown>(edit self, name: Str, figure: T, limit: T) {
  @add(figure <= limit, "{name}: {figure}, and may be {limit}")
}

pub fn Report.exactly(edit self, name: Str, figure: Int, expected: Int) {
  @add(figure == expected, "{name}: {figure}, and has to be {expected}")
}

pub fn Report.exit_code(self) -> u8 { u8(Int(@has_failed)) }

fn Report.add(edit self, is_met: Bool, line: Str) {
  Console.print("{if is_met { "ok    " } else { "FAILED" }} {line}")
  if not is_met { @has_failed = true }
}
