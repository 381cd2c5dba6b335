// Lays a file out in the many ways that shouldn't change what it means.
import sim

// Each of these has one LF. The last two come from serial terminals.
pub const line_endings: List<Text> = ["\n", "\r\n", "\n\r", "\r\r\n"]

// Ends each line with any of `endings`, and adds blank lines and comments that look like content.
pub fn laid_out(text: Str, endings: [Str]) -> Text {
  comments = ["#", "# 900°C # hot", "#99 t0=1s", " # frame t0", "\t# task t9 optional 1s"]
  var file = ""
  for line in text.lines() {
    if Sim.below(4) == 0 { file.add(sim.one_of(["", " "]) + sim.one_of(endings)) }
    if Sim.below(4) == 0 { file.add(sim.one_of(comments) + sim.one_of(endings)) }
    file.add(line)
    if Sim.below(2) == 0 { file.add(sim.one_of(comments)) }
    file.add(sim.one_of(endings))
  }

  file
}
