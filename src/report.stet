// The list of changes as text.
import system
import ./changes { Changes, Place }

pub fn text(changes: Changes) -> Text {
  var report = ""
  for line in changes.lines {
    report.add("{line.group.name}\t{line.bytes}\t{path_of(line.place)}")
    if line.place is :folder(_, some(mark)) { report.add("\t{mark.name}") }
    report.add("\n")
  }

  if changes.has_unknown { report.add("unknown\n") }
  report
}

pub fn path_of(place: Place) -> Text {
  :folder(names, _) = place else return "elsewhere"
  if names.is_empty() { "./" } else { "{escape(names.join("/"))}/" }
}

// No name can end a line or a field, or send a command to a terminal.
pub fn escape(name: Str) -> Text {
  var escaped = ""
  for char in name.chars {
    match char {
      '\\' => escaped.add("\\\\")
      '\t' => escaped.add("\\t")
      '\n' => escaped.add("\\n")
      '\r' => escaped.add("\\r")
      _ if char.is_unsafe_to_print() => {
        for byte in system.raw_name_bytes("{char}") { escaped.add("\\x{Int(byte).hex(2)}") }
      }
      else => escaped.push_char(char)
    }
  }

  escaped
}
