// A command that we suggest is typed as it's shown, so it has to reach the same database.
import shlex

pub const default_folder: Path = "qfe-data"

// Returns what comes before a command's name.
pub fn invocation(folder: Path) -> Text {
  name = folder.display()
  if name == default_folder.display() { "qfe" } else { "qfe --db={shlex.quote(name)}" }
}
