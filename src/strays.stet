// A stray is anything in a folder of links that no build made. Not every stray stops a command.
import io

// The strays that stopped a command, since a build would destroy them.
pub data Strays { paths: List<Text> }

// Whether a command stops for a stray file whose name starts with a dot, such as an editor's swap
// file.
pub type HiddenFiles = refuse_hidden | ignore_hidden

pub fn is_ignored(entry: io.Entry, hidden: HiddenFiles) -> Bool {
  is_litter(entry) or (hidden is :ignore_hidden and is_hidden_file(entry))
}

// File browsers leave these behind, and nobody will miss them.
pub fn is_litter(entry: io.Entry) -> Bool {
  name = last_name(entry.name)
  entry.stat.kind is :file
    and (name is ".DS_Store" | "Thumbs.db" | "desktop.ini" or name.starts_with("._"))
}

fn is_hidden_file(entry: io.Entry) -> Bool {
  entry.stat.kind is :file and last_name(entry.name).starts_with(".")
}

fn last_name(path: Str) -> Str { path.split('/').list().last() else path }
