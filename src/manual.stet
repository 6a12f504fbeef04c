// Loads the manual from its folder.
import cores
import io
import ./limits { max_manual_size }
import ./machine { Machine }
import ./page { Page, Unread }
import ./pattern { Casing }
import ./report
import ./review

// One reading of the folder. It has a machine if its examples were accepted.
pub data Edition { machine: Frozen<Machine>? = none, report: Frozen<List<Text>> }

pub fn load(folder: Path, casing: Casing) -> Edition {
  listing = read_folder(folder) catch failure {
    return match failure {
      io.Error(error) => refused("can't read {error.unquoted()}")
      TooLarge(_) => refused(report.too_many_bytes)
    }
  }

  // Callers are still served while a large manual is replayed.
  cores.compute(() => edition_of(listing, casing)) else refused("the server is stopping")
}

fn refused(reason: Str) -> Edition { Edition { report: Frozen.of(["refused: {reason}"]) } }

fn edition_of(listing: Listing, casing: Casing) -> Edition {
  contents = page.read_all(listing.pages, casing, listing.unread)
  found = review.review(contents)
  lines = Frozen.of(report.lines(found, contents.examples.size))
  match take found.verdict {
    :accepted(machine) => Edition { machine: Frozen.of(machine), report: lines }
    :refused(_) => Edition { report: lines }
  }
}

data TooLarge {}

// The .md files in and below a folder, and what else there may hide examples, each in order of
// name.
data Listing { pages: List<Page> = [], unread: List<Unread> = [] }

fn read_folder(folder: Path) -> Listing {
  var listing = Listing {}, room = max_manual_size
  for entry in io.walk(folder, enter: name => not is_hidden(name)) {
    if is_hidden(entry.name) or entry.stat.kind is :folder { continue }
    lower_name = entry.name.lower_ascii()
    if not lower_name.ends_with(".md") {
      if entry.stat.kind is :link {
        listing.unread.push(:link(entry.name))
      } else if lower_name.ends_with(".markdown") or lower_name.ends_with(".mdx") {
        listing.unread.push(:other_markdown(entry.name))
      }

      continue
    }

    text = io.read_text(entry.path, room) catch error {
      if error.reason is :too_large { fail TooLarge {} }
      fail error
    }

    room -= text.size
    listing.pages.push(Page { name: entry.name, text })
  }

  listing
}

// Editors keep their locks and backups under such names.
fn is_hidden(path: Str) -> Bool { path.starts_with(".") or path.contains("/.") }
