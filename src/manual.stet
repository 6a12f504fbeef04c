// Loads the manual from its folder.
import cores
import io
import ./limits { max_manual_size }
import ./machine { Machine }
import ./page { Page }
import ./report
import ./review

// One reading of the folder. It has a machine if its examples were accepted.
pub data Edition { machine: Frozen<Machine>? = none, report: Frozen<List<Text>> }

pub fn load(folder: Path) -> Edition {
  pages = read_pages(folder) catch failure {
    return match failure {
      io.Error(error) => refused("can't read {error.unquoted()}")
      TooLarge(_) => refused("the pages come to more than {max_manual_size} bytes")
    }
  }

  // Callers are still served while a large manual is replayed.
  cores.compute(() => edition_of(pages)) else refused("the server is stopping")
}

fn refused(reason: Str) -> Edition { Edition { report: Frozen.of(["refused: {reason}"]) } }

fn edition_of(pages: [Page]) -> Edition {
  contents = page.read_all(pages)
  found = review.review(contents)
  lines = Frozen.of(report.lines(found, contents.examples.size))
  match take found.verdict {
    :accepted(machine) => Edition { machine: Frozen.of(machine), report: lines }
    :refused(_) => Edition { report: lines }
  }
}

data TooLarge {}

// Returns the .md files in and below the folder, in order of their names.
fn read_pages(folder: Path) -> List<Page> {
  var pages = List<Page>(), room = max_manual_size
  for entry in io.walk(folder, enter: name => not is_hidden(name)) {
    is_page = entry.name.lower_ascii().ends_with(".md") and entry.stat.kind is not :folder
    if not is_page or is_hidden(entry.name) { continue }

    text = io.read_text(entry.path, room) catch error {
      if error.reason is :too_large { fail TooLarge {} }
      fail error
    }

    room -= text.size
    pages.push(Page { name: entry.name, text })
  }

  pages
}

// Editors keep their locks and backups under such names.
fn is_hidden(path: Str) -> Bool { path.starts_with(".") or path.contains("/.") }
