// Loads the manual from its folder.
import cores
import io
import ./limits { max_manual_size }
import ./machine { Machine }
import ./page { Page, Unread }
import ./pattern { Casing }
import ./report
import ./review { Obstacle, Review }

// One reading of the folder. It has a machine if its examples were accepted.
pub data Edition { machine: Frozen<Machine>? = none, report: Frozen<List<Text>> }

pub fn load(folder: Path, casing: Casing) -> Edition {
  listing = read_folder(folder) catch failure {
    return match failure {
      io.Error(error) => not_judged(:cant_read("{error.unquoted()}"))
      Obstacle(obstacle) => not_judged(obstacle)
    }
  }

  // Callers are still served while a large manual is replayed.
  cores.compute(() => {
    edition_of(review.review(page.read_all(listing.pages, casing, listing.unread)))
  }) else not_judged(:server_stopping)
}

fn not_judged(obstacle: Obstacle) -> Edition {
  edition_of(Review { verdict: :not_judged(obstacle) })
}

fn edition_of(take found: Review) -> Edition {
  lines = Frozen.of(report.lines(found))
  match take found.verdict {
    :accepted(machine) => Edition { machine: Frozen.of(machine), report: lines }
    :refused(_) | :not_judged(_) => Edition { report: lines }
  }
}

// The .md files in and below a folder, and what else there may hide examples, each in order of
// name.
data Listing { pages: List<Page> = [], unread: List<Unread> = [] }

fn read_folder(folder: Path) -> Listing {
  var listing = Listing {}, room = max_manual_size
  for entry in io.walk(folder, enter: name => not is_hidden(name)) {
    if is_hidden(entry.name) or entry.stat.kind is :folder { continue }
    lower_name = entry.name.lower_ascii()
    if not lower_name.ends_with(".md") {
      if entry.stat.kind is :link {
        listing.unread.push(:link(entry.name))
      } else if lower_name.ends_with(".markdown") or lower_name.ends_with(".mdx") {
        listing.unread.push(:other_markdown(entry.name))
      }

      continue
    }

    text = io.read_text(entry.path, room) catch error {
      if error.reason is :too_large { fail Obstacle.too_many_bytes }
      fail error
    }

    room -= text.size
    listing.pages.push(Page { name: entry.name, text })
  }

  listing
}

// Editors keep their locks and backups under such names.
fn is_hidden(path: Str) -> Bool { path.starts_with(".") or path.contains("/.") }
