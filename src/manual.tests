import file_details
import server/scenarios { main_host, write_file }
import ./helpers { page_of }
import ./main { ask, quit_page, say, sign_in_page, with_server }

with scenarios

// Puts a symbolic link in or below the manual's folder.
fn make_link(name: Str, target: Path) {
  folder: Path = "manual"
  at = folder.inside(name) else panic("{name} isn't in the manual")
  main_host().edit_disk(disk => {
    with Fs, Disk, FileInfo, FileControl = edit disk {
      file_details.make_symlink(target, at) catch error { panic("{error}") }
    }
  })
}

test "hidden files, and files that aren't Markdown, aren't pages" {
  broken = page_of("oops")
  others = [".b.md", ".git/c.md", "d/.e.md", "f.txt"].map(name => (name, broken[..]))
  with_server([("a.md", sign_in_page[..])] + others, () => {
    expect ask("REPORT") == "accepted: 1 example, 0 warnings"
  })
}

test "a link to a folder of shared pages isn't followed, and authors are told" {
  with_server([("a.md", quit_page)], () => {
    write_file("shared/b.md", page_of("C: QUIT\nS: later\n[closed]"))
    make_link("common", "../shared")
    _ = ask("RELOAD")
    expect ask("REPORT") == """
      accepted: 1 example, 1 warning
      skipped: common: this is a link, and isn't followed
      """
    expect say("ann", "QUIT") == "bye\r\n"
  })
}

test "a link is reported even if it stays in the manual or leads nowhere, unless it's hidden" {
  with_server([("v2/a.md", quit_page)], () => {
    make_link("latest", "v2")
    make_link(".cache", "v2")
    make_link("v2/gone", "nothing")
    _ = ask("RELOAD")
    expect ask("REPORT") == """
      accepted: 1 example, 2 warnings
      skipped: latest: this is a link, and isn't followed
      skipped: v2/gone: this is a link, and isn't followed
      """
  })
}

test "a page that's named .mdx or .markdown isn't read, and authors are told" {
  rival = page_of("C: QUIT\nS: later\n[closed]")
  copies = ["b.mdx", ".f.mdx", "g.txt"].map(name => (name, rival[..]))
  with_server([("a.md", quit_page[..]), ("d/E.MARKDOWN", "")] + copies, () => {
    make_link("c.mdx", "a.md")
    _ = ask("RELOAD")
    expect ask("REPORT") == """
      accepted: 1 example, 3 warnings
      skipped: b.mdx: only pages that end in .md are read
      skipped: c.mdx: this is a link, and isn't followed
      skipped: d/E.MARKDOWN: only pages that end in .md are read
      """
    expect say("ann", "QUIT") == "bye\r\n"
  })
}

// Where a link or a file that isn't a page can stand, in order of name.
table Location  | path: Str        | is_hidden: Bool | is_markdown: Bool {
  hidden        | ".cache"         | true            | false
  in_hidden     | ".git/hooks"     | true            | false
  mdx_in_hidden | ".git/notes.mdx" | true            | true
  hidden_mdx    | ".mdx"           | true            | true
  capital_mdx   | "Y.MDX"          | false           | true
  capital       | "Z"              | false           | false
  markdown      | "b.markdown"     | false           | true
  before_slash  | "d-1"            | false           | false
  hidden_below  | "d/.cache"       | true            | false
  below         | "d/e"            | false           | false
  mixed_case    | "d/e.MarkDown"   | false           | true
  far_below     | "d/f.md/g"       | false           | false
  after_slash   | "d0"             | false           | false
  in_mdx        | "g.mdx/h"        | false           | false
  after_md      | "h.md.mdx"       | false           | true
  nearly_page   | "h.md.old"       | false           | false
  nearly_mdx    | "h.mdx.old"      | false           | false
  no_dot        | "md"             | false           | false
  mdx_no_dot    | "mdx"            | false           | false
  accented      | "é x"            | false           | false
}

table Holding | bytes: List<u8> {
  nothing     | []
  mistake     | copy page_of("oops").bytes
  rival       | copy page_of("C: QUIT\nS: later").bytes
  not_text    | [0xff]
}

table LinkTarget | path: Path {
  outer_folder   | "/here/shared"
  outer_page     | "/here/shared/b.md"
  inner_folder   | "/here/manual/d"
  inner_page     | "/here/manual/a.md"
  own_folder     | "."
  other_link     | "/here/manual/md"
  nothing        | "nothing"
}

type FirstPage = accepted | mistaken | empty

test "each link or Markdown file that isn't hidden or a page gets one warning, and changes no more" (
  links: Map<Location, LinkTarget>,
  files: Map<Location, Holding>,
  first_page: FirstPage,
) {
  set_time_limit(120s)
  text: Text = match first_page {
    :accepted => quit_page
    :mistaken => page_of("oops")
    :empty => ""
  }

  others = [".git/config", "d/f.md/notes.txt", "g.mdx/notes.txt"].map(name => (name, ""))
  with_server([("a.md", text[..])] + others, () => {
    write_file("shared/b.md", page_of("oops"))
    var expected = ask("RELOAD").lines().map(line => Text(line))
    var warnings = List<Text>()
    for location in Location.all {
      if links.get(location) is some(target) {
        make_link(location.path, target.path)
        if location.is_hidden { continue }
        warnings.push("skipped: {location.path}: this is a link, and isn't followed")
      } else if files.get(location) is some(holding) {
        write_file("manual/{location.path}", holding.bytes)
        if location.is_hidden or not location.is_markdown { continue }
        warnings.push("skipped: {location.path}: only pages that end in .md are read")
      }
    }

    expected[0] = expected[0].replace("0 warnings", warnings.size.with_noun("warning", "warnings"))
    expect ask("RELOAD") == (expected + warnings).join("\n")
  })
}

test "a link that's named as a page is read as one, or else refuses the manual" {
  with_server([("a.md", sign_in_page), ("noop.txt", page_of("C: NOOP"))], () => {
    make_link("b.MD", "noop.txt")
    expect ask("RELOAD") == "accepted: 2 examples, 0 warnings"

    write_file("shared/b.md", quit_page)
    targets: List<Path> = ["../shared", "../shared/b.md", ".", "nothing"]
    make_link("c.md", targets[each(0..4)])
    expect ask("RELOAD").starts_with("refused: can't read manual/c.md: ")
  })
}

test "a page that can't be read refuses the manual, and so does too much text" {
  with_server([("a.md", sign_in_page)], () => {
    write_file("manual/b.md", [0xff])
    expect ask("RELOAD").starts_with(`refused: can't read manual/b.md: `)

    room = (4 << 20) - sign_in_page.size
    write_file("manual/b.md", "x".repeat(room + 1))
    expect ask("RELOAD").starts_with("refused: the pages come to more than 4194304 bytes\n")
    write_file("manual/b.md", "x".repeat(room))
    expect ask("RELOAD") == "accepted: 1 example, 0 warnings"
  })
}

test "copies that pass the limit on bytes are refused in one line, with no warnings" {
  large = page_of("[start, far]\n# {"x".repeat(2_100_000)}\nC: A")
  with_server([("0.mdx", ""), ("a.md", quit_page), ("b.md", "C: X\n"), ("c.md", large)], () => {
    expect ask("REPORT") == "refused: the pages come to more than 4194304 bytes"
  })
}

test "copies that pass the limits on both bytes and commands get a finding, and the warnings" {
  large = page_of("[start, far]\n# {"x".repeat(2_100_000)}{"\nC: A".repeat(5_000)}")
  with_server([("0.mdx", ""), ("a.md", quit_page), ("b.md", "C: X\n"), ("c.md", large)], () => {
    expect ask("REPORT") == """
      refused: 1 problem, 2 warnings
      too large: a manual can have at most 10000 commands
      skipped: b.md:1: this C: line isn't in any block
      skipped: 0.mdx: only pages that end in .md are read
      """
  })
}
