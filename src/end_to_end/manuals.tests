// Several manuals in one folder.
import server/scenarios { Peers, write_file }
import ./fake_server { Docs, cdn, docs }
import ./harness { files_in, has, kept, links_of, tunnel, with_site }
import ./sites { link_the_manuals, two_manuals, x, y }

with scenarios
with Peers = Docs {}

test "manuals share a picture, and a link from one opens a page of another" {
  with_site(two_manuals, "Vec\nValue", () => {
    link_the_manuals()
    expect tunnel("--within ./", indexes: [x(), y()]).exit_code == 0
      and kept() == "x/option x/vec y/value"
    expect files_in().count((_, bytes) => bytes.contains("PICTURE")) == 1
    expect links_of("y/value") == ["x/option", docs("other.html"), cdn("other.html")]

    expect tunnel("--within / --within ./", indexes: [x(), y()]).exit_code == 0
    expect links_of("y/value") == ["x/option", "other", cdn("other.html")]
  })
}

test "reordering, dropping or adding manuals downloads no kept file again" {
  with_site(two_manuals, "Vec\nValue", () => {
    link_the_manuals()
    _ = tunnel("--within ./", indexes: [x(), y()])
    before = files_in()
    expect tunnel("--within ./", indexes: [y(), x()]).stdout
      .contains("Downloaded 0 files, and found 5 unchanged")
    expect links_of("y/value") == ["x/option", docs("other.html"), cdn("other.html")]

    alone = tunnel("--within ./", indexes: [y()])
    expect alone.stdout.contains("Downloaded 0 files, and found 2 unchanged")
    expect kept() == "y/value" and not alone.stdout.contains("From")
    expect links_of("y/value") == [docs("x/option.html"), docs("other.html"), cdn("other.html")]

    // The second --within goes with the index that doesn't count.
    Peers.files["y/latest"] = ">index.json"
    expect tunnel("--within ./ --within /", indexes: [y(), cdn(each("y/index.json", "y/latest"))])
      == alone

    expect tunnel("--within ./", indexes: [x(), y()]).stdout
      .contains("Downloaded 3 files, and found 2 unchanged")
    expect files_in() == before
  })
}

test "each name finds its pages in the right manuals" {
  (name, pages) = each(
    ("Error", "x/error y/error"),
    ("serde::Error", "x/error y/error"),
    ("io::Error", "x/error"),
    ("Vec::push", "x/vec"),
    ("std::vec::Vec::push", "x/vec"),
    ("Option::take", "x/option x/take"),
    ("mem::take", "x/take"),
  )
  with_site(two_manuals, "{name}\nVec::a::b", () => {
    expect tunnel("--within ./", indexes: [x(), y()]).stdout
      .ends_with("Not in the index: Vec::a::b\n")
    expect kept() == pages and has("\">{name}</a>")
  })
}

test "a pinned name is pinned in every manual, and a pinned address is the first one's" {
  with_site(two_manuals, "", () => {
    expect tunnel("--pin Error", indexes: [x(), y()]).exit_code == 0 and kept() == "x/error y/error"
    expect has("x/error</a> (pinned)") and has("y/error</a> (pinned)")
    expect tunnel("--pin option.html", indexes: [x(), y()]).exit_code == 0 and kept() == "x/option"
    expect tunnel("--pin Vec::push", indexes: [x(), y()]).exit_code == 1
  })
}

test "each manual has a line that counts its pages, after the first line" {
  with_site(two_manuals, "Vec\nValue", () => {
    link_the_manuals()
    Peers.files["y/latest"] = ">index.json"
    (from_x, from_y) = ("From {x()}: 2 pages", "From {y()}: 1 page")
    expect tunnel("--within ./", indexes: [x(), cdn("y/latest"), y()]).stdout.lines()[1..3]
      == [from_x, from_y]
    expect tunnel("--within ./", indexes: [y(), x()]).stdout.lines()[1..3] == [from_y, from_x]
    expect tunnel("--within / --within ./", indexes: [x(), y()]).stdout.lines()[1..3]
      == ["From {x()}: 3 pages", from_y]

    write_file("names", "io::Error")
    expect tunnel("--within ./", indexes: [x(), y()]).stdout
      .contains("From {y()}: 0 pages\nDownloaded")
  })
}

test "no manual is crowded out, and the earlier one has the better right" {
  set_time_limit(120s)
  with_site(two_manuals, "", () => {
    Peers.files["x/vec.html"].add(" ".repeat(400_000))
    Peers.files["y/value.html"].add(" ".repeat(300_000))
    for at in 0..100 {
      Peers.files["x/vec.html"].add("<a href={at}.html></a>")
      Peers.files["x/{at}.html"] = "<title>linked</title>" + " ".repeat(20_000)
    }

    (is_x_first, options, allowance, more_names, pages) = each(
      (true, "", "1MB", "", "x/vec y/value"),
      (true, "", "600kB", "", "x/vec"),
      (false, "", "600kB", "", "y/value"),
      (false, "--pin Vec", "600kB", "", "x/vec"),
      (true, "", "600kB", "Error", "x/error x/vec y/error"),
    )
    write_file("names", "{"Vec\n".repeat(100)}Value\n{more_names}")
    indexes = if is_x_first { [x(), y()] } else { [y(), x()] }
    expect tunnel("--within ./ {options}", allowance, indexes).exit_code == 0
    expect kept().replace("linked ", "") == pages
  })
}
