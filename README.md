# Manuals for the Tunnel

Packs the documentation that your project is likeliest to need into a folder of a fixed size, to read where there's no signal.

    stet build
    printf 'Vec\nVec\nstd::collections::HashMap\n' > names.txt
    tmp/main names.txt --index https://doc.rust-lang.org/std/all.html \
      --allowance 20MB --out docs --pin BufReader

Then open docs/index.html. A link to a page that wasn't packed is marked **[absent]**, and leads to a page that gives its online address. Run the same command tomorrow, and the folder's files are only downloaded again if they've changed.

| Argument | Meaning |
|-|-|
| `NAMES` | A file with a name on each line, or `-` for standard input. Repeat a name to give it more weight |
| `--index URL` | An HTML page whose links are labeled with names, or JSON such as `{"json.load": "library/json.html#load"}` |
| `--allowance SIZE` | The most bytes that the folder's files may add up to. `1MB` is 1,000,000, and `1MiB` is 1,048,576 |
| `--out FOLDER` | A new, empty or previously packed folder. It's replaced whole, so it can't be `.` or a symbolic link |
| `--pin PAGE` | A name in the index, or an address relative to it, that has to be kept. Can be repeated |
| `--within PATH` | Follow links only to addresses that start with this, such as `/std/` |
| `--allow ORIGINS` | Other servers that may be called, for pictures and styles, such as `https://cdn.example` |

It exits with 0 if it packed the folder, 1 if the pins or all pages can't be kept, 2 for a wrong argument, 3 if the server couldn't be reached, and 4 for a problem with a file. After 1, 2 or 3, the folder's files are as they were.

## How it chooses
Each use of a name gives its page an importance of 1. A page passes half of its importance on, split evenly among the pages that it links to. The pins are kept first, and then the pages with the most importance per byte, where a picture or a style sheet that's already kept costs nothing more. That's a good choice, though not always the best possible one. Scripts aren't packed.

A run works in memory. Packing 200 MB of Rust's documentation from a local server took 15 seconds and 900 MB.

## What's checked
**Proved,** for any sizes and needs that the planner is given:
- What it chooses fits in its room, with each shared file counted once.
- It chooses a page only with all that the page needs, however indirectly.
- It chooses every pin, and refuses only if the files that it gathered for the pins are too large by themselves.

Also proved: putting file names into a page's links doesn't change its size, and the folder isn't replaced after the crawl or a read of the index has reported a failure.

**Checked on every run,** before anything is saved: the finished files, including the contents page and the manifest, fit in the allowance, and every need that was found in a kept page has its file.

**Only tested:** finding a page's needs and links, looking up names, spreading importance, marking absent pages, conditional requests, and noticing a lost connection. So is that a kill, a power cut, a failing disk or a second run leaves a whole folder, old or new. The folders have been audited by a script, but not viewed in a browser.
