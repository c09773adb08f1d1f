# Manuals for the Tunnel

This command packs programming manuals into a folder that you can read where there's no signal, such as on a train. You give it the names that your project uses, the address of a manual's index, and a storage allowance. It keeps the pages that you're likeliest to need, with their pictures and styles, and marks the links to those that it left out.

It's proved that the packed files never add up to more than your allowance, and that they include every page that you pinned. That it picks good pages, notices a bad network and saves safely is only tested. [What's proved and what's tested](#whats-proved-and-whats-tested) has the whole list, and [Known limits](#known-limits) starts with the ways that you could lose data.

## A first run
This example needs Stet and Python 3, but no internet. From the top of this project, build the program, and serve the tiny manual in example/manual:

    stet build
    python3 -m http.server 8000 --bind 127.0.0.1 --directory example/manual

The file example/names.txt lists a project's names, one on each line: `Kettle::boil` twice, `Teapot` and `my_breakfast`. In a second terminal, pack the pages for those names into 4,500 bytes:

    tmp/main example/names.txt --index http://127.0.0.1:8000/index.html --allowance 4500 --out tmp/docs

It prints:

    Packed 3 pages in 4,173 of 4,500 bytes.
    Downloaded 5 files, and found 0 unchanged.
    Not in the index: my_breakfast

Now stop the server with Ctrl-C, and open tmp/docs/index.html in a browser. It lists the pages for Kettle and Teapot, which the names found, and the one for Cup, which Teapot links to. There was no room for Strainer, so Cup's link to it is marked **[absent]**, and leads to a page that gives its online address. In a drawing, such a link is faded and outlined instead, and its text is red and struck through.

## Everyday use
A real manual is packed in the same way. This takes 20 MB of Rust's documentation, and makes sure of the page for `BufReader`:

    printf 'Vec\nVec\nstd::collections::HashMap\n' > names.txt
    tmp/main names.txt --index https://doc.rust-lang.org/std/all.html \
      --allowance 20MB --out docs --pin BufReader

Run the same command tomorrow to refresh the folder. Its files are only downloaded again if they've changed, or may have been cut short. Keep your own files and notes somewhere else, since each run replaces the folder whole.

| Argument | Meaning |
|-|-|
| `NAMES` | This is a file with a name on each line, or `-` for standard input. Repeat a name to give it more weight. |
| `--index URL` | This is an HTML page whose links are labeled with names, or JSON such as `{"json.load": "library/json.html#load"}`. Repeat it for each manual. |
| `--allowance SIZE` | The folder's files may add up to this many bytes. `1MB` is 1,000,000, and `1MiB` is 1,048,576. |
| `--out FOLDER` | The folder has to be new, empty or packed before. It's replaced whole, so it can't be `.` or a symbolic link. |
| `--pin PAGE` | This page has to be kept. Give a name in any index, or an address relative to the first. It can be repeated. |
| `--within PATH` | Links are followed only to addresses that start with this, as it's spelled, such as `/std/` or `./`. It's relative to each index. Give it once, or once for each `--index`. |
| `--skip PATH` | No address that starts with this, such as `/src/`, is asked for or packed. It's relative to each index, or a whole address. It can be repeated. |
| `--allow ORIGINS` | These other servers, such as `https://cdn.example`, may be called for pictures and styles. Put commas between them. Apart from them, only the indexes' servers are called. |

It exits with 0 if it packed the folder, 1 if the pins or all pages can't be kept, 2 for a wrong argument, 3 if a server couldn't be reached, its downloads kept being cut short or its answers changed during the run, and 4 for a problem with a file. After 1, 2 or 3, the folder's files are as they were.

### How it chooses
Each use of a name gives its page an importance of 1, split evenly if it finds several. A name such as `Vec::push` also finds `Vec`, unless an index has `Vec::push` itself. A page passes half of its importance on, split evenly among the pages that it links to. The pins are kept first, then each manual's first page if there are several, and then the pages with the most importance per byte, where a picture or a style sheet that's already kept costs nothing more. That's a good choice, though not always the best possible one. Scripts aren't packed, and linked archives aren't downloaded.

A run works in memory. Packing 200 MB of Rust's documentation from a local server took 15 seconds and 1 GB. Pages that can't be kept are held too, and the search may look at five times as much of those.

### Several manuals
Give `--index` once for each manual:

    tmp/main names.txt --within ./ --allowance 15MB --out docs \
      --index https://doc.rust-lang.org/std/all.html \
      --index https://docs.rs/serde_json/latest/serde_json/all.html

They share the folder and the allowance, and links between them work. A name goes to the manuals that have its longest tail, so `io::Error` passes over one that has only `Error`. So that none is crowded out, each manual in turn gets a first page: the one that your names give the most weight, among those that still fit. Put the manual that matters most first.

The contents page groups the pages by manual, and the run has a line for each, such as `From ADDRESS: 12 pages`. You can add, drop and reorder manuals without downloading the kept files again.

### Skipping parts of a manual
Use `--skip` for the parts that you never read, such as source listings:

    tmp/main names.txt --index https://doc.rust-lang.org/std/all.html \
      --skip /src/ --allowance 50MB --out docs

Every skip holds for all manuals, even within `--within`, though the indexes are always read. A link to a skipped address takes no share of its page's importance. It's marked absent, and so is one that redirects there. A named page that's skipped has the line `Absent: ADDRESS: it is skipped`, and a pin that's skipped refuses the run.

A percent escape is the same as the byte that it stands for, in a skip or in an address, so `--skip /café/` covers `/caf%c3%a9/`. But `%2F` isn't `/`, `%3F` isn't `?`, escapes are undone only once, and the case of other letters matters.

A page that needs a skipped picture, style sheet, font or frame is left out, so don't skip a manual's styles.

Skips aren't remembered, and you can add and drop them without downloading the kept files again. The exception is on a server that gives no ETags: the check for a sign-in page may read a kept page again, if files are dropped and no dropped web page can be told from the index by its title, type or size.

## When the server or the network is bad

### Bad files on the server
One bad file needn't cost you a page. The run exits with 0, and has a line for each:

| Line | Meaning |
|-|-|
| `Missing on the server too: ADDRESS` | A picture, style sheet, font or frame gave 404 or 410 twice. Its pages are kept without it, and every run asks for it again. If it then gives another error, it stays missing, and has the next line too. |
| `Couldn't recheck, so took as unchanged: ADDRESS` | Yesterday's version stands in, because the file gave another error, or because it has changed and now needs a file that did. |
| `Couldn't get: ADDRESS` | The file keeps giving 502, 503 or 504, and there's no copy to stand in. |

A page is still left out if it needs a file that gave such an error and nothing can stand in, that was answered with a web page, that's skipped, or that's on a server that isn't allowed. More than ten files that keep giving 502, 503 or 504, in all manuals together, are an outage, and the run stops with 3. It also does if a missing or failing file answers otherwise when it's asked for again at the end.

### Downloads that are cut short
Some servers mark a file's end only by closing the connection, so a part looks like the whole. Such a file is downloaded twice. If the lengths differ under one strong ETag, the run gets the whole file or stops with 3. If they differ without one, the page may just vary, so the longer is used, and the next run downloads it afresh. So with no strong ETag, two cuts can put a part in place of yesterday's page until the next run.

Cuts at the very same byte can't be seen, and nor can a cut that's made before the server closes its TLS connection cleanly. The part is then packed, and kept until the file changes, or you [download everything again](#downloading-everything-again).

### Sign-in pages
A train's network may answer with its own sign-in page, as if that were the page that was asked for. So after the crawl, each index is read again. Then each answer that would change one of yesterday's pages, or be packed for a pin or a name, is asked for a second time. If either disagrees with the first, the run stops with 3. It also does if an index's own page answers for yesterday's pages of that manual, however well the others are. An answer that's more than twice the index's size, or less than half, isn't taken for that page, whatever its title.

So if a real index and its first pages all get the same new title, and those pages are between half and twice its size, they can't be told from a sign-in page, and every run stops with 3. Then pack into a new folder.

These can't be told from a real change, so the sign-in page is packed and the run exits with 0:
- It answers for the same page again when that's asked for later, while the index still gets through.
- It has the real page's type and title, and nearly its size. Or the real page differs as much by itself at every request.
- It answers for the index from the start and has one of your names, while yesterday's pages of that manual are skipped, or redirect to a skipped address other than its own.
- It answers for the index from the start and has one of your names, and for one of yesterday's pages it's more than twice that size, or less than half.
- It answers everything from the start, one of its links has one of your names or you pinned an address, and there's no folder of yesterday's to tell it from.

With several manuals, one whose index is a sign-in page from the start may get 0 pages, if yesterday's folder has no page at an address like that index's.

A page that isn't named, pinned or in yesterday's folder isn't asked for a second time in that way. So a sign-in page may be packed in its place too, and the pages that only it led to are dropped.

The next run on a good network mends all this, unless the server goes by dates alone and the sign-in page had a later one. Then you have to download everything again.

### Downloading everything again
The safest way is to pack into a new folder. You can also delete tunnel-manifest.jsonl from the old one, but move any files of your own out first. **Without the manifest, a file of yours that's named like a packed one, such as 20270108123045123.jpg, is deleted by the next run.**

## Known limits
These can lose or spoil your data, and the run still exits with 0:
- If the manifest is missing or damaged, a file of yours in the folder that's named like a packed one is deleted.
- If you change a packed file, as a PDF reader does when it saves your notes, the next run puts the server's copy back.
- A [sign-in page](#sign-in-pages) can replace a good page, or even the whole folder, and a [cut download](#downloads-that-are-cut-short) can replace a whole page with a part.
- A page with an odd Content-Encoding, such as `gzip, gzip` or `gzip,aws-chunked`, is packed as garbage, even over a good copy.
- Linked pages are dropped with no line about them if they need a skipped file, or if the only way to them is a page that wasn't kept and now gives an error.
- An XHTML page is kept without a style sheet that it names by `<?xml-stylesheet?>`, and its prefixed pictures and links, such as `<svg:image>`, lead nowhere.
- Links lose the target that `<base>` gave them, so a framed manual's pages open in place of its menu. A redirect's fragment is lost too.

These stop a run that could have gone on:
- Pages that have a random part whose size varies widely are taken to have changed during the run.
- An error page that wrongly says that it's in gzip stops the run.
- A manual that's only linked to stops every run once its packed pages get new titles, until you leave it out for one run.
- An index isn't followed if it's a meta refresh. It's refused if it's XHTML with a `<script/>`, or JSON with one bad entry, such as a `mailto:` address, a null or a repeated name.
- `--index` refuses an address that has a fragment or a password.

These leave out pages that could have been kept:
- A label such as `ArrayList<E>` or `List[T]` isn't found by the name `ArrayList` or `List`.
- A page can be ruled out by a file that no browser would load, such as a font in a drawing that's shown by `<img>`, an `<object>`'s fallback, or a picture that has a `file:` or malformed address or is answered with 204.
- Copies of one picture at many addresses can end the search early, and one page at several addresses is paid for at each.

These cost time or downloads:
- Large linked files are downloaded even if they can't fit. With 100 PDFs of 15 MB, packing 1 MB downloaded 1.26 GB, and the search ended early.
- A shared style sheet that names thousands of pictures can make a run take minutes, and over a gigabyte of memory.
- On a server that gives no ETags, adding a skip can download a kept page again.

## What's proved and what's tested
These rules are **proved** of the files that are handed over to be saved, whatever the servers sent:
- They fit in the allowance, counting the contents page, the absent page and the manifest.
- Every pinned page is among them. If the pins are refused for lack of room, the size that the message asks for is more than your allowance. That it's just enough, and that no other page or name adds to it, is only tested.
- Each manual in turn gets the first of its candidate pages that fits beside the pins and the earlier first pages. That page is kept, and never gets the pins refused. Listing the candidates in the right order, and working out the room for them, is only tested.
- Each packed file is a whole copy of what was fetched and rewritten, today or in an earlier run. That a download wasn't cut short, and was decoded rightly, is only tested.
- Every picture, style sheet, font or frame that a kept file was found to need is in the folder, and the file refers to it, unless it was marked as missing on the server. Marking the right ones is only tested.
- Every link that was found in a packed file leads to its page if that's kept, and otherwise to the absent page.
- A picture or a font is stored once, however many pages, manuals and addresses use it. Copies count as different if they're served as different types, or are drawings whose links or needs have different addresses.

These assume that different files get different names. A name has at least 60 bits of a SHA-256 hash.

These are **proved** of a run:
- The folder is replaced only after the crawl, the indexes' second read and the second round of requests, in that order. It isn't replaced if any of those, or the check of yesterday's pages, reports a failure, or if an index is found to have changed. Whether those checks look at the right things and judge them rightly is only tested.
- Apart from reading the indexes, it never asks for an address that starts with a skip, as they're spelled or with their escapes undone. The folder has no file from such an address either, today's or yesterday's, given the first check below. Undoing the escapes, and turning each `--skip` into a whole address, are only tested. So is that nothing else is read as an index, and that the HTTP client follows no redirect by itself.

These are **checked on every run,** before anything is saved:
- The crawl treats a skipped address as absent.
- A page that may be chosen has all that it needs, apart from files that are missing on the server too.
- Rewritten references don't overlap, or run past the end of their file.

The rest is **only tested,** though the proved rules rely on some of it. The tests check that:
- The options are read rightly, names and pins find their pages, and each page is put under the right manual.
- A page's needs and links are found, and so are the ends of redirects. Rewriting keeps what a file means, and marks its absent links.
- Importance is spread as described, and the search goes as far as it should. Unpinned pages are kept when there's room, and a run isn't refused when it needn't be.
- Requests are conditional, files are reused when the manuals or the skips change, and yesterday's copy stands in when it should.
- A lost connection, a cut download, an outage or a sign-in page is noticed.
- The contents page, the manifest and the lines about bad files say the right things.
- The files are saved, and yours are told from packed ones. A kill, a power cut, a failing disk or a second run leaves a whole folder, old or new.

The folders have been audited by scripts and a small model of a browser, but not viewed in a real one. The known limits above are the cases where the program has been seen to fall short.
