# Reviews

## 2027-01-08, of commit 82df259
I ran the built program against local servers. I tried most of the `--skip` ticket's cases, Rust's documentation as one manual and as four, odd addresses, encodings, markup, headers and indexes, a dropped connection, a packed file cut short, a linked folder, three runs at once, and large sites. I also ran 2,500 random sites for five days each, with changing skips, pins, errors and redirects. No run panicked, went over its allowance, or changed the folder when it stopped. There was no browser, so what one does is taken from the web's standards.

Unless a case says otherwise, /x/index.json gives `Vec` as /x/vec.html, that's the only name, the allowance is 1MB, and the server gives ETags.

### Bugs, worst first
Bugs 1, 2 and 4 have since been fixed.

1. **A new release of a manual whose pages share one title is refused as a sign-in page, at every run.**
   - Input: the index /x/all.html has four short links, labeled `Vec`, `Str`, `Map` and `Set`, to four different pages of 8 kB. All five have the title "Acme 1.0 Manual". Pack with those four names. Change every title to "Acme 1.1 Manual", and run again.
   - Right: exit 0, with the new pages. The index has all the names, and NOTES.md stops such a run only if the pages are "answered with the index's own page". Each has its own text, and is some 50 times the index's size.
   - Got: exit 3, "the same page answers for yesterday's pages, as a sign-in page would", and the same at the next run. A new folder packs well. If the pages share an unchanged style sheet, it happens when a page is dropped too.
2. **A skipped address is asked for and packed if a link escapes it differently.**
   - Input: /x/vec.html links to `/café/a.html` and `/caf%c3%a9/c.html`. Run with `--skip /café/`.
   - Right: neither is asked for or packed, by rule 8. `%c3` and `%C3` are the same address (RFC 3986, 6.2.2), as are `%7E` and `~`.
   - Got: exit 0, with /caf%c3%a9/c.html asked for and packed. `--skip /caf%c3%a9/` misses a link to `/café/a.html`, and `--skip /~bob/` misses `/%7Ebob/a.html`. Likewise `--skip c++/` misses `c%2B%2B/a.html`, which is the same file on an ordinary server. Nothing says that the skip missed.
3. **A page is left out for a file that no browser would load.**
   - Input: /x/vec.html has `<img src=d.svg>`, and d.svg has `<style>@font-face{font-family:V;src:url("https://fonts.example/V.woff2")}</style>`, as drawing tools often export.
   - Right: the page is kept with its drawing. NOTES.md says "A page needs only what a browser with scripts turned off would load", and a drawing that's shown by `<img>` loads no other file.
   - Got: exit 1, "it needs https://fonts.example/V.woff2, which isn't on a server that's allowed". The same goes for the fallback in `<object data=a.png><img src=https://o.example/a.png></object>`, where a.png is there.
4. **The list of names gets a run refused, though its page fits.**
   - Input: a manual of one page, of 970,000 bytes. The index gives `lua_fn0` to `lua_fn399` as `manual.html#lua_fn0` and so on, and all 400 are my names.
   - Right: exit 0, with the page and a shorter list. NOTES.md lets the list have a twentieth of the room, but no owner would take no folder over a shorter list, and README.md says that a run isn't refused when it needn't be.
   - Got: exit 1, "no page can be kept, not even /x/manual.html: there was no room for it". With one name it packs 971,879 bytes, and with all 400 and `--pin manual.html`, 973,166.
5. **One linked page with an odd Content-Encoding stops the whole run, or is packed as garbage.**
   - Input: /x/vec.html links to /x/a.html, which is answered with 404 or 500, `Content-Encoding: gzip`, and a whole body of plain text.
   - Right: exit 0. By NOTES.md, a 404 makes the file absent, and after a 500 yesterday's copy stands in.
   - Got: exit 3, "responded with 404, but its content-encoding is gzip, but the body is damaged", so nothing is packed or refreshed.
   - Input: the linked page is answered with 200 and `Content-Encoding: gzip, gzip`, compressed twice, or with `gzip,aws-chunked`, compressed once.
   - Right: it's decoded, or else treated like a body in br, which isn't taken for the file.
   - Got: exit 0 with no warning, and the page's file holds the compressed bytes as text. With `gzip,aws-chunked` I saw that replace yesterday's good copy.
6. **A style sheet with many pictures makes a run take minutes.**
   - Input: 10,000 pages of 3 kB, with ten links each, share a style sheet that names 3,000 pictures of 200 bytes or less, as a sheet of emoji does. The allowance is 100MB.
   - Right: a few seconds. With one picture in the sheet it takes 1.2 s and 130 MB, and the rest add only 3,000 requests and 1.5 MB.
   - Got: 148 s and 1.6 GB. With 500 pictures it took 16 s, on a busy machine.

### For the owner to decide
README.md or NOTES.md allows or names each of these, apart from the last two. I saw each one, and it could hurt a user.
- **Should a user's file ever be deleted?** I put 20270108123045123.jpg in a packed folder and deleted the manifest, as README.md advises after a sign-in page. The next run deleted the photo, and exited with 0. With the manifest there, it's refused with 4.
- **Should a run say which linked pages a skip cost?** Two linked pages needed /src/l.png. `--skip /src/` dropped both from yesterday's folder, with exit 0 and no line. The owner has since settled that such pages are left out.
- **Should one error drop the pages behind it?** A page that was too large to keep linked to 20 kept ones. When it gave 500, the folder went from 21 pages to 1, with exit 0 and no line.
- **Should a sign-in page replace a good page?** One that answered only for a pinned page, all through a run, replaced it. One that answered for everything and had one of my names replaced the whole folder, when yesterday's pages were skipped. Both runs exited with 0.
- **Should a manual that's only linked to stop the run when it changes?** A second manual had a JSON index, none of my names, and one page in the folder. When that page's title went from "Value 1.0" to "Value 1.1", every run exited with 3, until I left that manual out once.
- **Should copies of one picture end the search?** 200 small pages that share a 200 kB logo are all kept, in 542 kB. If each has the same logo at an address of its own, 24 are, and 742 kB of the allowance goes unused.
- **Is the exception to "no kept file is downloaded again" acceptable?** The ticket has none. With no ETags, and one title for the index and all pages, adding `--skip /src/` downloaded the unchanged /x/vec.html again.
- **Should one bad entry refuse a JSON index?** A `mailto:` or `ftp:` address, a null or a repeated name gives exit 3, "it isn't an index of names", without saying which entry.
- **Should a redirect keep its fragment?** A link that redirects to `b.html#sec` opens b.html at its top.

## 2027-01-08, a second review, of commit 7a2269c
The code is the same as above, so I looked elsewhere and didn't retry those bugs. The same defaults hold, and again there was no browser.

I tried downloads that are cut short twice, pages that change at every request, other styles of index, XHTML, frames, character sets, chains of redirects and imports, odd sizes and folder paths, and huge pages. I also packed the manuals of Valgrind, libxslt, libffi, bzip2 and bc, and every `href` and `src` for a file led to one in the folder. 60,000 files of random markup gave no panic, and a second run left the same bytes. Ten runs that were killed around the time of saving, and one whose write failed, each left a whole folder.

### Bugs, worst first
Bugs 1 and 2 have since been fixed.

1. **Part of a page replaces yesterday's whole one, and a good connection doesn't mend it.**
   - Input: /x/vec.html has 45,045 bytes and is pinned. It's sent with an ETag and `Connection: close`, and with no Content-Length, chunks or gzip. Pack it, and change it on the server. In the next run, the connection closes after two fifths of its first download, and after one fifth of its second. From then on the network is good. Run a third time.
   - Right: the whole new page, or exit 3 with yesterday's, by rule 4. The two answers had the same ETag and different lengths, so the run could tell that downloads were being cut.
   - Got: exit 0 with no warning, and a page of 18,282 bytes. A page that was linked from its lost end was dropped too. The third run "found 1 unchanged", and kept the part. With a date in place of the ETag the second run exits with 3, and with a length, chunks or gzip it gets the whole page.
2. **In an index like Sphinx's, a name or a pin finds only the first of its places.**
   - Input: the index has `<a href="exc.html#BaseExceptionGroup.split">split() (BaseExceptionGroup method)</a>`, `<a href="re.html#re.split">(in module re)</a>` and `<a href="str.html#str.split">(str method)</a>`, which is how Sphinx lists a name that has several places. My name is `split` or `line.split`, or I give `--pin split`.
   - Right: all three pages. README.md splits a name's weight among its pages, and by NOTES.md a pin "pins every place that it matches". All three are packed from a JSON index of those names, and from this one if `split()` is taken out of the first label.
   - Got: exit 0 with only exc.html, and no line about the other two.
3. **A manual whose pages have a random part can't be packed.**
   - Input: 100 named pages, each with its own fixed title, 3,000 bytes of fixed text, and a tip that's drawn at each request from five, of 50, 120, 200, 300 and 450 bytes. The ETag is a hash of the body. The folder is new.
   - Right: exit 0. The network is good, and README.md says that a run exits with 0 where "the real page differs as much by itself at every request".
   - Got: exit 3, "it changed during the run", in 20 runs out of 20. With ten named pages, 10 runs out of 20 stopped.
4. **An XHTML page is kept without its style sheet or its picture.**
   - Input: /x/vec.html is pinned, is served as application/xhtml+xml, and begins with `<?xml-stylesheet href="s.css" type="text/css"?>`. Or it has `<svg:svg xmlns:svg="http://www.w3.org/2000/svg"><svg:a href="a.html"><svg:image href="a.png"/></svg:a></svg:svg>`. The server has all those files.
   - Right: s.css and a.png are packed, and the link opens or is marked, by rules 2 and 6.
   - Got: exit 0 with no line. None of the three is asked for, and the references are left as they were written, leading nowhere.
5. **An index that's a meta refresh isn't followed, and one in XHTML can be refused.**
   - Input: the index is /latest/all.html, which has `<meta http-equiv="refresh" content="0; url=/x/all.html">` and one link, labeled "Redirecting". /x/all.html has `Vec`.
   - Right: /x/vec.html is packed, as it is after a 302. NOTES.md counts such a refresh as a redirect, and lets an index redirect.
   - Got: exit 1, "none of the names is in the index". Beside a second manual, exit 0 with 0 pages from this one.
   - Input: the index is served as application/xhtml+xml, with `<script src="a.js"/>` in its head and a link labeled `Vec`.
   - Right: exit 0, as with `<script src="a.js"></script>`, which means the same.
   - Got: exit 3, "it isn't an index of names".
6. **A generic type isn't found by its label.**
   - Input: an HTML index has `<a href="al.html">ArrayList&lt;E&gt;</a>` and `<a href="l.html">List[T]</a>`. My names include `ArrayList` and `List`.
   - Right: both are found. By NOTES.md a link's name is "its label, up to any bracket".
   - Got: both are in the "Not in the index" line, and neither page is packed. `Map (class)` is found as `Map`.
7. **The links in a framed manual's menu lose their target.**
   - Input: /x/vec.html is a frameset with a narrow frame for nav.html and a wide one named `main`. nav.html has `<base target="main">` and `<a href=a.html>`.
   - Right: the packed link still opens in `main`. README.md says that rewriting keeps what a file means.
   - Got: the packed nav.html has no target anywhere, so by the standard each page opens inside the narrow frame, in place of the menu.

### For the owner to decide
I saw each of these. Nothing rules them out, but they could hurt a user.
- **Should packing 1 MB download 1.26 GB?** /x/vec.html linked to 100 PDFs of 15 MB, with their lengths stated, and then to one small page. Every run downloaded 84 of the PDFs, took 1.4 GB of memory, and left the small page absent. With PDFs of 60 MB, the server sent 29 MB and the small page was kept. NOTES.md allows it, since no address counts as more than a sixteenth of the search's limit.
- **Should a run overwrite my notes in a packed file?** I added text to the end of a packed PDF, as a reader does when it saves annotations. The next run put the server's copy back, with exit 0 and no line.
- **Should a picture that can't load online either rule its page out?** `<img src="//:0">`, `<img src="file:///C:/a.png">` and a picture that's answered with 204 each did, though a 404 doesn't. For the first two the message points to `--allow`, which can't help.
- **Should one page at three addresses be paid for three times?** The same 300 kB at `g/`, `g/index.html` and `g/?highlight=vec` took 900 kB, and left no room for another page.
- **Should `--index` take an address with a fragment or a password?** `all.html#V`, as copied from a browser, exits with 2 and "must be an http or https address", though it is one.
