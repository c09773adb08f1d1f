# Reviews

## 2027-01-08, of commit 82df259
I ran the built program against local servers. I tried most of the `--skip` ticket's cases, Rust's documentation as one manual and as four, odd addresses, encodings, markup, headers and indexes, a dropped connection, a packed file cut short, a linked folder, three runs at once, and large sites. I also ran 2,500 random sites for five days each, with changing skips, pins, errors and redirects. No run panicked, went over its allowance, or changed the folder when it stopped. There was no browser, so what one does is taken from the web's standards.

Unless a case says otherwise, /x/index.json gives `Vec` as /x/vec.html, that's the only name, the allowance is 1MB, and the server gives ETags.

### Bugs, worst first
1. **A new release of a manual whose pages share one title is refused as a sign-in page, at every run.**
   - Input: the index /x/all.html has four short links, labeled `Vec`, `Str`, `Map` and `Set`, to four different pages of 8 kB. All five have the title "Acme 1.0 Manual". Pack with those four names. Change every title to "Acme 1.1 Manual", and run again.
   - Right: exit 0, with the new pages. The index has all the names, and NOTES.md stops such a run only if the pages are "answered with the index's own page". Each has its own text, and is some 50 times the index's size.
   - Got: exit 3, "the same page answers for yesterday's pages, as a sign-in page would", and the same at the next run. A new folder packs well. If the pages share an unchanged style sheet, it happens when a page is dropped too.
2. **A skipped address is asked for and packed if a link escapes it differently.**
   - Input: /x/vec.html links to `/café/a.html` and `/caf%c3%a9/c.html`. Run with `--skip /café/`.
   - Right: neither is asked for or packed, by rule 8. `%c3` and `%C3` are the same address (RFC 3986, 6.2.2), as are `%7E` and `~`.
   - Got: exit 0, with /caf%c3%a9/c.html asked for and packed. `--skip /caf%c3%a9/` misses a link to `/café/a.html`, and `--skip /~bob/` misses `/%7Ebob/a.html`. Likewise `--skip c++/` misses `c%2B%2B/a.html`, which is the same file on an ordinary server. Nothing says that the skip missed.
3. **A page is left out for a file that no browser would load.**
   - Input: /x/vec.html has `<img src=d.svg>`, and d.svg has `<style>@font-face{font-family:V;src:url("https://fonts.example/V.woff2")}</style>`, as drawing tools often export.
   - Right: the page is kept with its drawing. NOTES.md says "A page needs only what a browser with scripts turned off would load", and a drawing that's shown by `<img>` loads no other file.
   - Got: exit 1, "it needs https://fonts.example/V.woff2, which isn't on a server that's allowed". The same goes for the fallback in `<object data=a.png><img src=https://o.example/a.png></object>`, where a.png is there.
4. **The list of names gets a run refused, though its page fits.**
   - Input: a manual of one page, of 970,000 bytes. The index gives `lua_fn0` to `lua_fn399` as `manual.html#lua_fn0` and so on, and all 400 are my names.
   - Right: exit 0, with the page and a shorter list. NOTES.md lets the list have a twentieth of the room, but no owner would take no folder over a shorter list, and README.md says that a run isn't refused when it needn't be.
   - Got: exit 1, "no page can be kept, not even /x/manual.html: there was no room for it". With one name it packs 971,879 bytes, and with all 400 and `--pin manual.html`, 973,166.
5. **One linked page with an odd Content-Encoding stops the whole run, or is packed as garbage.**
   - Input: /x/vec.html links to /x/a.html, which is answered with 404 or 500, `Content-Encoding: gzip`, and a whole body of plain text.
   - Right: exit 0. By NOTES.md, a 404 makes the file absent, and after a 500 yesterday's copy stands in.
   - Got: exit 3, "responded with 404, but its content-encoding is gzip, but the body is damaged", so nothing is packed or refreshed.
   - Input: the linked page is answered with 200 and `Content-Encoding: gzip, gzip`, compressed twice, or with `gzip,aws-chunked`, compressed once.
   - Right: it's decoded, or else treated like a body in br, which isn't taken for the file.
   - Got: exit 0 with no warning, and the page's file holds the compressed bytes as text. With `gzip,aws-chunked` I saw that replace yesterday's good copy.
6. **A style sheet with many pictures makes a run take minutes.**
   - Input: 10,000 pages of 3 kB, with ten links each, share a style sheet that names 3,000 pictures of 200 bytes or less, as a sheet of emoji does. The allowance is 100MB.
   - Right: a few seconds. With one picture in the sheet it takes 1.2 s and 130 MB, and the rest add only 3,000 requests and 1.5 MB.
   - Got: 148 s and 1.6 GB. With 500 pictures it took 16 s, on a busy machine.

### For the owner to decide
README.md or NOTES.md allows or names each of these, apart from the last two. I saw each one, and it could hurt a user.
- **Should a user's file ever be deleted?** I put 20270108123045123.jpg in a packed folder and deleted the manifest, as README.md advises after a sign-in page. The next run deleted the photo, and exited with 0. With the manifest there, it's refused with 4.
- **Should a run say which linked pages a skip cost?** Two linked pages needed /src/l.png. `--skip /src/` dropped both from yesterday's folder, with exit 0 and no line. This is the open question in NOTES.md.
- **Should one error drop the pages behind it?** A page that was too large to keep linked to 20 kept ones. When it gave 500, the folder went from 21 pages to 1, with exit 0 and no line.
- **Should a sign-in page replace a good page?** One that answered only for a pinned page, all through a run, replaced it. One that answered for everything and had one of my names replaced the whole folder, when yesterday's pages were skipped. Both runs exited with 0.
- **Should a manual that's only linked to stop the run when it changes?** A second manual had a JSON index, none of my names, and one page in the folder. When that page's title went from "Value 1.0" to "Value 1.1", every run exited with 3, until I left that manual out once.
- **Should copies of one picture end the search?** 200 small pages that share a 200 kB logo are all kept, in 542 kB. If each has the same logo at an address of its own, 24 are, and 742 kB of the allowance goes unused.
- **Is the exception to "no kept file is downloaded again" acceptable?** The ticket has none. With no ETags, and one title for the index and all pages, adding `--skip /src/` downloaded the unchanged /x/vec.html again.
- **Should one bad entry refuse a JSON index?** A `mailto:` or `ftp:` address, a null or a repeated name gives exit 3, "it isn't an index of names", without saying which entry.
- **Should a redirect keep its fragment?** A link that redirects to `b.html#sec` opens b.html at its top.
