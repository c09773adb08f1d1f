# Notes

## Rules that must always hold
1. My folder is never bigger than my allowance, not by a byte, and not while it's being refreshed.
2. A page in my folder has every picture, style sheet and font that it needs, except those that the server has said twice it doesn't have, and has given only errors for since.
3. No other page takes the room of a page that I pinned.
4. If the connection to any server, or the power, goes halfway, I can still use yesterday's folder. The exceptions are the cut downloads that README.md says can pass for whole ones.
5. A picture or a font that many pages or manuals share costs me its size once.
6. Every link either opens its page or is marked as absent.
7. Nothing but my pins and the earlier manuals' first pages takes the room of a manual's first page.
8. Apart from reading the indexes, a run never asks for a skipped address, however it's escaped, and the folder that it packs has no file from one.

The known limits in README.md include the cases where the program falls short of rules 2, 4 and 6.

## Other rules
These add to what SPEC.md and README.md say.

### Indexes and names
- An index may have up to 256 MiB, whatever the allowance.
- If an index has HTTP redirects, its final address is the one that pins, --within and --skip are relative to, and its server is the one whose links are followed. Indexes that end at the same address count once, as the first, with the first's --within.
- In an HTML index, a link's names are its label, up to any "(", and its fragment, less any "module-" at the start. Links that have a name exactly hide those that only have it as a tail, except one whose label starts with "(", as Sphinx's further places do. That's found by every tail of its fragment.
- A name is matched by tails, so `std::vec::Vec` and `Vec` both find `vec::Vec`. If no manual has its last two parts together, it's also looked up, once, without its last part, and those places are listed second. A place that's found twice counts once.
- A pin that's a name has to be in an index whole, and pins every place that it matches in any manual.

### Pages, needs and links
- A page needs the files that it names and that a browser with scripts turned off could load. Its templates are dropped with its scripts, so a site that draws its text by script can't be packed usefully. An XHTML page is stored as HTML.
- A linked file counts as a page if it's HTML, PDF, plain text, CSS, a WOFF font, SVG, PNG, JPEG, GIF, WebP, AVIF, MP4 or WebM. Any other is given up as soon as its type is known, even if it's named, unless it's pinned or a page needs it.
- In a page, a meta refresh counts as a redirect if it waits less than a second. Otherwise the page is packed without it.
- A link to an ftp: or file: address, or to a malformed one, is marked as absent. One with another scheme, such as mailto: or javascript:, is left as it is. An absent area of an image map is named in a label beside the map.

### The search and the choice
- Every named or pinned page is fetched. Links are then followed, if they're within any manual's --within, until about twice the allowance has been looked at, or 4 MB if that's more. Each address counts as at least 1,000 bytes, and at most a sixteenth of that limit. A file that's given up for its type counts as an empty one.
- Pages that can't be kept, and whatever only they need, count toward a limit of their own, five times as large, which also ends the search. Those are the pages that couldn't be had, that a need rules out, or whose files are larger than what the pins' files leave of the allowance.
- A frame or an embedded drawing that has links counts as one more page that its page mentions, and passes its share on.
- Each run chooses afresh. A page of yesterday's that today's names don't lead to is dropped, and one that was looked at but not kept is downloaded again.
- A manual's first page is one that the names find in its own index. Its weight comes from names alone, through any index, and adds up where redirects end. Ties go by address. A page that's kept already may be the first page.
- A page belongs to the manual whose final address has the longest start in common with its own, or the earlier on a tie. A manual with no pages has no heading on the contents page.

### The folder
- The allowance counts the bytes in the folder's files, and not the disk's blocks. The new folder is built beside the old one, so during a run the disk needs room for both. A run that's killed leaves its part there, as .partial-tree-of-NAME, until the next one.
- The redirects to kept files, and to their dead needs, are remembered in the manifest, and count against the allowance. A pin or a first page pays only for those on the way to it and to its needs, and for its own manual's heading.
- A style sheet is shared only where the addresses in it are the same too, as a drawing is.
- Addresses on the first manual's server are stored short, so a page's size depends a little on which manual comes first.
- The contents page lists every kept page, apart from a picture that another page needs if there's no room for its row. It lists as many of the user's names as fit in a twentieth of the room that the pins leave, without taking a first page's. If no page would be kept beside that list, the pages are chosen as if there were none, and the list gets what they leave, up to that twentieth.
- A run is refused if the folder has a file that the manifest doesn't list, apart from .DS_Store and Thumbs.db.
- Files that an earlier edition of the rewriting packed are downloaded again, once.

### Skips
- A skip that's blank or malformed, or has a scheme other than http or https, exits with 2 before any request. A skip holds whatever --allow says.
- A % that starts no escape is the same as %25. A skip whose query ends in half an escape, as in `?a=%4`, also matches by its spelling.
- An address that redirects to a skipped one is reported as skipped if it's named or pinned, and no copy stands in for it. A link to it takes its share of importance, as any link to a page that can't be had does.
- A skipped page takes its part of a name's weight, and can't be a first page.

### Bad files
An *error* here is a bad status other than 404, 410 and those that stop the run, a body in br, zstd or deflate, a loop of redirects, or a redirect or meta refresh to a server that isn't allowed.
- **Lost connections.** A dropped connection, 30 seconds of silence or a 429 stops the run at the third try, even if other tries gave 502, 503 or 504. A 408 or a 511 stops it at the first.
- **Failing files.** A file is failing if it gives 502, 503 or 504 at all three tries, or at every try before a Retry-After that's too long to wait for. That's an error, and counts toward an outage even if a copy stands in. The run also stops if an index is failing, or if a file that was had in the crawl is failing when it's asked for again. "Couldn't get" lines are in order of address.
- **Stand-ins.** Yesterday's copy stands in after an error at any step of a redirect, yesterday's or today's. It also does for a changed page, style sheet, drawing or redirect that now needs a file that has an error and no copy. Of the changed files on the way to that error, the nearest goes back, and the next only if that isn't enough. A stand-in's own needs are rechecked, and the next run tries the new version again.
- **Dead needs.** A 404 or a 410 makes a file dead, unless only a redirect that stands in from yesterday leads to it. Each dead need, and each redirect to it, is asked for again after the index's second read, and the run stops unless that ends in a 404 or a 410 too. A reference to a dead need leads to the absent page. Each dead need of a kept page is reported once, in order of address, by the address where its redirects end.
- **Needs that were dead yesterday.** Such a need stays dead after an error, and its two lines give its own address unless its redirects end where they did. A file of yesterday's that now redirects to it keeps its copy. It rules its page out if it's now skipped, on a server that isn't allowed, or answered with a web page. A dead style sheet that's back isn't dead any more, so its pages are dropped if it needs a font that has an error.
- **Cut downloads.** An index is checked for cuts as a file is. Two downloads that differ in length under one strong ETag are followed by up to two more, until two in a row agree and none was longer. Otherwise the run stops, and no copy stands in. Any ETag that isn't empty and doesn't start with W/ counts as strong. A file that's sent in gzip with no length or chunks doesn't stop the run, and is treated as if its ETag were weak.

### Sign-in pages
Each manual is judged by itself, and yesterday's skipped files are left out. Its *landmarks* are its first three pages in yesterday's folder, among those on allowed servers that share the deepest folder with its index, by the index's address before or after redirects. With two or more manuals, only its files in that folder count as yesterday's. If a JSON index's deepest folder has only skipped pages, it has no landmarks. What skipped files needed or linked to, apart from linked web pages, doesn't count as a file that wasn't asked for. The run stops for any of these reasons:
- **The index has changed.** At its second read it's gone, has another place for one of the user's names or pins, or shares no more than half of its names with the first read.
- **The index's own page answers for every landmark,** apart from failing ones. They aren't asked for if the crawl found one of the manual's files unchanged, and asked for all the rest. The sizes that README.md compares are as sent, once gzip is undone. A page that redirects to the index's own address, whatever its query or escapes, is answered with the index's page even if that's skipped. If a landmark was found unchanged by its date alone, a page that's being dropped is asked for first, and it clears the manual if it's gone or isn't the index's page by its title, type or size.
- **A manual that nothing led to has lost its landmarks.** There are two or more manuals, its index is HTML and has none of the names or pins, none of its files was asked for, and its landmarks are all gone, give errors, or have another type or title. If they really were removed, leave that manual out for one run.
- **Nothing is familiar.** The index has none of the names or pins, and every file of yesterday's that was asked for is gone, or has another type or title. A file that has an error counts with those, if any of yesterday's wasn't asked for. If the site really changed so, pack into a new folder.
