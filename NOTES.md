# Notes

## Open questions
- **Should a page that may be cut replace yesterday's whole one?** If two downloads differ in length with no strong ETag in common, the run goes on, as the owner asked. So with a weak ETag, two cuts can still put a part in place of yesterday's page until the next run, which bends rule 4. The alternative is to let yesterday's copy stand in if one download is the start of the other.

## Rules that must always hold
1. My folder is never bigger than my allowance, not by a byte, and not while it's being refreshed.
2. A page in my folder has every picture, style sheet and font that it needs, except those that the server has said twice it doesn't have, and has given only errors for since.
3. No other page takes the room of a page that I pinned.
4. If the connection to any server, or the power, goes halfway, I can still use yesterday's folder.
5. A picture or a font that many pages or manuals share costs me its size once.
6. Every link either opens its page or is marked as absent.
7. Nothing but my pins and the earlier manuals' first pages takes the room of a manual's first page.
8. Apart from reading the indexes, a run never asks for a skipped address, however it's escaped, and the folder that it packs has no file from one.

## Other rules
- The index is either an HTML page of links or a JSON object from names to addresses.
- Scripts aren't needed to display a page, so a site that draws its text by script can't be packed usefully.
- A pin that can't be kept refuses the run.
- The allowance counts the bytes in the folder's files, and not the disk's blocks. The new folder is built beside the old one, so during a run the disk needs room for both. A run that's killed leaves its part there, as .partial-tree-of-NAME, until the next one.
- Servers other than those given with --index are called only with --allow, even for a hidden tracker or an embedded video.
- A new page that isn't named or pinned is asked for once, unless it's failing.
- A name matches the longest tail of it that any index has, so `std::vec::Vec` and `Vec` both find `vec::Vec`. It goes to every manual that has that tail. If no manual has its last two parts together, it's also looked up, once, without its last part, and those places are listed second. All its places split its weight, and one that's found twice counts once.
- A pin that's a name has to be in an index whole, and pins every place that it matches in any manual. A pinned address is relative to the first index.
- If an index redirects, its final address is the one that pins, --within and --skip are relative to, and its server is the one whose links are followed. Indexes that end at the same address count once, as the first, with the first's --within.
- Each --skip is resolved against every manual's index, and an address is skipped if it starts with any of the results, whatever --within and --allow say. One that's blank or malformed, or has a scheme other than http or https, exits with 2 before any request.
- For skips, a % that starts no escape is the same as %25. A skip whose query ends in half an escape, as in `?a=%4`, also matches by its spelling. --within still goes by spelling alone.
- A link to a skipped address takes no share of its page's importance. A link that redirects to one does, as any link to a page that can't be had. A skipped page still takes its part of a name's weight, and can't be a first page.
- An address that redirects to a skipped one is absent, and is reported as skipped if it's named or pinned. No copy stands in for it.
- With two or more manuals, each gets a first page, in order. Of the pages that the names find in its index, it's the one that they give the most weight, among those that can be kept and fit beside the pins and the earlier first pages. Ties go by address. That weight comes from names alone, through any index, and adds up where redirects end. A page that's kept already may be the first page. It pays for its own redirects and its heading, and for no other page's.
- A page belongs to the manual whose final address has the longest start in common with its own, or the earlier on a tie. With two or more, each has a "From" line, and each that has pages has a heading on the contents page.
- A style sheet or a drawing is shared only where the addresses in it are the same too.
- Addresses on the first manual's server are stored short, so a page's size depends a little on which manual comes first.
- An index may have up to 256 MiB, whatever the allowance.
- In an HTML index, a link's names are its label, up to any bracket, and its fragment. Links that have a name exactly hide those that only have it as a tail, except one whose label starts with "(", as Sphinx's further places do. That's found by every tail of its fragment.
- Every named or pinned page is fetched. Links are then followed, if they're within any manual's --within, until about twice the allowance has been looked at, or 4 MB if that's more. Each address counts as at least 1,000 bytes, and at most a sixteenth of that limit.
- Pages that can't be kept count toward a limit of their own, five times as large, which also ends the search. So does whatever only they need. Those are the pages that couldn't be had, that a need rules out, or whose files are larger than what the pins' files leave of the allowance.
- A frame or an embedded drawing that has links counts as one more page that its page mentions, and passes its share on.
- Each run chooses afresh. A page of yesterday's that today's names don't lead to is dropped, and one that was looked at but not kept is downloaded again.
- A linked file counts as a page if it's PDF, plain text, CSS, a WOFF font, SVG, PNG, JPEG, GIF, WebP, AVIF, MP4 or WebM. Any other, such as an archive, doesn't unless it's pinned. Unless it's pinned or a page needs it, it's given up as soon as its type is known, even if it's named, and counts toward the search's limit as an empty file does.
- A 404 or a 410 makes a file absent, and dead. A page is kept without a dead need of any kind, whose reference then leads to the absent page. Every run asks for it again. A need that gets another error, is answered with a web page, is on a server that isn't allowed, or is skipped, even if it was dead yesterday, rules its page out.
- A need that was dead in yesterday's folder stays dead if it gets an error for which a copy would stand in. It has a "Couldn't recheck" line and a "Missing" line, which give its own address unless its redirects end where they did. A file of yesterday's that now redirects to it keeps its copy. A dead style sheet that's back isn't dead any more, so its pages are dropped if it needs a font that gives an error.
- Each dead need of a kept page is reported once, in order of address, by the address where its redirects end.
- Every need that gave 404 or 410 is asked for again after the index's second read, and so are the redirects to it. Unless that ends in a 404 or a 410 too, the run stops. A need isn't newly dead if only a redirect that stands in from yesterday leads to the 404.
- After an error other than 404 or 410, a body in br, zstd or deflate, a loop of redirects, or a redirect or meta refresh to a server that isn't allowed, yesterday's copy stands in if there is one, and the user is told. That holds at any step of a redirect, yesterday's or today's.
- If a changed page, style sheet or drawing needs a file that gets one of those errors and has no copy, yesterday's version stands in, and the user is told. Its own needs are rechecked, and the next run tries the new version again. Of the changed files on the way to the error, the nearest goes back, and the next only if that isn't enough. A new redirect counts as a change.
- A meta refresh counts as a redirect only if it waits less than a second. Otherwise its page is packed without it.
- The redirects to kept files, and to their dead needs, are remembered in the manifest, and count against the allowance. A pin pays only for those on the way to it and to its needs.
- A link to an ftp: or file: address, or to a malformed one, is marked as absent. One with another scheme, such as mailto: or javascript:, is left as it is. An absent area of an image map is named in a label beside the map.
- A page needs only what a browser with scripts turned off would load. Its templates are dropped with its scripts. An XHTML page is stored as HTML.
- Files that an earlier edition of the rewriting packed are downloaded again, once.
- A file is failing if it gives 502, 503 or 504 at all three tries, or at every try before a Retry-After that's too long to wait for. That counts as a 500. Failing files that no copy stands in for are reported, in order of address.
- The run stops if more than ten files are failing in all manuals together, with or without copies, or if an index is. It also stops if a file is failing in the crawl but not after the index's second read, or if one that was had in the crawl is failing when it's asked for again.
- A file or an index whose end is marked only by the connection's closing is downloaded twice, unless TLS closed cleanly. If the two have the same strong ETag and differ in length, it's downloaded up to twice more, until two in a row agree and none was longer. Otherwise the run stops, and no copy stands in. Any ETag that isn't empty and doesn't start with W/ counts as strong.
- If those two differ in length without such an ETag, the longer is taken, and the next run downloads it afresh. The same goes for a file that's sent in gzip with no length or chunks, whatever its ETag.
- A dropped connection, 30 seconds of silence or a 429 stops the run at the third try, even if other tries gave 502, 503 or 504. A 408 or a 511 stops it at the first.
- Each index is read again after the crawl. If it's gone, has another place for one of the user's names or pins, or shares no more than half of its names with the first read, as when a sign-in page has taken over, the run stops. It also stops if the index has none of the names or pins, and every file of yesterday's that was asked for is gone, or has another type or title. A file that gets an error counts with those, if any of yesterday's wasn't asked for. And it stops if yesterday's first three pages, apart from failing ones, are all answered with the index's own page. An answer of more than twice the index's size, or less than half, is never its own page. Those are the sizes as sent, once gzip is undone. If the site really changed so, pack into a new folder.
- Those checks hold for each manual by itself. Its first three pages are taken from the deepest folder that its index shares with any of its pages, by its address before or after redirects, and from servers that are still allowed. If one was found unchanged by its date alone, a page that's being dropped is asked for first, and it's enough if that's gone, has another title than the index, or is that far from its size. With two or more manuals, only its files in that folder count as yesterday's. The run then also stops if an HTML index has none of the names or pins, none of those files was asked for, and its first three pages are all gone, give errors, or have another type or title. It does even if they really were removed, so then leave that manual out for one run.
- Those checks leave out yesterday's skipped files. If a JSON index's deepest folder has only skipped pages, none is asked for in their place. A page that redirects to the index's own address, whatever its query or escapes, is answered with the index's page even if that's skipped. What skipped files needed or linked to, apart from linked web pages, doesn't count as a file that wasn't asked for.
- A run that would keep no page is refused. So is one whose folder has a file that the manifest doesn't list, apart from .DS_Store and Thumbs.db. If the manifest is missing or damaged, any file that's named like a packed one is taken for one.
- The contents page lists every kept page, apart from a picture that another page needs if there's no room for its row, and as many of the user's names as fit in a twentieth of the room that the pins leave, without taking a first page's. If no page would be kept beside that list, the pages are chosen as if there were none, and the list gets what they leave, up to that twentieth.
