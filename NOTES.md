# Notes

## Open questions
- **What is the server's index?** The spec gives no format. We read either an HTML page of links, as most documentation generators make, or a JSON object from names to addresses.
- **Are scripts "needed to display" a page?** We take it that they aren't. Nobody can tell what a script will load, so pages are packed as a browser with scripts turned off shows them. A site that draws its text by script can't be packed usefully.
- **What if a pinned page can't be packed?** We refuse the run and leave the folder alone, so that no other page ever takes a pinned page's room.
- **What does the allowance count?** The bytes in all of the folder's files, and not the disk's blocks. The new folder is built beside the old one, so during a run the disk needs room for both.

## Rules that must always hold
1. My folder is never bigger than my allowance, not by a byte, and not while it's being refreshed.
2. A page in my folder has every picture, style sheet and font that it needs.
3. No other page takes the room of a page that I pinned.
4. If the connection or the power goes halfway, I can still use yesterday's folder.
5. A picture that many pages share costs me its size once.
6. Every link either opens its page or is marked as absent.
