# Notes

## Open questions about the spec
- **Does "at most one capture of any address" cover images and style sheets?** We take it to. Pages in one edition then share one capture of a file, so a page can get a substitute although a consistent capture exists.
- **Is a bracket enough if a different capture lies inside it?** The spec says "only if". We say no: A, B, A shows that the file changed, so the two As vouch for nothing between them.
- **Does a capture count as "from the same visit" if it's identical to one that is?** We say no, as the spec's words do.
- **What is a content label?** We take it to be a digest or any other name for the bytes. Two captures of an address are identical if their labels are equal.
- **Are `http:` and `https:`, or `www.` and no `www.`, one address?** We keep them apart, since they can serve different content.

## Rules that must always hold
1. An edition never holds two captures of one address, whether that's a page or a file.
2. A file is called consistent with a page only if it came from the same visit, or identical captures bracket the page's date.
3. Every other file is marked as a substitute, on the screen and in the export.
4. A capture's date is shown, saved and exported exactly as the list gave it.
5. A page gets the best capture that there is of each file, and no gap or dead link goes unreported.
6. The curator's sorting is never lost: every page is in exactly one lane, and a change that's on the screen has been saved.
