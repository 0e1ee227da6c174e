# Notes

## Open questions about the spec
- **What does a blank frame link to?** The spec wants a link for every frame, and names no picture
  format or size. So the studio supplies one clear picture with the shot, and blanks link to that.
- **What makes a drawing approved?** A line that names it in the shot's list of approvals. A whole
  batch can't be approved without naming its drawings, since a file that was lost from the batch
  would then bring back the old drawing unnoticed.
- **Redone since when?** Since the last build. The program can't tell which builds were combined.

## Rules that must always hold
1. Every layer has exactly the shot's frame count, including its blanks, and each frame shows what
   the timing sheet says.
2. A missing drawing blocks the shot. Neither the previous drawing nor an older take covers for it.
3. Only approved drawings are linked, and the latest approval wins.
4. A retake changes only the frames that use its drawings.
5. The frames listed for combining again are exactly those that may look different from the last
   build.
6. A build happens whole or not at all, and a preview changes nothing.
7. Nobody's drawing is ever changed or deleted.
