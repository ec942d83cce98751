# Notes

## Open questions
SPEC.md is a short brief, so these were decided without the owner.

- **Which file formats?** Glyph outlines come from a TrueType font, the silhouette from an SVG
  file, and the mask is a PNG.
- **What is distortion?** The most that a letter is stretched, anywhere and in any direction,
  divided by the least. A letter that's only moved, turned or resized scores 1.
- **How full is "filled"?** A small, straight title would always be the least distorted. So every
  layout that's tried shares out the whole silhouette among its lines.

## Rules that must always hold
1. Every letter of my title appears once, in reading order.
2. No ink falls outside my silhouette.
3. Of the layouts that were tried, I get the one whose worst letter is least distorted.
4. A band whose guides cross is rejected before anything is drawn.
5. Bent curves look smooth at the resolution that I asked for.
6. The stroke widths in the report are those of the letters in the mask.
7. A run that's refused writes no mask, and no run overwrites my font or my silhouette.
