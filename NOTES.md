# Notes

## Open questions
- **How large is "a small grid"?** Here it's 3 by 3 up to 8 by 8, so that a grid fits one 64-bit
  word. No smaller grid has a pattern that differs from all of its mirror images. A printed border
  isn't part of the grid.
- **Does the distance cover mirror images too?** Here it does, in full. That halves the number of
  markers that fit, but a worn reflection is refused as surely as a clean one.
- **What about a sample that's outside the promised limit?** Here it's refused, even if one marker
  is much the nearest, since a robot is better off looking again than guessing.
- **Should a match with little margin be refused?** Here it's accepted, as the spec promises, so
  squares that aren't a marker sometimes pass for one. README.md has the odds. The alternative is a
  least margin that the caller sets, which would give up some worn markers.
- **Will a plant load many thousands of its own patterns that share whole rows?** Here it's assumed
  not to, and they load slowly. The alternative is keys made of scattered squares.

## Rules that must always hold
1. A pallet gets its own identity and rotation whenever twice its wrong squares plus its hidden
   squares is less than the dictionary's distance.
2. A clean reflection is never accepted as a real marker, however much of it is hidden.
3. Markers that are already printed keep working: extending a dictionary never changes a pattern,
   its number or the promised distance.
4. Any two markers differ in at least the promised number of squares, however each is turned or
   mirrored, and so do any two forms of one marker.
5. The robot is never told more than is known: an answer fits the visible squares within the limit,
   and its margin is what's really left.

## Other rules
- A sample with a bit set beyond the grid is refused, in its dark squares or in its hidden ones.
- At an even distance, a grown marker has an odd number of dark squares if most markers so far do,
  and otherwise an even number. If none is found and there are markers of both kinds, a second
  search, with the same effort, takes either kind. Added markers can always be of either kind.
- `grow_to` does nothing if the dictionary is already that large.
- A sample with at least as many hidden squares as the distance is refused as too hidden, even if
  it's of a reflection. A stray bit beyond the grid is reported first.
- When an added pattern is too close to several markers, the failure names any one of them.
