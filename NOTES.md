# Notes

## Rules that must always hold
1. A pallet gets its own identity and rotation whenever twice its wrong squares plus its hidden
   squares is less than the dictionary's distance. If its print isn't known, and a form in the other
   print is within that limit too, it's refused as ambiguous. It never gets another id, rotation or print.
2. A clean reflection is never accepted as a real marker, and a clean marker never gets another id
   or rotation, however much is hidden. That goes for identifying and for a wrapped reading, and for
   negatives too when identifying in either print.
3. Markers that are already printed keep working: extending a dictionary never changes a pattern,
   its number, the promised distance or the wrap promise.
4. Any two markers differ in at least the promised number of squares, however each is turned or
   mirrored, and so do any two forms of one marker. Under a wrap promise, they also differ in at
   least its distance outside its zone. Both hold however the dictionary is extended.
5. The robot is never told more than is known: an answer fits the visible squares within the limit,
   and its margin is exactly what's left. For a wrapped reading, the limit is the form's clearance.
   In either print, further damage within the margin, with each wrong square counting as two, never
   changes the id, rotation or print, or gets the pallet refused.
6. At a least margin of 0, a wrapped reading accepts whatever identifying does, with the same id,
   rotation and wrong squares, and no less margin. Under a wrap promise, it also gives a pallet its
   own id and rotation whenever twice its wrong squares, plus its hidden ones outside the zone, is
   less than the promise's distance.
7. Extending a dictionary for both prints never stops a clean, uncovered marker from being read in
   either print, and each new marker is read in both.

## Other rules
- At an even distance, a grown marker has an odd number of dark squares if most markers so far do,
  and otherwise an even number. If none is found, and there are markers of both kinds, there's a
  wrap promise or both prints are in use, a second search, with the same effort, takes either kind.
  Added markers can always be of either kind.
- When an added pattern is too close to several markers, or to several markers' negatives, the
  failure names any one of them.
- A wrap promise that no pattern could keep can still be made. Adding then refuses every pattern,
  and growing finds no room.
- A wrapped reading goes by the sample's own hidden squares. It never hides the promised zone itself.
