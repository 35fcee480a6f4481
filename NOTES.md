# Notes

## Open questions about the spec
- **What is a "valid starting place"?** Taken to be the usual longways progression: each couple has
  changed places with the other couple of its four, everyone is in their own line, and all hands
  are free. A dance that brings everyone back to where they began is refused.
- **Does a couple at the end of the lines get "new neighbors" too?** As in a real hall, it stands
  out for one time through the tune, and then comes back in going the other way.
- **Should anything outlast the server?** The spec doesn't say so, and nothing is saved.

## Rules that must always hold
1. A dance is accepted only if it fills its tune exactly.
2. An accepted dance leaves every couple in a starting place, and nobody dances with the same
   neighbors twice running.
3. No hand holds two others at once, and no two dancers stand on one spot.
4. Nobody's arrival or departure moves me in the middle of a figure.
5. If I ask to dance, I come in at an end of the lines the next time the tune starts, and I keep my
   place until I give it up.
6. A call scores once at most, and only for the right answer near the beat.
7. The band plays on, whatever any player sends or fails to read.
