# Notes

## Open questions about the spec
None.

## Rules that must always hold
1. A dance is accepted only if it fills its tune exactly.
2. An accepted dance leaves every couple in a starting place, and nobody dances with the same
   neighbors twice running. That's the longways progression: each couple has changed places with
   the other couple of its four, everyone is in their own line, and all hands are free.
3. In an accepted dance, no hand holds two others at once, joined hands are within reach, nobody
   dances a dosido while holding a hand, and no two dancers stand on one spot.
4. Nobody's arrival or departure moves me in the middle of a figure.
5. If I ask to dance, I come in at an end of the lines the next time the tune starts, and I keep my
   place until I give it up.
6. A call scores once at most, and only for the right answer near the beat.
7. The band plays on, whatever any player sends or fails to read.
8. Each house dance is always either playing or in the book, whatever guests submit.
9. While I'm in the hall, nothing but my own answers changes my points.

## Other rules
- The hall holds 500 guests, and a line is at most 1,024 bytes. A longer one ends the connection,
  as does a minute's silence before giving a name, or falling 16 KB or a minute behind in reading.
- Once the hall is three quarters full, an Internet address that has half of its places gets no
  more. When it's full, a newcomer may displace a client that has yet to send a line.
- A name is 1 to 12 ASCII letters or digits, in any case. It's free again when its guest goes, and
  their score and draft go with them.
- Someone who comes back under another name is a new guest, for rule 2 as well.
- A couple that reaches an end of the lines stands out for one time through the tune, and then
  comes back in going the other way.
- The band vamps for four bars before each time through. The lines change as that begins, so anyone
  who joins during it waits for the next one.
- Newcomers pair up in order of arrival. An odd one partners a lone player who is about to dance at
  an end, or else a stand-in.
- Someone who gives up a place and joins again within one time through comes in at the foot,
  opposite stand-ins, so that rule 2 holds. Their partner is the newcomer that they pair up with,
  or else a stand-in.
- There are always at least six couples. Beyond that, a set or a couple standing out that is all
  stand-ins goes home between times through, and the lines close up.
- A player who misses calls is still carried through the figures, and keeps their place.
- An answer is a figure's key or its name. It scores 3 within a third of a beat and 1 within a beat,
  with 1 more if you came into the figure with a kept hand. One that's over a beat early is ignored.
- A miss, a wrong step or a step that wasn't for you ends your run, but costs no points. Those who
  only make way for a cast or a lead aren't called.
- Someone who joins while a figure is being counted in is told its call, and can practice it.
- Guests who are sitting or standing out hear no calls.
- Each dance is played twice running, but one from the band's book gives way to a new one after once.
- A composer may have one dance waiting, and the band 20. A dance then joins the book, which holds
  20 at most, with one for each title and composer. When it has too many, the guest's dance that was
  played longest ago goes.
- There's no limit on submissions for each address.
- Dancers who keep a hold from corner to corner stay in the middle on that figure's last beat, each
  one spot in from their place, which still counts as theirs. In the next figure everyone moves as
  they would without the `keep`.
- A dosido is a tangle from its first beat if anyone named for it has a kept hand, and that's the
  tangle that is named if the beat has others too. Dancers who aren't named may hold on.
- Passing between two dancers who hold hands is an arch, and is allowed, as in
  `partners turn keep; neighbors turn left`.
- A title has at most 40 printable characters. A draft can't run past the end of its tune, and
  `compose` throws the old draft away.
- Nothing is saved, for now, so a restart forgets every guest and their dances.
