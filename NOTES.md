# Notes

## Rules that must always hold
1. A dance is accepted only if it fills its tune exactly, and leaves each couple in the starting
   place of the other couple in its set, with everyone in their own line and all hands free.
2. In an accepted dance, no hand holds two others at once, joined hands are within reach, nobody
   dances a dosido while holding a hand, and no two dancers stand on one spot.
3. I never dance with the same neighbors twice running, whatever anyone asks or promises.
4. No arrival, departure, ask, answer or promise moves me before the tune ends.
5. If I join, I come in at an end of the lines when they next change, and I keep my place until I
   give it up, by sitting, going home or keeping a promise.
6. I'm only ever promised to one guest at a time, and only when we've both agreed. If our promise
   stands when the lines change, we dance as partners, whoever else comes or goes.
7. While I'm in the hall, nothing but my own answers changes my points. A call scores once at most,
   and only for the right answer near the beat.
8. The band plays on, whatever any player sends or fails to read.
9. A dance only leaves the band when its revision begins, or when there's no room for it. Each house
   dance is always either playing or in the book, whatever guests submit.
10. Whatever I say reaches others as one line that begins with my name, so I can't pass for the
    caller or for another guest. It's never taken for an answer to a call, or for any other command.
11. If I read 2,000 bytes a second, nothing that other guests type can get me disconnected, however
    often they come and go.
12. Once I have a name, the only line of mine that sends me home is `quit` by itself.

## Other rules

### Guests and their connections
- The hall holds 500 guests. Once it's three quarters full, an Internet address that has half of its
  places gets no more. When it's full, a newcomer may displace a client that has yet to send a line.
- A minute's silence before giving a name ends the connection.
- A name is 1 to 12 ASCII letters or digits, in any case, and is free again when its guest goes.
  Their score, their draft, their own counts of remarks and asks, and the record of whom they've
  asked or been asked by go with them. Someone who comes back under another name is a new guest, for
  rule 3 as well.
- A line is at most 1,024 bytes, apart from its ending. A longer one gets "That line was too long."
  once, without waiting for its end, and none of it is carried out. Before a name, it also ends the
  connection.
- Falling 16 KB or a minute behind in reading ends the connection. Talk, and up to 40 KB of asks
  from other guests, don't count toward the 16 KB. Up to 1,000 lines of talk wait for a guest. In
  place of any more, they're told once "You've fallen behind, and missed some talk.", and their
  other news still reaches them.

### The lines
- The band vamps for four bars before each time through. The lines change as that begins, so anyone
  who joins during it waits for the next one.
- Newcomers who aren't promised pair up in order of arrival. An odd one partners a lone player who
  is about to dance at an end, even one who has just been left behind, or else a stand-in.
- Someone who gives up a place and joins again within one time through, or gives it up to keep a
  promise, comes in at the foot, opposite stand-ins, so that rule 3 holds. Unless they're promised,
  their partner is the newcomer that they pair up with, or else a stand-in.
- There are always at least six couples. Beyond that, a set or a couple standing out that is all
  stand-ins goes home between times through, and the lines close up.

### Calls
- An answer is a figure's key or its name. It scores 3 within a third of a beat and 1 within a beat,
  with 1 more if you came into the figure with a kept hand. One that's over a beat early is ignored.
- A miss, a wrong step or a step that wasn't for you ends your run, but costs no points. You're
  still carried through the figures, and keep your place.
- Those who only make way for a cast or a lead aren't called. Guests who are sitting or standing out
  hear no calls.
- Someone who joins while a figure is being counted in is told its call, and can practice it.

### Composing and the band
- A title has at most 40 printable characters. A draft can't run past the end of its tune, and
  `compose` throws the old draft away.
- Dancers who keep a hold from corner to corner stay in the middle on that figure's last beat, each
  one spot in from their place, which still counts as theirs. In the next figure everyone moves as
  they would without the `keep`.
- A dosido is a tangle from its first beat if anyone named for it has a kept hand, and that's the
  tangle that is named if the beat has others too. Dancers who aren't named may hold on.
- Passing between two dancers who hold hands is an arch, and is allowed, as in
  `partners turn keep; neighbors turn left`.
- A composer may have one dance waiting. Each dance is played twice running, but one from the book
  gives way to a new one after once.
- A revision's older version leaves the book as the revision begins. If the book has too many as any
  other new dance begins, the guest's dance that was played longest ago goes.

### Asks and promises
- Any guest may ask or be asked. `as lark` is allowed, and means the same as leaving it out.
- Asking by name someone whom you could say yes to is a yes, and their choice of role stands. It
  doesn't count as having asked them.
- `ask` alone never takes up your own ask, or one that was made by name. The open ask that it makes
  can't be turned down. It's always as the lark, so `ask as robin` gets how to type the command.
- A guest has one ask at most. A new one replaces it, and is then the newest. It ends when they type
  `sit`, even if they're sitting already, or when either guest goes home or is promised.
- The asker is told that their ask has lapsed when it does, or when the guest asked goes home or
  promises another. The guest asked is never told that an ask has ended.
- A refusal changes nothing, and is the first of these that applies: a malformed line or name, a
  guest who isn't here, yourself, no ask to answer, you're promised, they're promised, you're
  partners in the lines already, you've asked them already since the lines last changed, and they've
  had too many asks. Being partners never stops a no, and having asked them never stops a yes.
- An ask by name counts toward the limit of the guest asked until it's just 10 seconds old, even if
  it has ended. A refused one doesn't count, and nor does a yes.
- If both guests were sitting when they made a promise, the asker joins first. Whoever joins is told
  of the promise, and then all that `join` would tell them. One who has a place scores there until
  the tune ends.
- When the lines change, stand-ins take any places that a promised pair had, and the promise is
  over. A partner who's left behind keeps their couple and role, and is told just before the new
  time through is announced. Partners who are both promised to others aren't left behind.
- When one guest calls a promise off, by sitting or going home, the other is told, and keeps their
  place or their turn on the waiting list.
- As a time through begins, a player whose partner is a stand-in is told how to find one, unless
  they have an ask of their own. That includes one who is standing out.

### Talk
- Any guest may talk. The others hear things in the order that they were said, and nothing from
  before they gave their name.
- The words can't be empty, and are trimmed, counted and judged as a title is. So a tab at either
  end is dropped like a space, and a byte that isn't UTF-8 becomes U+FFFD. The rest is passed on as
  typed.
- The words are judged first, then the guest's limit on remarks, and then the hall's. A refused
  remark reaches nobody, and counts toward neither. One that was made counts until it's just 10
  seconds old, and the hall counts it even if its speaker has gone home.
