# Notes

## Open questions about the spec
None.

## Rules that must always hold
1. A dance is accepted only if it fills its tune exactly.
2. An accepted dance leaves every couple in a starting place, and nobody dances with the same
   neighbors twice running. That's the longways progression: each couple has changed places with
   the other couple of its four, everyone is in their own line, and all hands are free.
3. In an accepted dance, no hand holds two others at once, joined hands are within reach, nobody
   dances a dosido while holding a hand, and no two dancers stand on one spot.
4. Nobody's arrival or departure moves me in the middle of a figure.
5. If I join, I come in at an end of the lines the next time the tune starts, and I keep my place
   until I give it up, by sitting, going home or keeping a promise.
6. A call scores once at most, and only for the right answer near the beat.
7. The band plays on, whatever any player sends or fails to read.
8. Each house dance is always either playing or in the book, whatever guests submit.
9. While I'm in the hall, nothing but my own answers changes my points.
10. I'm only ever promised to one guest at a time, and only when we've both agreed.
11. If our promise stands when the lines change, we dance as partners, whoever else comes or goes.
12. No ask, answer or promise moves anyone before the tune ends, or gives anyone the same neighbors
    twice running.
13. Whatever I say reaches others as one line that begins with my name, so I can't pass for the
    caller or for another guest.
14. What I say is never taken for an answer to a call, or for any other command.
15. If I read 2,000 bytes a second, nothing that other guests type can get me disconnected, however
    often they come and go.
16. Once I have a name, the only line of mine that sends me home is `quit` by itself.
17. A dance only leaves the band when its revision begins, or when there's no room for it.

## Other rules
- The hall holds 500 guests. A minute's silence before giving a name ends the connection, as does
  falling 16 KB or a minute behind in reading. Talk, and up to 40 KB of asks from other guests,
  don't count toward the 16 KB.
- A line is at most 1,024 bytes, apart from its ending. A longer one gets "That line was too long."
  once, without waiting for its end, and none of it is carried out. Before a name, it also ends the
  connection.
- Once the hall is three quarters full, an Internet address that has half of its places gets no
  more. When it's full, a newcomer may displace a client that has yet to send a line.
- A name is 1 to 12 ASCII letters or digits, in any case. It's free again when its guest goes, and
  their score and draft go with them.
- Someone who comes back under another name is a new guest, for rule 2 as well.
- A couple that reaches an end of the lines stands out for one time through the tune, and then
  comes back in going the other way.
- The band vamps for four bars before each time through. The lines change as that begins, so anyone
  who joins during it waits for the next one.
- Newcomers who aren't promised pair up in order of arrival. An odd one partners a lone player who
  is about to dance at an end, even one who has just been left behind, or else a stand-in.
- Someone who gives up a place and joins again within one time through comes in at the foot,
  opposite stand-ins, so that rule 2 holds. Their partner is the newcomer that they pair up with,
  or else a stand-in.
- There are always at least six couples. Beyond that, a set or a couple standing out that is all
  stand-ins goes home between times through, and the lines close up.
- A player who misses calls is still carried through the figures, and keeps their place.
- An answer is a figure's key or its name. It scores 3 within a third of a beat and 1 within a beat,
  with 1 more if you came into the figure with a kept hand. One that's over a beat early is ignored.
- A miss, a wrong step or a step that wasn't for you ends your run, but costs no points. Those who
  only make way for a cast or a lead aren't called.
- Someone who joins while a figure is being counted in is told its call, and can practice it.
- Guests who are sitting or standing out hear no calls.
- Each dance is played twice running, but one from the band's book gives way to a new one after once.
- A composer may have one dance waiting, and the band 20. A dance then joins the book, which holds
  20 at most. A revision has the same title and composer, and its older version leaves the book as
  it begins. If the book has too many as any other new dance begins, the guest's dance that was
  played longest ago goes.
- There's no limit on submissions for each address.
- Dancers who keep a hold from corner to corner stay in the middle on that figure's last beat, each
  one spot in from their place, which still counts as theirs. In the next figure everyone moves as
  they would without the `keep`.
- A dosido is a tangle from its first beat if anyone named for it has a kept hand, and that's the
  tangle that is named if the beat has others too. Dancers who aren't named may hold on.
- Passing between two dancers who hold hands is an arch, and is allowed, as in
  `partners turn keep; neighbors turn left`.
- A title has at most 40 printable characters. A draft can't run past the end of its tune, and
  `compose` throws the old draft away.
- Nothing is saved, for now, so a restart forgets every guest and their dances.

### Asks and promises
- Any guest may ask or be asked. The asker is the lark, unless they add `as robin`. `as lark` is
  allowed too.
- Asking by name someone whom you could say yes to is a yes, and their choice of role stands. It
  doesn't count as having asked them.
- `ask` alone says yes to the oldest open ask that isn't your own or your partner's, and otherwise is
  an open ask. It never answers an ask that was made by name. An open ask can't be turned down. It's
  always as the lark, so `ask as robin` gets how to type the command.
- Who has asked whom is forgotten once either guest goes home.
- A guest has one ask at most. A new one replaces it, and is then the newest. It ends when they type
  `sit`, even if they're sitting already, or when either guest goes home or is promised. Otherwise
  it lapses as the lines change for the second time.
- The asker is told that their ask has lapsed when it does, or when the guest asked goes home or
  promises another. The guest asked is never told that an ask has ended.
- A refusal changes nothing, and is the first of these that applies: a malformed line or name, a
  guest who isn't here, yourself, no ask to answer, you're promised, they're promised, you're
  partners in the lines already, you've asked them already since the lines last changed, and they've
  had too many asks. Being partners never stops a no, and neither of the last two stops a yes.
- An ask by name counts toward the limit of the guest asked until it's just 10 seconds old, even if
  it has ended. A refused one doesn't count, and nor does a yes. The count goes home with the guest
  asked.
- When a promise is made, whichever of the two was sitting joins, the asker first. After the promise
  they're told all that `join` would tell them. One who has a place dances and scores there until
  the tune ends.
- When the lines change, stand-ins take any places that a promised pair had, and the promise is over.
  They come in at an end as one couple, in their roles, with their points and runs. If either had a
  place during that time through, that's at the foot, opposite stand-ins.
- A partner who's left behind keeps their couple and role, and is told just before the new time
  through is announced. Partners who are both promised to others aren't left behind.
- If either sits or goes home first, the promise is off. The other is told, and keeps their place or
  their turn on the waiting list.
- As a time through begins, a player whose partner is a stand-in is told how to find one, unless
  they have an ask of their own. That includes one who is standing out.

### Talk
- Any guest may talk, and every other guest hears, whether they're dancing, standing out, waiting or
  sitting. They hear things in the order that they were said, and nothing from before they gave
  their name.
- The words are 1 to 200 printable characters, trimmed, counted and judged as a title is. So a tab
  at either end is dropped like a space, and a byte that isn't UTF-8 becomes U+FFFD. The rest is
  passed on as typed. If the words are refused, nobody else is told anything.
- The words are judged first, then the guest's limit on remarks, and then the hall's. A refused
  remark reaches nobody, and counts toward neither. One that was made counts until it's just 10
  seconds old. A guest's own count goes home with them, but the hall's keeps their remarks.
- Up to 1,000 lines of talk wait for a guest who hasn't been sent them yet. In place of any more,
  they're told once "You've fallen behind, and missed some talk." Their other news still reaches
  them.
