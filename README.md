# The Endless Ceilidh

A Scottish social dance that never stops, served over TCP to any line-by-line client. Two long
lines of couples dance in sets of four, and each time through the tune carries them to new
neighbors. You can dance, by answering the calls on the beat, or compose what's danced next.

    stet build
    tmp/main --listen 127.0.0.1:7000

Then connect with `nc 127.0.0.1 7000`, give a name, and type `help`. For a slower band, add
`--tempo 70`, which is a percentage from 25 to 400. There are no accounts, and nothing is saved.

## Dancing
Type `join`. You come in at an end of the lines when the tune next starts, and can practice till
then. Each figure is called and counted in. If it's for you, send its key on NOW.

    You're L1, lark of the ones. Dance for: partners, neighbors, ones, larks, firsts.
    >> partners swing  [s]
       2
       1
       NOW
    s
    On the beat! +3 (score 3, 1 in a row)

Listen for who is called: ones become twos when they reach the end of the hall and turn back.
`hall` draws the lines, `floor` draws your set on this beat, and `card` lists the figures. When you
`sit` or hang up, a stand-in takes your place. Stand-ins have their names in parentheses.

## Choosing a partner
Type `ask Bob`, or `ask Bob as robin` if you'd rather not be the lark. He answers `yes Ann` or
`no Ann`. `ask` alone takes whoever has been looking longest, other than your partner, or else lists
you in `hall` as looking, so that anyone can say yes. An ask lapses as the lines change for the
second time, and you can ask each guest once in a time through.

A guest may be asked by name 10 times in any 10 seconds, by the clock. So a few guests can use up
someone's asks, and others then have to try again in a moment. That never stops a yes.

A yes is a promise, and whichever of you was sitting joins. You finish this time through where you
are, and then come in together at an end, with your points and your runs. If either of you sits or
hangs up first, it's off.

## Talking
Type `say Anyone for a reel?`, and every other guest is told "Ann says: Anyone for a reel?", whether
they're dancing or not. You can say up to 200 printable characters at a time. Nothing is kept for
those who come later. A sentence that begins with `quit`, `sit`, `join` or `submit` does nothing, in
case you've only forgotten the `say`.

In any 10 seconds by the clock, whatever the tempo, you may make 5 remarks, and the whole hall 20.
So a few guests can use up the hall's talk, and the rest are then told to try again in a moment.

## Composing
`figures` lists the figures and who can dance them. A march has 16 bars, and a reel, a jig or a
strathspey has 32. This draft keeps hold of a hand that the next figure needs:

    compose march The Knot
    add partners turn keep; neighbors turn
    chart

```
+ start -------+  + after 1 -----+  + TANGLE in 2 -+
|              |  |              |  |              |
|  L1      R1  |  |  L1------R1  |  |  .       .   |
|              |  |              |  |  L1!!!!!!R1  |
|              |  |              |  |  !       !   |
|              |  |              |  |  L2!!!!!!R2  |
|  L2      R2  |  |  L2------R2  |  |  .       .   |
|              |  |              |  |              |
+--------------+  +--------------+  +--------------+
  1. partners turn right keep
  2. neighbors turn right: L1's right hand holds two others at once
```

`!` marks tangled arms and `**` a collision. A figure is drawn on the first beat that tangles, and
`chart 2` draws each beat of figure 2. Mend it, fill the tune, and the band will play it next:

    change 1 partners turn
    add circle left; ones cast
    submit

A hold from corner to corner can be kept too, as in `wheel right keep; wheel right`, so long as the
next figure doesn't send that pair back to their corners. A dosido needs free hands.

## How sure it is
The proofs are about what the server decides, and not about your connection. They don't say that a
call reaches you in time, or that you stay connected. A guest who falls too far behind in reading is
disconnected, and that counts as going home.

**Only tested:** that other guests can't get you disconnected if you read 2,000 bytes a second.
Generated crowds come and go, and type the longest of all that you can be told, at the fastest
tempo. That comes to about 1,850 bytes a second, so a slower reader can still be outrun. It's also
only tested that, once you have a name, a line of over 1,024 bytes gets one reply and does nothing
else.

### Dances
Each dance is checked as it's submitted, by making a trace of where everyone stands and whose hands
they hold on each beat. The check is **proved** to accept it if these all hold, and to refuse it
otherwise:
- Its figures fill the tune exactly.
- On every beat of its trace, no hand holds two others, no two dancers share a spot, joined
  hands are within 5 spots, and nobody who is named for a dosido holds a hand during it.
- Its trace ends with each couple in the other's starting place, and all hands free.

A tangle that the check names is really in the trace, and the band can only play a dance that has
passed.

**Only tested:** the trace itself. Each figure is tried from each of the 24 ways to stand, to see
that it doesn't crash and has the places and hands that `figures` describes. Generated dances test
that kept hands carry into the next figure, who stays in the middle to keep them, and that a chart
marks all the tangled arms and no others. Who a figure names, and reading what a composer types, are
tested on samples.

### The lines
**Proved:**
- Only the band's beat moves anyone. An arrival adds to the waiting list, a departure puts a
  stand-in in that player's place, and neither changes the beat or the dance. No command can play
  a beat.
- Nobody can sit, ask or answer for you. They can only put you on the floor by saying yes to your
  own ask.
- The lines only change on the beat after the tune's last. The couples then stand in the order that
  the dance left them in, none has the neighbors that it just had, and none stands out twice
  running, even when stand-ins go home and newcomers come in.
- No two players who are neighbors as the tune ends are neighbors the next time. A player who has
  just given up a place, to keep a promise or to join again under the same name, comes in opposite
  stand-ins.
- When the lines change, everyone who was waiting comes in at an end, and dances at once. Those who
  aren't promised pair up in order.
- A player keeps their couple and their role until they sit, go home or keep a promise, and nobody
  has two places.

**Only tested:** that the band lets each beat last its length, that hanging up sends that guest home
and no other, that a dance ends on the very spots that the next begins from, who partners an odd
newcomer, and that the lines shrink again.

### Asks and promises
**Proved:**
- You're promised to one guest at most, and never to yourself.
- A promise is only made when one guest takes up another's standing ask, which named them or was
  open. The asker has the role that they asked for.
- An ask is only made in its asker's name, and is gone once either guest goes home or is promised.
- A promise stands until one of the two sits or goes home, or the lines change. If it stands then,
  they dance at once, as partners in their roles, and it's over.
- No ask or answer changes the lines, and one that the hall refuses changes nothing.

**Only tested,** against a plain model: which asks and answers are refused, including the limit on
asks, which open ask is taken, when an ask is replaced, withdrawn, turned down or lapses, that those
who had a place come in at the foot, what everyone is told, and the rows in `hall`. Reading what a
guest types, and that runs carry on, are tested on samples.

### Talk
**Proved:**
- You only talk in your own name. Unless a limit refuses your remark, each other guest has one line
  queued for them: your name, "says:" and your words. The words hold no line feed, carriage return,
  escape or other ASCII control.
- Only two kinds of guest miss that line: one who is being disconnected, and one who is 1,000 lines
  of talk behind, who gets a notice that they've missed some.
- Talk changes nothing else in the hall but your count of remarks and the hall's, and doesn't count
  toward the 16 KB that a guest may fall behind in reading. A refused remark changes nothing at all.
- A line that begins with the word `say` never answers a call, joins, sits, asks, says yes or no,
  submits, quits or changes your draft.
- The commands `quit`, `sit`, `join` and `submit` are only carried out when that word is the whole
  line, apart from its case and outer spaces. Such a `quit` is always taken as a goodbye.

**Only tested:** the two limits, against a plain model, which words are accepted, that they're the
ones you typed, that Unicode's other controls are refused, that a name is only letters and digits,
the replies, and that what's queued for a guest is sent whole and in order. Nothing stops a long
line from wrapping on a guest's screen, where its second row could look like a call or like another
guest's talk.

### Calls
**Proved:**
- Each figure has one call, which asks each of its dancers for their step once.
- It stays open for you until the figure's first beat is over, unless you answer, sit or go home.
  An answer that's over a beat early doesn't close it.
- An answer scores just when it's that step, the call is still open for you, and it's within a beat
  of the figure's start. Scoring closes the call for you.
- While you're in the hall, only an answer in your name changes your points, and it never lowers
  them.

**Only tested:** how many points an answer earns, runs, practice, who a figure names, the words of
the calls, which lines count as answers, and that the hall is given the right time.

### The band
**Proved:** working out a beat always ends, and never panics, whatever guests have done, short of
running out of memory or seating 2^63 couples. Each house dance, known by its title and composer, is
always either playing or in the book, and the book never holds more than 20 dances. What's playing
and the book have one version of each dance between them. A dance only leaves the band as its
revision begins, or as a dance that's no revision begins and the book is left full.

**Only tested:** the order of dances, which guest's dance a full book drops, that a house dance
keeps its figures, the charts, and that the band keeps playing with 500 guests, odd input or a
client that stops reading. A command isn't proved not to panic, but if one did, it would end only
its own connection.
