# The Endless Ceilidh

This is a server for a Scottish social dance that never stops. Guests connect over TCP with any
line-by-line client. They can dance, by answering calls on the beat, or compose what's danced next.

## Starting it

    stet build
    tmp/main --listen 127.0.0.1:7000

In another terminal, connect with `nc 127.0.0.1 7000` and give a name. The server lists its
commands, and `help` lists them again. There are no accounts, and nothing is saved. For a slower
band, start the server with `--tempo 70`. That's a percentage of the usual speed, from 25 to 400.

## How the dance goes
Each couple has two roles, the **lark** and the **robin**. The larks stand in one long line, facing
their partners in the other. Stand-ins, whose names are in parentheses, fill any empty places.

Two couples dance together as a **set**, and each is the other's **neighbors**. The couple nearer
the band are the **ones**, and the other couple are the **twos**. So L1 is the lark of the ones, and
R2 is the robin of the twos.

A dance is a list of **figures**, such as a circle or a swing, and dancing it once, from the start
of its tune to the end, is a **time through**. That leaves the two couples in each other's places.
Then the lines change: the ones go on down the hall and the twos go up, to make new sets. A couple
who reach an end stand out for one time through, and then come back the other way, so that ones
become twos and twos become ones.

## Dancing
Type `join`. You come in at an end of the lines when they next change, and can practice till then.
Each figure is called and counted in. If it's for you, send the key in its brackets on NOW. Here Ann
has joined as soon as the server started. About half a minute later she comes in, and types `o`:

    == "Come Away In", a 16-bar march by the band ==
    Your set: L1 Ann   R1 (Lachlan)   L2 (Isla)   R2 (Fergus)
    You're L1, lark of the ones. Dance for: partners, neighbors, ones, larks, firsts.
    Type ask to find a partner.
    >> circle left 4 keep  [o]
       2
       1
       NOW
    o
    On the beat! +3 (score 3, 1 in a row)

A circle or a wheel is for everyone. Any other call is for you if it begins with one of the words
after "Dance for". Type `hall` to see the lines, `floor` to see your set on this beat, and `card` to
list the figures. When you `sit`, `quit` or hang up, a stand-in takes your place.

## Choosing a partner
Suppose that you're Ann, and Bob is here too. Type `ask Bob`, or `ask Bob as robin` if you'd rather
not be the lark. He answers `yes Ann` or `no Ann`. Typing `ask` alone takes whoever has been looking
longest, other than your partner, or else lists you in `hall` as looking, so that anyone can say
yes. An ask lapses as the lines change for the second time, and you can ask each guest once in a
time through.

A yes is a promise, and whichever of you was sitting joins. You finish this time through where you
are, and then come in together at an end, with your points and your runs of right answers. If either
of you sits or goes home first, it's off.

## Talking
Type `say Anyone for a reel?`, and every other guest is told "Ann says: Anyone for a reel?", whether
they're dancing or not. You can say up to 200 printable characters at a time. Nothing is kept for
those who come later. A sentence that begins with `quit`, `sit`, `join` or `submit` does nothing, in
case you've only forgotten the `say`.

## Composing
Type `figures` to list the figures and who can dance them. A march has 16 bars, and a reel, a jig or
a strathspey has 32. A figure that ends in `keep` holds its hands all through the next one. This
draft keeps a hand that the next figure needs, so its chart shows a tangle:

    compose march The Knot
    add partners turn keep; neighbors turn
    chart

```
+ start -------+  + after 1 -----+  + TANGLE in 2 -+
|              |  |              |  |              |
|  L1      R1  |  |  L1------R1  |  |  .       .   |
|              |  |              |  |  L1!!!!!!R1  |
|              |  |              |  |  !       !   |
|              |  |              |  |  L2!!!!!!R2  |
|  L2      R2  |  |  L2------R2  |  |  .       .   |
|              |  |              |  |              |
+--------------+  +--------------+  +--------------+
  1. partners turn right keep
  2. neighbors turn right: L1's right hand holds two others at once
```

A `!` marks tangled arms, and `**` marks a collision. A figure is drawn on the first beat that
tangles, and `chart 2` draws each beat of figure 2. Mend it and fill the tune, and the band will
play it after any other new dances:

    change 1 partners turn
    add circle left; ones cast
    submit

A hold from corner to corner can be kept too, as in `add wheel right keep; wheel right`, so long as
the next figure doesn't send that pair back to their corners. A dosido needs free hands.

Once it's been played, your dance joins the four house dances in the band's book, which the band
goes round when it has nothing new. To revise your dance, submit another with the same title.

## Limits
- One guest can keep the band on their dance, by submitting it again each time that it begins. Other
  new dances still get a turn, but nothing in the book does.
- One guest can also fill the band's list of 20 new dances, by submitting under many names.
- Whoever next has a name can replace the dances that were submitted under it.
- Stand-ins can share a name, so it may look as if you have the same neighbor twice running.
- A cast or a lead by `partners` or `neighbors` always tangles, although `figures` offers them.
- In any 10 seconds by the clock, whatever the tempo, you may make 5 remarks, the whole hall may
  make 20, and a guest may be asked by name 10 times. A few guests can use up the last two, and the
  rest are then told to try again in a moment. That never stops a yes.
- A guest who falls too far behind in reading is disconnected, which counts as going home. The
  busiest hall sends about 1,850 bytes a second, so a slower reader can be outrun.
- A long remark may wrap on your screen, where its second row could look like a call or like another
  guest's talk.

## How sure it is
The brief, SPEC.md, says that three things must hold, and each of them is **proved**:
1. A dance is accepted only if it fills its tune exactly, and leaves each couple in the other's
   starting place. The band can only play a dance that was accepted.
2. On no beat of an accepted dance does a hand hold two others.
3. No arrival or departure moves anyone. Only the band's beat does, and the lines only change once
   the tune is over.

The first two are proved of the server's trace of where everyone stands and whose hands they hold.
That the trace does what `figures` describes is **only tested**, for each figure from each of the 24
ways to stand, and on generated dances.

These are **proved** as well:
- **Dances.** In an accepted dance's trace, no two dancers share a spot, joined hands are within
  reach, nobody holds a hand in their dosido, and all hands end free. A dance that keeps all these
  rules passes the check, and a tangle that the check names is really in the trace.
- **The lines.** No two players are neighbors twice running, and no couple stands out twice running.
  When the lines change, everyone who was waiting comes in at an end and dances at once. You have
  one place at most, and keep your couple and your role until you sit, go home or keep a promise.
- **Promises.** You're promised to one other guest at most, and only when one of you has taken up
  the other's ask. A promise stands until one of you sits or goes home, or else until the lines
  change, when you dance as partners in the roles that the asker chose.
- **Calls.** Each figure has one call, which is open until its first beat is over, unless you
  answer, sit or go home. It scores once at most, for the right step within a beat of the figure's
  start. While you're here, only your own answers change your points, and they never lower them.
- **Talk.** Unless it's refused, a remark is queued after your name for every other guest, apart
  from one who is being disconnected or is 1,000 remarks behind. Its words hold no line break or
  other ASCII control, and are never taken for an answer or another command that changes anything.
- **Commands.** Nobody can join, sit, ask, answer or talk in your name. A `quit`, `sit`, `join` or
  `submit` is only carried out when it's the whole line. An ask, a yes, a no or a remark that the
  hall refuses changes nothing.
- **The band.** Working out a beat always ends and never panics, short of running out of memory or
  seating 2^63 couples. Each house dance, known by its title and composer, is always playing or in
  the book. A dance only leaves the band for its revision, or because the book's 20 places are full.

The rest is **only tested**:
- The proofs stop short of the clock and the network. Tests check that each beat lasts its length,
  that your news is sent whole and in order, that hanging up sends you home and nobody else, and
  that other guests can't get you disconnected if you read 2,000 bytes a second.
- Plain models check the limits on talk and asks, which asks are refused, taken up or lapse, and
  which dance a full book drops.
- Samples and generated inputs check how commands are read, what guests are told, the charts, who a
  figure names, how many points an answer earns, who partners an odd newcomer, the order of the
  dances, and that Unicode's other controls are refused.
- Tests check that the band plays on with 500 guests, odd or overlong lines, or a client that stops
  reading. A command isn't proved not to panic, but if one did, it would end only its own
  connection.
