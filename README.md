# The Endless Ceilidh

A Scottish social dance that never stops, served over TCP to any line-by-line client. Two long
lines of couples dance in sets of four, and each time through the tune carries them to new
neighbors. You can dance, by answering the calls on the beat, or compose what's danced next.

    stet build
    tmp/main --listen 127.0.0.1:7000

Then connect with `nc 127.0.0.1 7000`, give a name, and type `help`. For a slower band, add
`--tempo 70`, which is a percentage from 25 to 400. There are no accounts, and nothing is saved.

## Dancing
Type `join`. You come in at an end of the lines when the tune next starts, and can practice till
then. Each figure is called and counted in. If it's for you, send its key on NOW.

    You're L1, lark of the ones. Dance for: partners, neighbors, ones, larks, firsts.
    >> partners swing  [s]
       2
       1
       NOW
    s
    On the beat! +3 (score 3, 1 in a row)

Listen for who is called: ones become twos when they reach the end of the hall and turn back.
`hall` draws the lines, `floor` draws your set on this beat, and `card` lists the figures. When you
`sit` or hang up, a stand-in takes your place. Stand-ins have their names in parentheses.

## Composing
`figures` lists the figures and who can dance them. A march has 16 bars, and a reel, a jig or a
strathspey has 32. This draft keeps hold of a hand that the next figure needs:

    compose march The Knot
    add partners turn keep; neighbors turn
    chart

```
+ start -------+  + after 1 -----+  + TANGLE in 2 -+
|              |  |              |  |              |
|  L1      R1  |  |  L1------R1  |  |  .       .   |
|              |  |              |  |  L1!!!!!!R1  |
|              |  |              |  |  !       |   |
|              |  |              |  |  L2------R2  |
|  L2      R2  |  |  L2------R2  |  |  .       .   |
|              |  |              |  |              |
+--------------+  +--------------+  +--------------+
  1. partners turn right keep
  2. neighbors turn right: L1's right hand holds two others at once
```

`!` marks tangled arms and `**` a collision, and `chart 2` draws each beat of figure 2. Mend it,
fill the tune, and the band will play it next:

    change 1 partners turn
    add circle left; ones cast
    submit

## How sure it is
**Checked on every dance, by a check that is proved to let nothing else through:**
- Its figures fill the tune exactly.
- In its trace, no hand holds two others and no two dancers share a spot, on any beat.
- Its trace ends with each couple in the other's starting place, and all hands free.

That the trace is what the figures mean, that held hands stay in reach, and that sound dances are
accepted, are only tested.

**Proved:**
- An arrival changes only the waiting list, and a departure only puts a stand-in in that player's
  place. Nobody's place in the lines can change before the tune's last beat. That the band lets
  that beat finish is only tested.
- When the couples progress, each takes the place of the couple that it danced with, and is in a
  set with a different one. That this still holds once stand-ins have gone home and newcomers have
  come in is only tested.
- An answer scores just when it's the step that was asked of you and is judged to be within a beat,
  and scoring closes that call. Measuring the time, and asking each dancer once, are only tested.

**Only tested:** that newcomers come in at the ends and dance at once, that nobody else loses their
place, the order of dances, the charts, and that the band plays on with 500 guests, odd input or a
client that stops reading.
