# Reviews

## 2027-01-07, of cab8cf7
I read all of the code, and tried the built server over loopback:
- `say` at its limits, and with controls, direction marks, bad UTF-8 and other commands as its
  words. Odd names, titles and figure numbers, and a client that closes in mid-line.
- Half a million random commands from guests who came and went, composed, asked and talked. Nobody
  was dropped, had two places or was sent a control character.
- A full hall with 1 to 499 guests talking without pause. Nobody who read promptly was dropped or
  missed talk, an answer on NOW still scored in full, and a 0.7 s beat took 0.85 s at worst.
- Talk, asks and a `submit` with 495 guests not reading, and floods at guests who read slowly.

### Bug: a burst of talk disconnects another guest, who loses their place and score
**Input.** At the usual tempo, Bob joins and comes into the lines. His client, with default socket
settings, reads 100 bytes every 0.1 s and never stops. That's some fifty times what the dance sends.
Eve sends 3,000 lines of `say` with 200 of the letter a, which takes her 0.1 s, and says no more.

**Right answer.** Bob misses some talk, is told so, and keeps his place. NOTES.md says that a flood
"mustn't cost anyone their place (rule 5)", and README.md called it proved that talk "never counts
toward anyone's falling behind". NOTES.md does let a guest be dropped for being a minute behind, but
Bob is only behind because of Eve's talk.

**What it did.** 61 s later Bob was disconnected, while still reading, and was gone from `who`.
Without Eve's lines he was still there after 330 s. It's the same at 300 and 500 bytes a second.
- A client that pauses goes the same way. Bob scores 3, and then reads nothing for 75 s. In a quiet
  hall, or after 1,500 such lines, he's still there. After 2,000 his connection is reset, with no
  notice.
- It depends on the connection. With 1,400-byte segments, those three readers outlasted the 3,000
  lines, but after 30,000 the one at 500 bytes a second was dropped at about 210 s.

### For the owner to decide
NOTES.md allows each of these, or the rules don't cover it, but each could hurt a guest.
1. **One stranger can drive out a guest with asks.** They connect, give a name, type `ask Bob` and
   `quit`, over and over. 15,000 rounds took 1.5 s, and Bob, who was reading 20 KB a second, lost
   his place. He kept it after 1,000 rounds. Should asks be missed, as talk is, once there's no
   room?
2. **Calls wait behind talk.** A slow reader who outlasted Eve's 3,000 lines missed most of them,
   but still had some 250 KB to read. That's four minutes at 1,000 bytes a second, and calls sent
   meanwhile come too late to answer. This bears on the open question in NOTES.md, of a limit on how
   fast a guest may talk.
3. **Talk can look like a call, or like another guest, once a terminal wraps it.** Ann types
   `say hi`, 68 spaces and `>> ones cast  [c]`. Bob gets one line, as the ticket asks, but the `>>`
   starts at its 81st character, so at 80 columns it begins a row just as a call does. The ticket
   wants inner spaces kept, and also that nobody can pass for the caller.
4. **Pasting a long paragraph after `say` ends the connection,** and the guest's place, score and
   draft go with it. `say` with 341 of 語 gets "That line was too long." The ticket's reply to too
   many characters is "Type say WORDS, with up to 200 printable characters."
5. **One person can fill the band's list of new dances,** by submitting under 20 names in turn,
   which took under a second. The next composer was told "The band has too many new dances to
   learn."

## 2027-01-08, of 9b8a58e
The code is as it was for the review above, whose findings I didn't try again. I read all of it, and
tried the built server over loopback on dances, the lines and the band's book:
- Every figure from each of the 24 ways to stand, alone and after every figure that keeps hands,
  which is 137,280 drafts. Each ended where a separate model of `figures` said, and its `chart`
  marked a tangle just when the reply named one.
- 498 promised guests dancing each house dance twice, by what they were told alone. All 27,548
  answers had the right score, bonus included.
- 24 small halls, each with 35 times through of random joins, sits, asks and promises. What players
  were told agreed with `hall`, and the lines shrank to six couples once everyone had sat.
- Up to 499 guests sending `chart`, `hall`, `scores` or asks without pause, and 250 sending `sit`
  and `join`. Nobody was dropped, and a 0.7 s beat took 0.73 s at worst in the counts that I timed.
  498 hanging up at once didn't hold up the band, and left no guest behind.
- Half a line left for two minutes, a piped script with CRLF, a line of just 1,024 bytes, talk that
  looks like HTTP, the server suspended for 70 s, SIGTERM, and tempos at and past the limits.

### Bug: revising a dance in a full book throws out another guest's dance
**Input.** With `--tempo 400`, 17 guests, G1 to G17, each submit one dance, D1 to D17:

    compose march D1
    add circle left; circle right; partners swing; ones cast
    submit

Once all have been played, `dances` shows "The Puffins' Reel" playing, and 20 in the book, with D1
among them. G17 now revises their own dance, under the same title:

    compose march D17
    add circle right; circle left; partners swing; ones cast
    submit

**Right answer.** The new D17 takes the old one's place, and D1 stays. NOTES.md says that the book
has one dance for each title and composer, and that a guest's dance goes "when it has too many". A
revision adds no title, so there's still room for them all.

**What it did.** As the revision began, D1 was gone for good, while `dances` listed D17 twice, as
"Playing" and as "Later". When the band moved on, the book held only 19.

### For the owner to decide
1. **A sentence that begins with `quit` or `sit` is carried out,** which matters now that guests
   talk, and can forget the `say`. Ann, dancing and promised to Bob, typed `sit with me`, and lost
   her place and the promise. `Quit pushing, Bob!` then sent her home, with the loss of her score
   and draft. Should those commands be refused when more words follow, as an answer is?
2. **Whoever next has a name can replace that guest's dances.** Ann's "Mine" was in the book, and
   she went home. Another client gave the name Ann, and submitted other figures as "Mine". The book
   then had one "Mine", still "by Ann". There are no accounts, but a score, a draft and asks aren't
   passed on with a name.
3. **One guest can keep the band on one dance,** under one name, by typing `submit` again once it
   has begun. It was played eight times running, till I stopped. Others' new dances would still get
   a turn, but nothing in the book does.
4. **Stand-ins share names, so it can look as if rule 2 were broken.** Ann joins, and Bob types
   `sit` and `join` in each time through. By the fourth, `hall` shows one name in two places, with
   just 14 stand-ins on the floor. Of the 24 random halls, 20 had two of one name in a single set,
   and in 22 a player had a neighbor of the same name, such as "(Ailsa)", twice running.
5. **`figures` offers four figures that can never be danced:** `partners cast`, `partners lead`,
   `neighbors cast` and `neighbors lead`. Each is a tangle from all 24 ways to stand, and nothing
   tells a composer that no other lead-in would help.
