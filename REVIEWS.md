# Reviews

## 2027-01-07, of cab8cf7
I read all of the code, and tried the built server over loopback:
- `say` at its limits, and with controls, direction marks, bad UTF-8 and other commands as its
  words. Odd names, titles and figure numbers, and a client that closes in mid-line.
- Half a million random commands from guests who came and went, composed, asked and talked. Nobody
  was dropped, had two places or was sent a control character.
- A full hall with 1 to 499 guests talking without pause. Nobody who read promptly was dropped or
  missed talk, an answer on NOW still scored in full, and a 0.7 s beat took 0.85 s at worst.
- Talk, asks and a `submit` with 495 guests not reading, and floods at guests who read slowly.

### Bug: a burst of talk disconnects another guest, who loses their place and score
**Input.** At the usual tempo, Bob joins and comes into the lines. His client, with default socket
settings, reads 100 bytes every 0.1 s and never stops. That's some fifty times what the dance sends.
Eve sends 3,000 lines of `say` with 200 of the letter a, which takes her 0.1 s, and says no more.

**Right answer.** Bob misses some talk, is told so, and keeps his place. NOTES.md says that a flood
"mustn't cost anyone their place (rule 5)", and README.md called it proved that talk "never counts
toward anyone's falling behind". NOTES.md does let a guest be dropped for being a minute behind, but
Bob is only behind because of Eve's talk.

**What it did.** 61 s later Bob was disconnected, while still reading, and was gone from `who`.
Without Eve's lines he was still there after 330 s. It's the same at 300 and 500 bytes a second.
- A client that pauses goes the same way. Bob scores 3, and then reads nothing for 75 s. In a quiet
  hall, or after 1,500 such lines, he's still there. After 2,000 his connection is reset, with no
  notice.
- It depends on the connection. With 1,400-byte segments, those three readers outlasted the 3,000
  lines, but after 30,000 the one at 500 bytes a second was dropped at about 210 s.

### For the owner to decide
NOTES.md allows each of these, or the rules don't cover it, but each could hurt a guest.
1. **One stranger can drive out a guest with asks.** They connect, give a name, type `ask Bob` and
   `quit`, over and over. 15,000 rounds took 1.5 s, and Bob, who was reading 20 KB a second, lost
   his place. He kept it after 1,000 rounds. Should asks be missed, as talk is, once there's no
   room?
2. **Calls wait behind talk.** A slow reader who outlasted Eve's 3,000 lines missed most of them,
   but still had some 250 KB to read. That's four minutes at 1,000 bytes a second, and calls sent
   meanwhile come too late to answer. This bears on the open question in NOTES.md, of a limit on how
   fast a guest may talk.
3. **Talk can look like a call, or like another guest, once a terminal wraps it.** Ann types
   `say hi`, 68 spaces and `>> ones cast  [c]`. Bob gets one line, as the ticket asks, but the `>>`
   starts at its 81st character, so at 80 columns it begins a row just as a call does. The ticket
   wants inner spaces kept, and also that nobody can pass for the caller.
4. **Pasting a long paragraph after `say` ends the connection,** and the guest's place, score and
   draft go with it. `say` with 341 of 語 gets "That line was too long." The ticket's reply to too
   many characters is "Type say WORDS, with up to 200 printable characters."
5. **One person can fill the band's list of new dances,** by submitting under 20 names in turn,
   which took under a second. The next composer was told "The band has too many new dances to
   learn."
