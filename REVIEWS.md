# Reviews

## 2027-01-09, at 00d5f2a

I drove the served page in Chromium with keys, the mouse, two fingers, pastes and an input method. That
covered pausing and starting over with a key held, voyages to the dawn, odd names, old, cut and forged
links, Back, two tabs on one sea, full and blocked storage, a missing or refusing clipboard, and the
panels in 134 sizes of window. I also ran 300 random voyages through the rules, at three frame rates.
Each recording came out of its link unchanged and within 5 m, the longest packed into 1,514 characters,
no bubbles overlapped, and no snail that was afloat waited more than 2.9 s for gold.

### Bugs, worst first

All four are small, and none is in the sailing or loses a best. The first and third need a link that
someone has forged.

**1. A forged challenge stops the game.** Open `/?sea=7&challenge=AAeBAHD7JAwBAAEAFLEEK1XEgA`, whose
rival has one bubble of radius 3, and press Set sail.
- Right: the game sails, or the title says that the challenge can't be read. README.md allows that a
  cheat can forge a voyage, but says that a rival never changes yours or hides your snail.
- Seen: the title offers 0.1 km. Then the page says "Something went wrong.", the snail and its raft
  aren't drawn, and the clock stays at "3:00 to go". Start over leaves it stuck.

**2. A paste can be cut in the middle of an emoji, and spoil the one beside it.** Put
"🇺🇸 Alexandra Richardson" (23 characters) in "Your name", press Home, and paste "🇺🇦".
- Right: the name stays as it was, as it does for "🇳🇿". README.md says that a paste is never cut in the
  middle of an emoji.
- Seen: half of the flag goes in. The name begins U+1F1FA U+1F1FA U+1F1F8, which shows as an unknown
  flag and a loose "S", and the link carries that. Likewise, pasting "👍🏽" in front of
  "👍 Alexandria Richardson" puts in a "👍" without its skin tone.

**3. A forged name with line breaks puts the coach over the snail.** At 320 × 568, open
`/?sea=7&challenge=AAeBAHD7JAwBAAEAFLDHYQoKCgoKCgoKCgoKCgoKCgoKCgoKCgpiObesBA` and press Set sail. Its
name is "a", 22 line feeds and "b".
- Right: the name takes one line, or the link can't be read. README.md says that at this size no
  coach's line covers the snail or its bubbles.
- Seen: the readings fill three quarters of the window's height. At 3 s the raft is under the coach's
  line, and most of the snail is below the window.

**4. An input method's word can take away letters that were already in the box.** Put
"Ann Smith of the Seas" (21 characters) in the box and press Home. Spell "やまだたろう", move the caret
back to the start of that word without choosing it, and click "Challenge a friend". I sent the spelling
through Chromium's `Input.imeSetComposition`, and not from a real input method.
- Right: "やまだAnn Smith of the Seas", as when the caret is left at the word's end. README.md says that
  it's the word that's cut.
- Seen: "やまだたろうAnn Smith of the S". With the caret after "やまだ", it's the word's start that goes,
  leaving "たろうAnn Smith of the Seas".

### For the owner to decide

- **Should the coach warn a snail that's about to outgrow its raft?** It goes by the present weight, as
  its ticket asked, so some snails sink with no warning: 9 of the 350 sinkings in the random voyages. On
  sea 7, hold only from 35 to 36 s. A pop at about 45 s leaves Float at 1.0×, and the coach says "Press
  and hold as a golden crest reaches you." until the snail starts to sink at 45.8 s.
- **Should Undo work after a paste that was cut?** Select "Ann" in the box and paste a link, which is
  what the clipboard holds after a challenge. Ctrl+Z then does nothing, so the old name has to be typed
  again. After a paste that fits, it brings "Ann" back.
- **Should a name that can't be seen count as none?** A pasted U+200B or U+3164 is taken as a name, and
  the title then reads " challenges you to beat 5.0 km on Sea 7."
