# Reviews

Each review describes the game as it was then. Their bugs have since been fixed, apart from the first
review's fourth. The owner chose to leave that, and the points that were theirs to decide, as they are.
README.md gives each as a limit.

## 2027-01-09, at 00d5f2a

I drove the served page in Chromium with keys, the mouse, two fingers, pastes and an input method. That
covered pausing and starting over with a key held, voyages to the dawn, odd names, old, cut and forged
links, Back, two tabs on one sea, full and blocked storage, a missing or refusing clipboard, and the
panels in 134 sizes of window. I also ran 300 random voyages through the rules, at three frame rates.
Each recording came out of its link unchanged and within 5 m, the longest packed into 1,514 characters,
no bubbles overlapped, and no snail that was afloat waited more than 2.9 s for gold.

### Bugs, worst first

All four are small, and none is in the sailing or loses a best. The first and third need a link that
someone has forged.

**1. A forged challenge stops the game.** Open `/?sea=7&challenge=AAeBAHD7JAwBAAEAFLEEK1XEgA`, whose
rival has one bubble of radius 3, and press Set sail.
- Right: the game sails, or the title says that the challenge can't be read. README.md allows that a
  cheat can forge a voyage, but says that a rival never changes yours or hides your snail.
- Seen: the title offers 0.1 km. Then the page says "Something went wrong.", the snail and its raft
  aren't drawn, and the clock stays at "3:00 to go". Start over leaves it stuck.

**2. A paste can be cut in the middle of an emoji, and spoil the one beside it.** Put
"🇺🇸 Alexandra Richardson" (23 characters) in "Your name", press Home, and paste "🇺🇦".
- Right: the name stays as it was, as it does for "🇳🇿". README.md says that a paste is never cut in the
  middle of an emoji.
- Seen: half of the flag goes in. The name begins U+1F1FA U+1F1FA U+1F1F8, which shows as an unknown
  flag and a loose "S", and the link carries that. Likewise, pasting "👍🏽" in front of
  "👍 Alexandria Richardson" puts in a "👍" without its skin tone.

**3. A forged name with line breaks puts the coach over the snail.** At 320 × 568, open
`/?sea=7&challenge=AAeBAHD7JAwBAAEAFLDHYQoKCgoKCgoKCgoKCgoKCgoKCgoKCgpiObesBA` and press Set sail. Its
name is "a", 22 line feeds and "b".
- Right: the name takes one line, or the link can't be read. README.md says that at this size no
  coach's line covers the snail or its bubbles.
- Seen: the readings fill three quarters of the window's height. At 3 s the raft is under the coach's
  line, and most of the snail is below the window.

**4. An input method's word can take away letters that were already in the box.** Put
"Ann Smith of the Seas" (21 characters) in the box and press Home. Spell "やまだたろう", move the caret
back to the start of that word without choosing it, and click "Challenge a friend". I sent the spelling
through Chromium's `Input.imeSetComposition`, and not from a real input method.
- Right: "やまだAnn Smith of the Seas", as when the caret is left at the word's end. README.md says that
  it's the word that's cut.
- Seen: "やまだたろうAnn Smith of the S". With the caret after "やまだ", it's the word's start that goes,
  leaving "たろうAnn Smith of the Seas".

### For the owner to decide

- **Should the coach warn a snail that's about to outgrow its raft?** It goes by the present weight, as
  its ticket asked, so some snails sink with no warning: 9 of the 350 sinkings in the random voyages. On
  sea 7, hold only from 35 to 36 s. A pop at about 45 s leaves Float at 1.0×, and the coach says "Press
  and hold as a golden crest reaches you." until the snail starts to sink at 45.8 s.
- **Should Undo work after a paste that was cut?** Select "Ann" in the box and paste a link, which is
  what the clipboard holds after a challenge. Ctrl+Z then does nothing, so the old name has to be typed
  again. After a paste that fits, it brings "Ann" back.
- **Should a name that can't be seen count as none?** A pasted U+200B or U+3164 is taken as a name, and
  the title then reads " challenges you to beat 5.0 km on Sea 7."

## 2027-01-09, a second look, at 2ecfff7

I drove the built site in Chromium, stepping its frames, and looked where the first review didn't: the
chart's lines against the gauges, a chart of 138 rafts, an emulated touch screen, what's on the screen
after a save has failed, toasts and tooltips that outlast their screen, large fonts, forced colors, odd
addresses, and names with control characters. The heap stayed under 5 MB through 45 minutes of the title
and twelve voyages. I also ran about 1,550 voyages through the rules, to time the red warnings and
measure the chart's lines, and in 56 of them checked that each raft fits its picture. I didn't try the
first review's bugs again, and no code has changed since.

### Bugs, worst first

Both are small, and neither changes a distance, a verdict or a best. Neither needs a forged link.

**1. The chart shows a lead that the rival never had.** On sea 46, hold from 1.5 to 3.5 s, 6.5 to 8,
8.5 to 10, 11.5 to 13, 14.5 to 15 and 16 to 18, and let the voyage end. Sail again in just the same way,
but also hold from 30 to 31.5 s.
- Right: the two lines lie together until 31.5 s. The voyages are the same until then, both have sailed
  3.4 km, and the gap reads "Level". README.md says that the rival has its distance within 10 meters at
  every moment.
- Seen: the lines part at 18 s. At 31.5 s the rival's is at 3.9 km and mine at 3.4 km, so the chart tells
  of falling behind and catching up. In 1,500 random voyages, a line was up to 0.5 km from the distance
  sailed.

**2. The notice of a failed save stays over the next voyage, and takes its presses.** With storage full,
on a touch screen of 568 × 320, finish a voyage on sea 7 and press Sail again. Leave "Your changes
couldn't be saved on this device." as it is. Hold a finger at (300, 280) from 0.4 to 1.6 s.
- Right: a bubble is sealed, as it is if the notice was dismissed, and the snail and the coach can be
  seen. The ticket for racing says that the game still plays if nothing can be saved, and README.md keeps
  the snail clear of the panels at this size.
- Seen: the press does nothing. The notice hides most of the coach's line, even "You're sinking!", and at
  52 s nearly all of the snail's shell. At 320 × 568 it hides all of the coach's words. It stays until
  Dismiss is pressed, and blocked storage brings it up too.

### For the owner to decide

- **Should seas with different numbers have different waves?** Those that are 710 apart are all but the
  same. TICKET.md's voyage C sails 5,012 m on both sea 7 and sea 717, and the pilot
  sails 67,953 m on both 42 and 752. So New sea can draw the same waves under another number, though
  rarely. Changing the waves would change the seas of saved bests and sent links.
- **Should Pause and Mute work while a finger holds the foot?** With one finger on the sea, a tap on either
  by another does nothing. The first finger has to be lifted.
- **Is a red warning of under three seconds enough?** README.md allows it, since the seven seconds assume
  that nothing changes. When the pilot sails sea 105 at ten frames a second, a bubble pops at 109.5 s
  after 2.7 s of red. I saw this in the rules, and not on the page.
- **Should the foot open when the main button is let go, though another is down?** README.md says that it
  doesn't, and that can cost a bubble. On sea 7, hold the main button from 0.4 to 1.6 s and the right one
  from 1 to 3 s. The air spills, and nothing is sealed.
- **Should the smallest windows allow for a large font?** With the browser's font at 24 px, at 320 × 568,
  most of Pause and the ends of the clock and the coach's lines are off the screen. At 20 px they fit.
