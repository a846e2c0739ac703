# The Bubble Raft

The Bubble Raft is a one-button game for the browser. A violet sea snail hangs under a raft of its own
bubbles, and you have a day and a night, which is three minutes, to sail it as far as you can. The
voyage ends with a chart of the distance and of every raft along the way. You can then race your best,
or send the voyage to a friend as a challenge.

## Running it

You need Stet and Node 22.15 or later. Stet's pages are experimental, and this one has only been tried
in Chromium.

1. In this folder, start the game with this command.

       stet run --watch

2. Open <http://127.0.0.1:8080/?sea=7>, and press **Set sail**.
3. Touch nothing, and stay in the window. Three bubbles pop, and the snail is lost after 53 seconds.
4. The chart appears, and says **2.4 km sailed**. Press **Sail again**, and try to beat that.

`stet prove` proves the claims, and `stet test` runs the tests, which need Chromium. `stet release`
writes the site to site/dist.

## Playing it

- **Hold** a finger, the mouse or the space bar as a golden crest lifts the snail's foot, to catch air.
- **Let go** to seal a bubble. It rolls the way that the raft is tipped, into the dashed gold ring.
- Large, high bubbles catch the wind. Small, wet ones last, and small ones fit into gaps.
- A red bubble is about to pop. Those with dashed red rims will then drift off, unless you join them
  another way.
- Keep the Float gauge at 1.0× or more, or the snail sinks. It grows as it goes, so it needs more air.
- P or Escape pauses or sails on, and M mutes.

## The rules, and what's proved

Each rule below says what's proved, which holds for every input, and what's only tested, which was
checked on examples. The proofs are about what the game works out, and say nothing about a call that
panics. For every rule, it's only tested that your presses and the passing time reach the game, that
the screen shows what it worked out, and that the browser saves what it's given.

### The raft

**Only bubbles joined to the snail through other bubbles hold it up.** Two bubbles are joined if their
rims are within a few pixels, and a bead marks the place. It's proved that every bubble of the raft has
a chain of joins to the snail, and that a bead is only painted for two that are joined. How high the
raft rides, and how it leans and sails, are proved to be worked out from those bubbles alone, but the
results are only tested.

**When one pops, exactly those left without a connection drift away.** This is proved, however many pop
at once. So is that no bubble goes in any other way, and that the raft loses the lift of just those
that went.

**A bubble pops just when it's worn out.** This is proved. So is that a smaller bubble can take more
wear, and that each wears all the time, at between one and ten times the rate under water. The exact
rate is only tested, and so is that a small bubble outlasts a larger one that's equally wet. A small dry
one can pop before a larger wet one.

**A new bubble's size depends on the air that the foot visibly caught.** It's proved that the foot
fills while it's cupped with its mouth above the water, and otherwise spills, which is judged at least
every 20 ms. It's also proved that more air never makes a smaller bubble, and that letting go empties
the foot and adds one bubble, the size of its pocket of air, in the ring's place. A wisp of air makes
none. That the new bubble touches the raft is checked on every release. Where the mouth, the water and
the ring are is only tested.

**A snail that's afloat gets a chance at a bubble at least every six seconds.** However low it rides,
the top of every wave is gold for about half a second. A wide raft rides high and gets longer: from one
crest, a lower raft never catches more air, and a very low one at most half as much as one at the
surface. It's proved that the top of every wave counts as gold, so long as the snail's depth and the
wave's height are numbers. The rest is only tested.

### Sinking

**A snail sinks just when its joined bubbles can't bear it, and is lost after eight seconds of that.**
A rescue doesn't clear those seconds. Each second afloat pays back two, so a snail that sinks again soon
has less time. All of this is proved, with the loss coming within 20 ms of the eighth second and never
before. So is that only this or the dawn ends a voyage, and that nothing changes afterward.

**A sinking snail never rises through the water,** though the waves still carry it up and down. This is
proved so long as its depth is a number, and it's only tested that the depth always is. It's also only
tested that its grip goes under, that it keeps going down from wherever it was, slowly at first, and
that a bubble can save it while the water is gold. It isn't promised the top of every wave, so its foot
can drop back the moment that it starts to sink, and no water is gold once it's too deep for any crest.

### Warnings

**The warnings are on just the bubbles in danger.** It's proved that the red bubbles are those that
are estimated to have under seven seconds left, and that the dashed ones are just the others that would
be cut off without them. The estimate is only tested. It assumes that the weather and the raft stay as
they are, and if they change, a bubble can pop after less than three seconds of red.

**The coach warns you when the coming pops would sink the snail.** It's proved that if the snail is
afloat, and the bubbles that are neither red nor dashed can't bear its present weight, the coach says
so urgently, before any other line. It doesn't allow for the snail's growth, so a snail that outgrows
its raft can start to sink with no warning.

**The coach never gives up on a snail that can still seal a bubble.** It says that the air is out of
reach once the snail is sinking, its foot has too little air for a bubble, and no gold will reach the
foot before the voyage ends. The game is proved to check the first two. The third, that the coach goes
by that check, and the coach's other lines are only tested. A crest ahead may still look gold then,
since gold goes by the snail's present depth.

### The controls and the screen

**Only the mouse's main button cups the foot.** It's proved that the game is never told of another
button's press. No page test can hold one down, so that proof is the only check. While another button is
also down, the page doesn't hear the main one, so the foot opens when the last is let go. While one
finger holds the foot, a second can't tap Pause or Mute.

**A pause seals any air in the foot, and leaving the window pauses.** If a tooltip is showing, Escape
only closes that. Under ten frames a second, the game slows down and skips nothing. These and the
other controls are only tested.

**No sound is queued while the page is muted.** This is proved. A short tune that was already queued
plays out.

**The air in the foot never hides a join or a warning.** Beads, red and dashed rims are painted over
the pocket and its glow, and the rims there get a dark outline. The pocket's edge stays gold in front
of a red bubble. This is only tested.

**No gauge, button or coach's line covers the snail, a joined bubble or the ring.** That goes for any
window from 568 × 320 up on its side, or 320 × 568 up when upright, apart from under a second while the
view catches up with a change. In a short, wide window the panels go to the sides. The view slides to
keep clear of them on the highest crest and in the lowest trough, and only shrinks if that isn't enough.
This is only tested, in a dozen windows and with one machine's fonts. With a browser font of 24 px,
Pause and the ends of the clock and the coach's lines run off a window of 320 × 568.

### The chart

**The chart has every raft.** It's proved that the game keeps each raft from the launch to the end, in
order, and that each differs from the one before by just the seal or the pop that it names. A seal is
proved to be kept with the voyage's time and distance. A pop's time and distance, and how the distance
grows, are only tested. So is that each raft is drawn as it would have sat in flat water, and that one
which can't bear the snail is wholly under the waterline, with the snail.

**The chart's lines show the distances that were really sailed.** At every time, yours and the rival's
are within 10 meters or a pixel of that, whichever is more, and each raft's dot is on yours. A line is
drawn from its voyage's track, which is proved to keep each distance that it's given to within four
meters. That it's given the right ones, and the drawing, are only tested.

### Seas, bests and the rival

**A sea has a number, and always the same waves.** An address names one by any number or name, as
`/?sea=42` does, and otherwise one is drawn. You stay on it until you pick another on the title or press
New sea, which draws one and shows its title. Those, and setting sail, put its number in the address.
It's proved that a voyage's sea never changes, and that New sea never draws the present number. The
waves and the address are only tested. Seas that are 710 apart, such as 7 and 717, have nearly the same
waves.

**A best only changes when you finish a longer voyage.** The browser keeps your best distance over all
seas, and your longest finished voyage, sunk or not, on each of the ten seas where you last finished
one. Voyages are compared in whole meters, rounded down, and a tie keeps the older. Start over and a
reload drop an unfinished voyage at once, with no chart. It's proved that only a finished voyage is
recorded, and that among the ten it replaces no best but a shorter one on its own sea. That sea then
goes first, the others keep their order, and only the eleventh is dropped. The rest is only tested,
including that the voyage is yours and not the one that plays behind the title, and that it's kept with
its own sea and distance.

**A failed save changes nothing at sea.** It's told at the top of the chart and nowhere else, clear of
the "Link copied" notice. Bests and a name that can't be saved last until a reload. This is only tested.
At 568 × 320, if the chart tells of both a failed save and who won, "Link copied" lies over its button
for a moment.

**The rival is a voyage that was really sailed.** It's a friend's challenge, or else the best that was
kept for the sea when you set sail. At every moment it has the same bubbles in the same places, and its
distance within 10 meters, whatever the frame rate of either voyage. It's proved that a voyage's
recording has that voyage's track, and the right bubbles at every moment. That it comes out of a link or
storage as it went in, and that the rival follows it, are only tested. How deep the rival hangs and how
it rocks aren't recorded. They follow the waves where it's drawn, by the same rules as yours.

**The rival never changes your voyage, or hides your snail, raft, ring or warnings.** It's the pale
snail, whose bubbles are flat and hatched, and it doesn't show through your bubbles or ring. It's in
sight within half a kilometer, and out of sight an arrow at the edge points to it. One that sank goes on
down, and the arrow then points to where it was lost. The gap is yours, so "0.5 km ahead" means that you
lead, and the chart says who won. All of this is only tested.

### Challenges and names

**"Challenge a friend" copies a link that holds the voyage just sailed.** Whoever opens it races that
voyage until they pick a sea, even the same one, or open another address. It never becomes a best of
theirs. The link has at most 4,000 characters after the site's address, and links and bests from earlier
versions still open. All of this is only tested. The longest link that a search found had 150 seals in
under 1,900 characters, and a made-up voyage with 300 fits, even with the longest name.

**A damaged or impossible link can't be read, and the sea is then sailed as if it had no challenge.**
That goes for a link that's cut short or changed, even in its sea or its name. It also goes for one that
outlasts the day or goes past 999 km, or has a bubble that's too small or large for the foot, had no
time to be caught or outlives its wear. The checksum only catches accidents, so a cheat can forge any
other voyage, under any name. It's only tested that these links are refused, that no link stops the game
or spoils its screen, and that no real link or best is taken for a forgery.

**A link is signed with what's in the chart's "Your name" box** when you ask for it, by the button or
by Enter in the box. Spaces at either end are dropped, and with nothing left the link is from "A
friend". It's proved that a name loses nothing else, and only tested that it comes out of a link as it
went in. A name of invisible characters, such as U+200B, still counts as a name, and shows as a blank.

**Only the box changes your name, so opening a challenge never does.** The browser remembers what you
last left there, even if that's nothing, and your tabs share it. The compiler checks that only the box's
code calls the function that saves it. That the box only saves what's entered in it is only tested.

**A name has at most 24 characters,** counted as Unicode code points, spaces included. So "A", "ë", "海"
and "🐌" are one each. An accent or a vowel sign that's a code point of its own adds one, a flag is
usually two, and "👨‍👩‍👧" is five. The limit is proved, and so is that the box keeps whole whatever fits.

**Only the whole letters and emoji of a paste that fit go in.** A paste removes any selection even if
none of it fits, unless it begins with that selection. Undo doesn't work after a paste that was cut. An
input method can spell a word at any length, and the word is cut once it's chosen. If the caret was
moved back inside that word, the cut can take the word's start, or letters that were already in the box.
It's proved that a cut leaves the text around what was added, if that text fits. Telling what was added,
and cutting it between whole letters, are only tested.

**A friend's name is only ever shown as plain text,** on the title, the gap and the chart, for as long
as their challenge lasts. The title has all of it. The other two keep it to one line, and end it with
"…" if it's too wide. It's proved that no name has a line feed. The rest is only tested, including that
a link with a line feed in its name can't be read, and that no other character breaks the line.

### What's checked least

A refusal to copy a link is tested with a stand-in for the clipboard. Input methods, and asking for a
link while the clipboard is still busy, were only tried by hand. The scenery was only looked at. The
sounds run in the tests, but nobody has listened to them, and the difficulty was tuned with simulated
players.

## The code

| In site/src | What's there |
|-|-|
| rules/ | This is the game itself, with no vars or views. Start with raft.stet, foot.stet and voyage.stet. chains.stet and losses.stet are only for proofs. For racing, start with recording.stet, which packing.stet turns into text and plausible.stet checks for forgery. |
| paint/ | scene.stet paints the canvas from back to front. camera.stet keeps the raft clear of the panels, and ghost.stet paints the rival. |
| views/ | These are the title, the gauges, the pause dialog, and the chart with its box for a name. |
| game.stet, keys.stet, app.stet | These hold the page's state, its keyboard, and its pointer and frame loop. |
| address.stet, challenge.stet | These read and write the sea in the address, and a challenge's link. |
| coach.stet, words.stet, sound.stet, saved.stet | These have the advice, the wording, the sounds and the storage. |
| rules/sailors.tests, helpers.tests, escort.tests | The tests share these. They have the ways to sail, the steps on a page, and a voyage that's sailed beside the page's to read its pixels. |

The page uses Stet's look, icons, dialog, tooltips and shortcuts, and a toast for a link that's copied.
It leaves parts that might have fit in four places. A failed save is a line on the chart, since Stet's
own notice or a lasting toast would lie over the sea or the chart's buttons. The rafts are a gallery of
pictures, and the kept seas a set of buttons, each in a fixed order with no columns for
extra/data_table. The coach's line follows the foot from frame to frame, where toasts would pile up and
take presses meant for the sea. The chart fits the screen and has an enlarged raft beside it, so it has
no extra/zoomable.
