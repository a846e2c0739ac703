# The Bubble Raft

A one-button game on a canvas. A violet sea snail hangs under a raft of its own bubbles, and you have
a day and a night, which is three minutes, to sail it as far as you can. The voyage ends with a chart
of the distance and of every raft along the way.

- **Hold** a finger, the mouse or the space bar as a golden crest lifts the foot. It fills above the
  water, and spills below it.
- **Let go** to seal a bubble. It rolls the way that the raft is tipped, into the dashed gold ring.
- Large, high bubbles catch the wind. Small, wet ones last, and small ones fit into gaps. A wide raft
  rides high, so the foot is out of the water for longer. However low a raft that's afloat rides, the
  top of every wave is gold for about half a second.
- A red bubble has under seven seconds left, if the weather and the raft stay as they are. If those
  change, it can pop after less than three seconds of red. Those with dashed red rims will then drift
  off, unless you join them another way.
- With too little air to bear its weight, the snail's grip goes under, and it goes down from there or
  from wherever it is, slowly at first. A bubble can still save it while the water is gold, but no
  water is gold once it's too deep for any crest to lift its foot. After eight seconds it's lost. It
  grows as it goes.
- A rescue doesn't clear those seconds. Each second afloat pays back two of them, so a snail that sinks
  again soon has less time.
- P or Escape pauses or sails on, and M mutes. If a tooltip is showing, Escape only closes that.
  Leaving the window pauses too. A pause seals any air in the foot.
- While one finger holds the foot, a second can't tap Pause or Mute.
- Under ten frames a second, the game slows down and skips nothing.

## Racing

- **Seas.** A sea has a number, and always the same waves. An address names one by any number or name,
  as `/?sea=42` does, and otherwise one is drawn. You stay on it until you pick another on the title or
  press New sea, which draws a different one and shows its title. Those, and setting sail, put the sea's
  number in the address. Seas that are 710 apart, such as 7 and 717, have nearly the same waves.
- **Bests.** The browser keeps your best distance over all seas. It also keeps your longest finished
  voyage, sunk or not, on each of the ten seas where you last finished one. Voyages are compared in
  whole meters, rounded down, and a tie keeps the older.
- **The rival** is the voyage that was kept for the sea when you set sail. It's the pale snail, whose
  bubbles are flat and hatched. It's in sight within half a kilometer, and out of sight an arrow at the
  edge points to it. One that sank goes on down, and the arrow then points to where it was lost. The
  gap is yours, so "0.5 km ahead" means that you lead. The chart has both lines, and says who won.
- **Challenges.** "Challenge a friend" copies a link, of at most 4,000 characters after the site's
  address, that holds the voyage just sailed. Whoever opens it races that voyage until they pick a
  sea, even the same one, or open another address. It never becomes a best of theirs. A link that's cut
  short or changed, even in its sea or its name, can't be read, and they sail as if it had no challenge.
- **Your name.** A link is signed with what's in the chart's "Your name" box when you ask for it, by
  the button or by Enter in the box. Spaces at either end are dropped, and with nothing left the link
  is from "A friend". The browser remembers what you last left in the box, even if that's nothing, and
  opening a challenge never changes it. A name of invisible characters, such as U+200B, still counts as
  a name, and shows as a blank.
- **The box takes 24 characters,** counted as Unicode code points, spaces included. So "A", "ë", "海"
  and "🐌" are one each. An accent or a vowel sign that's a code point of its own adds one, a flag is
  usually two, and "👨‍👩‍👧" is five. What you paste takes the place of any selection, and only its
  whole letters and emoji that fit go in. The rest of the box stays as it was. Undo doesn't work
  after a paste that was cut. An input method can spell a word at any length, and the word is cut once
  it's chosen. If the caret was moved back inside that word, the cut can take the word's start, or
  letters that were already in the box.
- **A friend's name** is on the title, the gap and the chart for as long as their challenge lasts, and
  only ever as plain text. The title has all of it, and the other two keep it to one line, and end it
  with "…" if it's too wide. A link whose name has a line feed in it, which no box can hold, can't be
  read.
- **A cheat can forge a challenge.** Its checksum only catches accidents. A link can't be read if it
  goes past 999 km, or has a bubble that's too small or large for the foot, that had no time to be
  caught, or that outlives its wear. Nothing else checks that the voyage could have been sailed, or that
  the name is the sender's own.
- **A failed save** is told at the top of the chart, and nowhere else. No notice shows over the sea.

## Running it

It's written in Stet, whose pages are experimental. It has only been tried in Chromium.

    stet run --watch    # serves it at http://127.0.0.1:8080, and needs Node 22.15 or later
    stet prove          # proves the claims
    stet test           # runs the tests, for which the page needs Chromium
    stet release        # writes the site to site/dist

## The rules that it keeps

The proofs are about what the game works out, and say nothing about a call that panics. For every rule
here, it's only tested that your presses and the passing time reach the game, that the canvas, the
gauges and the chart show what it worked out, and that the browser saves what it's given.
[REVIEWS.md](REVIEWS.md) has the inputs that show the limits named here.

### Sailing

**Only bubbles joined to the snail through other bubbles hold it up.** Two bubbles are joined if their
rims are within a few pixels, and a bead marks the place. It's proved that every bubble of the raft has
a chain of joins to the snail, that the snail is sinking just when those bubbles can't bear its weight,
and that a bead is only painted for two that are joined. How high the raft rides, and how it leans and
sails, are proved to be worked out from those bubbles alone, but the results are only tested.

**When one pops, exactly those left without a connection drift away.** This is proved, however many pop
at once. So is that no bubble goes in any other way, and that the raft loses the lift of just those
that went.

**A bubble pops just when it's worn out, and small ones last longer.** The first part is proved. So is
that a smaller bubble can take more wear, and that each wears all the time, at between one and ten
times the rate under water. Its exact rate, and so that a small one really does last longer, is only
tested. A small bubble need only outlast a larger one that's equally wet, so a small dry one can pop
before a larger wet one.

**A new bubble's size depends on the air that the foot visibly caught.** It's proved that the foot
fills while it's cupped with its mouth above the water, and otherwise spills, which is judged at least
every 20 ms. It's also proved that more air never makes a smaller bubble, and that letting go empties
the foot and adds one bubble, the size of its pocket of air, in the ring's place. A wisp of air makes
none. That the new bubble touches the raft is checked on every release. Where the mouth and the water
are is only tested.

**A snail that's afloat gets a chance at a bubble at least every six seconds.** It's proved only that
the top of every wave counts as gold for it, however low it rides, so long as its depth and the wave's
height are numbers. That gold really lifts the foot, often enough and for long enough, is only tested.
So is that riding high pays: from one crest, a lower raft never catches more air, and a very low one at
most half as much as one at the surface. A sinking snail has no such help, so its foot can drop back
the moment that it starts to sink.

**A snail is lost after eight seconds of sinking, which carry over a rescue.** It's proved that those
seconds add up just while its bubbles can't bear it, that each second afloat pays back two, and that
sealing a bubble doesn't clear them. It's also proved that the snail is lost within 20 ms of the eighth
second and never before, that only this or the dawn ends a voyage, and that nothing changes afterward.

**A snail whose joined bubbles can't bear it never rises through the water.** It's proved that its
depth under the surface never lessens then, so long as that depth is a number. The waves still carry it
up and down. That its depth always is a number, that it keeps going down, slowly at first, and that it
can be saved are only tested.

**Only the mouse's main button cups the foot.** It's proved that the game is never told of another
button's press. No page test can hold another button down, so the proof is the only check of this.
While another button is also down, the page doesn't hear the main one, so the foot opens when the last
is let go.

### Warnings and the screen

**The warnings are on just the bubbles in danger.** It's proved that the red bubbles are those that
are estimated to have under seven seconds left, and that the dashed ones are just the others that would
be cut off without them. The estimate itself is only tested.

**The coach warns you when the coming pops would sink the snail.** It's proved that if the snail is
afloat, and the bubbles that are neither red nor dashed can't bear its present weight, the coach says
so urgently, before any other line. It doesn't allow for the snail's growth, so a snail that outgrows
its raft can start to sink with no warning.

**The coach never gives up on a snail that can still seal a bubble.** It says that the air is out of
reach once the snail is sinking, its foot has too little air for a bubble, and no gold will reach the
foot before the voyage ends. The game is proved to check the first two. The third, and that the coach
goes by that check, are only tested. A crest ahead may still look gold then, since gold goes by the
snail's present depth.

**The air in the foot never hides a join or a warning.** Beads, red and dashed rims are painted over
the pocket and its glow, and the rims there get a dark outline. The pocket's edge stays gold in front
of a red bubble. This is only tested.

**No gauge, button or coach's line covers the snail, a joined bubble or the ring.** That goes for any
window from 568 × 320 up on its side, or 320 × 568 up when upright, apart from under a second while the
view catches up with a change. In a short, wide window the panels go to the sides. The view slides to
keep the snail and its raft clear of them on the highest crest and in the lowest trough, and only
shrinks if that isn't enough. This is only tested, in a dozen windows and with one machine's fonts.
The smallest windows don't allow for a large browser font: at 24 px, Pause and the ends of the clock and
the coach's lines run off a window of 320 × 568.

**A failed save changes nothing at sea.** This is only tested, for each thing that's saved, beside a
browser whose storage works. So is that the chart's notice of it is clear of "Link copied".

**The chart has every raft.** It's proved that the game keeps each raft from the launch to the end, in
order, and that each differs from the one before by just the seal or the pop that it names. A seal is
proved to be kept with the voyage's time and distance. A pop's time and distance, and how the distance
grows, are only tested. Each raft is drawn as it would have sat in flat water, and one that can't bear
the snail is wholly under the waterline, with the snail.

**The chart's lines show the distances that were really sailed.** At every time, yours and the rival's
are within 10 meters or a pixel of that, whichever is more, and each raft's dot is on yours. A line is
drawn from its voyage's track, which is proved to keep each distance that it's given to within four
meters. That it's given the right ones, and the drawing, are only tested.

**An unfinished voyage doesn't count, and has no chart.** Start over and a reload drop it at once, and
leave the best as it was. This is only tested.

### Rivals, bests and names

**The rival is the voyage that was really sailed.** At every moment it has the same bubbles in the same
places, and its distance within 10 meters, whatever the frame rate of either voyage. It's proved that a
voyage's recording has the right bubbles at every moment, and keeps each distance that it's given to
within four meters. That it's given the right distances, that it comes out of a link or storage as it
went in, and that the rival follows it are only tested. How deep the rival hangs and how it rocks
aren't recorded. They follow the waves where it's drawn, by the same rules as yours.

**A rival never changes your voyage, or hides your snail, raft, ring or warnings.** It's painted before
anything of yours, and doesn't show through your bubbles or ring. This is only tested, by comparing a
race with the same voyage sailed alone.

**A kept sea's best only changes when you finish a longer voyage on it.** It's proved that only a
finished voyage is recorded, and that it replaces no best but a shorter one on its own sea. That sea
then goes first, the others keep their order, and only the eleventh is dropped. That the voyage is
yours and not the one that plays behind the title, and that it's kept with its own sea and distance,
are only tested. If nothing can be saved, bests last until a reload.

**A link fits in 4,000 characters, and shows any damage.** This is only tested. The longest that a
search of ways to sail found was under 1,900, with 150 seals, and a made-up voyage with 300 still fits
with the longest name, which adds 128. A link with no name is just as it was before there were names.

**No link stops the game or spoils its screen.** This is only tested, with links that each push one part
of a voyage to an extreme, and that have to be unreadable or else be raced to the chart. That a real
voyage's link or best is never taken for a forgery is only tested too.

**A name has at most 24 characters, and is only shown as plain text.** The limit is proved. So is that
the box keeps whole whatever fits, that a cut leaves the text around what was added if that text fits,
and that a name loses only the spaces at its ends. Telling what was added, cutting it between whole
letters, that a name comes out of a link as it went in, and the plain text are only tested. Input
methods, and asking for a link while the clipboard is still busy, were only tried by hand.

**A friend's name takes one line in the readings and on the chart.** It's proved that no name has a line
feed. That no other character breaks the line is only tested, in Chromium.

**Opening a friend's challenge never changes your name.** The compiler checks that only the box's code
calls the function that saves it. That the box only saves what's entered in it is only tested. Your
tabs share one name. If it can't be saved, it lasts until a reload.

### The rest

It's also proved that a voyage's sea never changes, that the number which New sea draws is never the
present sea's, and that no sound is queued while the page is muted. A short tune that was already
queued plays out.

These are only tested: where a bubble rolls, the waves, the coach's other lines, the other controls,
the address, the gap, who won and the best over all seas. Page tests read back the canvas's pixels and
the chart's figures, and three sail until dawn. A refusal to copy is tested with a stand-in for the
clipboard. The scenery was only looked at. The sounds run in the tests, but nobody has listened to
them, and the difficulty was tuned with simulated players.

## The code

| In site/src | What's there |
|-|-|
| rules/ | The game itself, with no vars or views. Start with raft.stet, foot.stet and voyage.stet. chains.stet and losses.stet are only for proofs. For racing, start with recording.stet, which packing.stet turns into text, with a name from names.stet |
| paint/ | The canvas, which scene.stet paints from back to front. camera.stet keeps the raft clear of the panels, and ghost.stet paints the rival |
| views/ | The title, the gauges, the pause dialog, and the chart with its box for a name |
| game.stet, keys.stet, app.stet | The page's state, its keyboard, and its pointer and frame loop |
| coach.stet, words.stet, sound.stet, saved.stet, sharing.stet | Advice, wording, sound, storage and the clipboard |

It uses Stet's look, icons, dialog, tooltips and shortcuts, and a toast for a link that's copied. It
leaves parts that might have fit in four places. A failed save is a line on the chart, since Stet's own
notice or a lasting toast would lie over the sea or the chart's buttons. The rafts are a gallery of
pictures, and the kept seas a set of buttons, each in a fixed order with no columns for
extra/data_table. The coach's line follows the foot from frame to frame, where toasts would pile up and
take presses meant for the sea. And the chart fits the screen and has an enlarged raft beside it, so it
has no extra/zoomable.
