# The Bubble Raft

A one-button game on a canvas. A violet sea snail hangs under a raft of its own bubbles, and you have
a day and a night, which is three minutes, to sail it as far as you can. The voyage ends with a chart
of the distance and of every raft along the way.

- **Hold** a finger, the mouse or the space bar as a golden crest lifts the foot. It fills above the
  water, and spills below it.
- **Let go** to seal a bubble. It rolls the way that the raft is tipped, into the dashed gold ring.
- Large, high bubbles catch the wind. Small, wet ones last, and small ones fit into gaps. A wide raft
  rides high, so the foot is out of the water for longer.
- A red bubble is about to pop. Those with dashed red rims will then drift off, unless you join them
  another way.
- With too little air to bear its weight, the snail goes down from wherever it is, slowly at first. A
  bubble can still save it while the water is gold, but no water is gold once it's too deep for any
  crest to lift its foot. After eight seconds it's lost. It grows as it goes.
- A rescue doesn't clear those seconds. Each second afloat pays back two of them, so a snail that sinks
  again soon has less time.
- P or Escape pauses, and M mutes. A pause seals any air in the foot. Your best distance is kept in
  the browser, and an address such as `/?sea=42` always gives the same waves, for racing a friend.

It's written in Stet, whose pages are experimental. It has only been tried in Chromium.

    stet run --watch    # serves it at http://127.0.0.1:8080, and needs Node 22.15 or later
    stet prove          # proves the claims
    stet test           # runs the tests, for which the page needs Chromium
    stet release        # writes the site to site/dist

## The rules that it keeps

Two bubbles are joined if their rims are within a few pixels, and the picture puts a bead there. The
proofs take that as their definition, and say nothing about a call that panics.

**Only bubbles joined to the snail through other bubbles hold it up.** It's proved that a chain of
touching bubbles leads from the snail to each bubble of any raft, and that the snail is sinking just
when those bubbles can't bear its weight.

**A snail whose joined bubbles can't bear it never rises through the water.** It's proved that its
depth under the surface never lessens while Float is under 1.0×, whether time passes, a bubble pops or
one is sealed. The waves still carry it up and down. That it keeps going down, that it can be saved,
that its depth is always a number and that the canvas draws it there are only tested.

**When one pops, exactly those left without a connection drift away.** It's proved that every other
bubble either stays or drifts, that those that stay have a chain to the snail, that no chain leads to
one that drifts, and that the raft loses the lift of just those that have gone.

**A new bubble's size depends on the air that the foot visibly caught.** It's proved that the foot
gains air just while it's cupped and its mouth is above the water, that more air never makes a smaller
bubble, and that a release adds one bubble with the radius of the foot's pocket, at the place that was
worked out for the ring. A wisp of air makes none. That the place touches the raft is checked on every
release. That the canvas draws the pocket, the ring and the bubble there, at that size, is only tested.

**The air in the foot never hides a join or a warning.** Beads, red and dashed rims are painted over
the pocket and its glow, and the rims there get a dark outline. The pocket's edge stays gold in front
of a red bubble. This is only tested, by reading pixels back through a whole voyage.

**Small bubbles last longer.** It's proved that a smaller bubble has a longer lifespan. How the
weather uses that up is only tested, and a small dry bubble can pop before a larger wet one.

**The chart has every raft.** It's proved that the log's last entry is always the present raft, and
that sealing and the passing of time keep the earlier entries. Drawing them is only tested. Each is
drawn as it would sit in flat water when it was logged, and one that can't bear the snail is wholly
under the waterline, with the snail.

The rest is only tested: how a shape floats, leans and sails, where a bubble rolls, the waves, the
warnings, the gauges, the controls and the saved best. Page tests read back the canvas's pixels and
the chart's figures, and two sail until dawn. The scenery was only looked at. The sounds run in the
tests, but nobody has listened to them, and the difficulty was tuned with simulated players.

## The code

| In site/src | What's there |
|-|-|
| rules/ | The game itself, with no vars or views. Start with raft.stet, foot.stet and voyage.stet |
| paint/ | The canvas, which scene.stet paints from back to front |
| views/ | The title, the gauges, the pause dialog and the chart |
| game.stet, app.stet | The page's state, and its input and frame loop |
| coach.stet, words.stet, sound.stet, saved.stet | Advice, wording, sound and storage |

It uses Stet's look, icons, dialog, tooltips and shortcuts. It leaves three parts that might have fit.
The rafts are a gallery of pictures in a fixed order, with no columns for extra/data_table. The coach's
line follows the foot from frame to frame, where toasts would pile up and take presses meant for the
sea. And the chart fits the screen and has an enlarged raft beside it, so it has no extra/zoomable.
