// The page's state: the voyage that's under way, what the player is holding, and the clock.
import ./rules/pilot
import ./rules/sea { Sea }
import ./rules/voyage { Voyage }

// A frame that takes longer than this slows the game, rather than skipping a wave.
const longest_frame_ms = 100

// Behind the title, the pilot sails a voyage of its own.
pub type Phase = title | sailing | paused | over

// Something that can hold the foot cupped.
pub type Holder = space_bar | pointer(id: Int)

pub var phase = Phase.title
pub var voyage = new_voyage()

// The foot stays cupped until the last of these lets go.
var holders = List<Holder>()

fn new_voyage() -> Voyage { Voyage(Sea { seed: u16(Random.below(65_536)) }) }

pub fn set_sail() {
  @voyage = new_voyage()
  @holders = []
  @phase = :sailing
}

pub fn press(holder: Holder) {
  if @phase != :sailing or @holders.has(holder) { return }
  @holders.push(holder)
  @voyage.hold()
}

pub fn let_go(holder: Holder) {
  if @phase != :sailing or not @holders.has(holder) { return }
  @holders.retain(other => other != holder)
  if @holders.is_empty() { seal() }
}

fn seal() { _ = @voyage.release() }

// The page may never hear a key or a finger let go while it's paused, so this lets go for them.
pub fn pause() {
  if @phase != :sailing { return }
  @holders = []
  seal()
  @phase = :paused
}

pub fn resume() {
  if @phase == :paused { @phase = :sailing }
}

task pause_when_away {
  loop {
    await Window.wait_for(["blur", "visibilitychange"])
    pause()
  }
}

task keep_time {
  run while @phase is :title | :sailing

  var last_frame = await next_frame_ms()
  loop {
    now = await next_frame_ms()
    pass_time((now - last_frame).clamp(0, longest_frame_ms))
    last_frame = now
  }
}

fn next_frame_ms() -> Int { (await Window.next_frame()).to_int_clamped() }

fn pass_time(ms: Size) {
  _ = @voyage.advance(ms)
  if @phase == :title { let_pilot_steer() } else if @voyage.ending() is not none { @phase = :over }
}

fn let_pilot_steer() {
  if @voyage.ending() is not none { @voyage = new_voyage() }
  if pilot.should_seal(@voyage) { seal() }
  @voyage.hold()
}
