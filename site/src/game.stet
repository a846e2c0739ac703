// The page's state: the voyage that's under way, and what the player is holding.
import ./address { name_sea_in_address, sea_in_address }
import ./challenge { Challenge, challenge_in_address }
import ./paint/camera { Framing }
import ./paint/wake { Wake }
import ./rules/pilot
import ./rules/rival { Rival }
import ./rules/sea { Sea, other_seas }
import ./rules/voyage { Ending, Voyage }
import ./saved
import ./sound

// A frame that takes longer than this slows the game, rather than skipping a wave.
const longest_frame_ms = 100

// Behind the title, the pilot sails a voyage of its own.
pub type Phase = title | sailing | paused | ending | charted

// Something that can hold the foot cupped.
pub type Holder = space_bar | pointer(id: Int)

pub var phase = Phase.title
pub var voyage = Voyage(sea_in_address())
pub var wake = Wake()
pub var framing = Framing {}
pub var challenge = challenge_in_address(@voyage.sea)

// It's chosen as the player sets sail, and stays for the chart even if its voyage is then replaced.
pub var rival: Rival? = none

// Whether the voyage that has just ended beat the best so far.
pub var is_record = false

// The foot stays cupped until the last of these lets go.
var holders = List<Holder>()

fn launch(sea: Sea) {
  @voyage = Voyage(sea)
  @wake = Wake()
  @framing = Framing {}
  @holders = []
  @rival = none
}

pub fn set_sail() {
  launch(@voyage.sea)
  if @challenge is some(:offered(friend)) {
    // The address already has the sea, and has to keep the challenge for a reload.
    @rival = Rival(friend.recording, :friend(friend.sender))
  } else {
    @rival = saved.sea_bests.recording_on(@voyage.sea.seed).map(best => Rival(best, :own))
    name_sea_in_address(@voyage.sea)
  }

  @phase = :sailing
}

pub fn pick_sea(sea: Sea) {
  launch(sea)
  @challenge = none
  name_sea_in_address(sea)
  @phase = :title
}

pub fn draw_new_sea() { pick_sea(@voyage.sea.other(Random.below(other_seas))) }

pub fn press_space_bar() { press(:space_bar) }

pub fn press_pointer(event: PointerEvent) {
  // Only the mouse's main button cups the foot. A finger or a pen counts as that.
  proved require event.button == 0

  press(:pointer(event.id))
}

fn press(holder: Holder) {
  if @phase != :sailing or @holders.has(holder) { return }
  @holders.push(holder)
  @voyage.hold()
}

pub fn let_go(holder: Holder) {
  if @phase != :sailing or not @holders.has(holder) { return }
  @holders.retain(other => other != holder)
  if @holders.is_empty() { seal() }
}

fn seal() {
  bubble = @voyage.release() else return
  @wake.add_arrival(bubble, @voyage)
  if @phase == :sailing { sound.seal(bubble.circle) }
}

// The page may never hear a key or a finger let go while it's paused, so this lets go for them.
pub fn pause() {
  if @phase != :sailing { return }
  @holders = []
  seal()
  @phase = :paused
}

pub fn resume() {
  if @phase == :paused { @phase = :sailing }
}

task pause_when_away {
  loop {
    await Window.wait_for(["blur", "visibilitychange"])
    pause()
  }
}

pub fn pass_time(frame_ms: Int) {
  if @phase is not :title | :sailing { return }
  ms = frame_ms.clamp(0, longest_frame_ms)
  for loss in @voyage.advance(ms) {
    @wake.add_loss(loss, @voyage)
    if @phase == :sailing { sound.pop(loss) }
  }

  @wake.advance(@voyage, ms)
  @framing.follow(@voyage, ms)
  if edit @rival is some(rival) { rival.keep_up_with(@voyage) }
  if @phase == :title {
    let_pilot_steer()
  } else if @voyage.ending() is some(ending) {
    @is_record = saved.record_voyage(@voyage)
    finish(ending)
  }
}

// The scene stays up for a moment, so that a press that was meant for a wave doesn't hit the chart.
action finish(ending: Ending) {
  skip if running

  @phase = :ending
  sound.ending(ending)
  await sleep(1800ms)
  @phase = :charted
}

fn let_pilot_steer() {
  if @voyage.ending() is not none { launch(@voyage.sea) }
  if pilot.should_seal(@voyage) { seal() }
  @voyage.hold()
}
