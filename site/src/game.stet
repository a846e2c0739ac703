// The page's state: the voyage that's under way, and the clock that moves it.
import ./rules/pilot
import ./rules/sea { Sea }
import ./rules/voyage { Voyage }

// A frame that takes longer than this slows the game, rather than skipping a wave.
const longest_frame_ms = 100

pub var voyage = new_voyage()

fn new_voyage() -> Voyage { Voyage(Sea { seed: u16(Random.below(65_536)) }) }

task keep_time {
  var last_frame = await next_frame_ms()
  loop {
    now = await next_frame_ms()
    pass_time((now - last_frame).clamp(0, longest_frame_ms))
    last_frame = now
  }
}

fn next_frame_ms() -> Int { (await Window.next_frame()).to_int_clamped() }

fn pass_time(ms: Size) {
  if @voyage.ending() is not none { @voyage = new_voyage() }
  @voyage.hold()
  _ = @voyage.advance(ms)
  if pilot.should_seal(@voyage) { _ = @voyage.release() }
}
