// A voyage of the test's own, which the page sails too, at ten frames a second.
import test_tabs { BrowserTab, css, wait }
import ./helpers { seed, set_sail, shrink }
import ./paint/camera { Framing }
import ./paint/picture { Picture }
import ./paint/wake { Wake }
import ./rules/raft { Bubble, Loss }
import ./rules/rival { Rival }
import ./rules/sailors { Sailor }
import ./rules/sea { Sea }
import ./rules/voyage { Voyage }
import ./rules/weather { voyage_ms }

const frame_ms = 100

// The page only catches up for a key or a look, and its window is small between looks. `due_ms` is
// the time of the frames that have passed here, and `page_ms` of those that have passed there.
pub type Escort {
  pub readonly tabs: List<BrowserTab>,
  pub readonly voyage: Voyage,
  pub readonly framing: Framing,
  pub readonly wake: Wake,
  pub readonly rival: Rival?,
  sailor: Sailor,
  due_ms: Int = 0,
  page_ms: Int = 0,
  is_window_small: Bool = false,
}

// Opens a page and sets sail. Unless there's a sailor, the test works the foot itself.
pub fn Escort.new(sailor: Sailor = :scripted(:idle), sea: u16 = seed) -> Escort {
  Escort.beside([set_sail(frames_a_second: 10, sea: sea)], sailor: sailor, sea: sea)
}

// Joins tabs that have just set sail.
pub fn Escort.beside(
  tabs: [BrowserTab],
  sailor: Sailor = :scripted(:idle),
  sea: u16 = seed,
  rival: Rival? = none,
) -> Escort {
  voyage = Voyage(Sea { seed: sea })
  Escort { tabs, voyage, framing: Framing {}, wake: Wake(), rival, sailor }
}

pub fn Escort.hold(edit self) {
  @catch_up()
  for tab in @tabs { tab.key_down("space") }
  @voyage.hold()
}

pub fn Escort.release(edit self) -> Bubble? {
  @catch_up()
  for tab in @tabs { tab.key_up("space") }
  @voyage.release()
}

// Sails for one frame, and returns what popped in it.
pub fn Escort.pass_frame(edit self) -> List<Loss> {
  if not @is_window_small {
    for tab in @tabs { shrink(tab) }
    @is_window_small = true
  }

  if @sailor.lets_go(@voyage) { _ = @release() }
  if @sailor.presses(@voyage) { @hold() }

  losses = @voyage.advance(frame_ms)
  for loss in losses { @wake.add_loss(loss, @voyage) }
  @wake.advance(@voyage, frame_ms)
  @framing.follow(@voyage, frame_ms)
  if edit @rival is some(rival) { rival.keep_up_with(@voyage) }
  @due_ms += frame_ms
  losses
}

// This stops early if the voyage ends.
pub fn Escort.sail_until(edit self, ms: Int) {
  while @voyage.ms < ms and @voyage.ending() is none { _ = @pass_frame() }
}

// Has the page paint the frame that has just passed, at full size.
pub fn Escort.look(edit self, width: Int = 780, height: Int = 900) -> Picture {
  require @page_ms < @due_ms

  @run_page_until(@due_ms - frame_ms)
  for tab in @tabs { tab.resize(width, height) }
  @is_window_small = false
  @catch_up()
  Picture(@tabs[0], @voyage, @framing)
}

pub fn Escort.look_at(edit self, ms: Int, width: Int = 780, height: Int = 900) -> Picture {
  @sail_until(ms)
  expect @voyage.ms == ms
  @look(width: width, height: height)
}

// Sails on to the end, and waits for the chart.
pub fn Escort.finish(edit self) {
  @sail_until(voyage_ms)
  @catch_up()
  wait(2s)
  for tab in @tabs { expect tab.count(css(".chart")) == 1 }
}

fn Escort.catch_up(edit self) { @run_page_until(@due_ms) }

fn Escort.run_page_until(edit self, ms: Int) {
  wait(Duration.from_ms(ms - @page_ms))
  @page_ms = ms
}
