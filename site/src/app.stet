// The Bubble Raft: a game in which a violet sea snail builds the raft that it sails on.
import browser
import icons { Icon }
import page { Rect }
import widgets/tooltips
import ./challenge { BrowserSharing, Sharing }
import ./coach
import ./game
import ./keys { key_down, key_up }
import ./paint/scene
import ./rules/bests { Bests }
import ./saved
import ./sound
import ./views/gauges { Gauges }
import ./views/name_box { NameBox }
import ./views/pause { Pause }
import ./views/title { Title }
import ./views/voyage_chart { VoyageChart }
import ./words

with Sharing = BrowserSharing {}

// Every note goes through the one function that heeds Mute.
claim never uses sound.start_note except [sound.play]

// A best is only recorded as a voyage finishes.
claim never uses Bests.record except [saved.record_voyage]

// Only the box changes the player's name, so opening a friend's challenge never does.
claim never uses saved.remember_name except [NameBox]

// Time only passes just before a frame is painted, so a release always seals the air on the screen.
fn animate(canvas: HTMLCanvasElement) {
  pen = canvas.get_context("2d") else return
  var last_frame = await next_frame_ms(), stage: Rect? = none
  loop {
    now = await next_frame_ms()
    game.pass_time(now - last_frame)
    if game.phase != :charted {
      // The stage outlasts the deck, so that the view doesn't jump as a voyage ends.
      if page.rect(".stage") is some(rect) { stage = rect }
      scene.paint(canvas, pen, game.voyage, game.rival, game.wake, game.framing, stage)
    }

    last_frame = now
  }
}

fn next_frame_ms() -> Int { (await Window.next_frame()).round().to_int_clamped() }

fn scene_label() -> Text {
  mine = "A snail under a raft of {words.bubbles(game.voyage.raft.bubbles.size)}"
  rival = game.rival else return mine
  "{mine}, and a rival with {rival.raft().size}"
}

view Page() {
  <main class="dark" on.keydown={key_down(event)} on.keyup={key_up(event)}>
    // With a handler for moves, the canvas hears a pointer let go even outside the window.
    <canvas
      role="img"
      aria-label={scene_label()}
      on.mount={await animate(element)}
      on.pointerdown={if event.button == 0 { game.press_pointer(event) }}
      on.pointermove={}
      on.pointerup={game.let_go(:pointer(event.id))}
      on.pointercancel={game.let_go(:pointer(event.id))}
      on.contextmenu.prevent={}
    ></canvas>
    if game.phase is :sailing | :paused { <Deck/> }
    match game.phase {
      :title => <Title/>
      :sailing => {}
      :paused => <Pause/>
      :ending => <p class="curtain">
        if game.voyage.ending() == :sank { "Sunk" } else { "Dawn" }
      </p>
      :charted => <VoyageChart voyage={game.voyage} rival={game.rival}/>
    }
    <tooltips.Tooltips/>
  </main>
}

// The panels are laid out around an empty stage, and the camera keeps the snail and its raft on
// that.
view Deck() {
  <div class="deck">
    <Gauges/>
    <div class="controls">
      <button
        aria-label="Mute"
        aria-pressed={saved.is_muted}
        data-tip="Mute"
        data-tip-keys="M"
        on.click={saved.toggle_sound()}
      >
        <Icon name={if saved.is_muted { icons.volume_x } else { icons.volume_2 }}/>
      </button>
      <button
        aria-label="Pause"
        data-tip="Pause, and how to sail"
        data-tip-keys="P"
        on.click={game.pause()}
      >
        <Icon name={icons.pause}/>
      </button>
    </div>
    <div class="stage"></div>
    if game.phase == :sailing { <Coach/> }
  </div>
}

view Coach() {
  live advice = coach.advice_for(game.voyage)

  <div class="coach" role="status">
    if @advice is some(advice) { <p class.urgent={advice.is_urgent}>{advice.text}</p> }
  </div>
}
