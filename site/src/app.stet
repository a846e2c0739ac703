// The Bubble Raft: a game in which a violet sea snail builds the raft that it sails on.
import browser
import ./game
import ./paint/scene

fn keep_painting(canvas: HTMLCanvasElement) {
  pen = canvas.get_context("2d") else return
  loop {
    _ = await Window.next_frame()
    scene.paint(canvas, pen, game.voyage)
  }
}

view Page() {
  <main>
    <canvas
      role="img"
      aria-label="The snail and its raft at sea"
      on.mount={await keep_painting(element)}
    ></canvas>
  </main>
}
