// The first screen, which lies over the pilot's voyage.
import ../game

pub view Title() {
  <section class="title">
    <header>
      <h1>"The Bubble Raft"</h1>
      <p>
        "A violet sea snail can't swim. It hangs from a raft of its own bubbles, and goes where the wind takes it. How far can you sail in a day?"
      </p>
    </header>
    <footer>
      <p>
        <b>"Hold"</b>" as a wave lifts your foot. "<b>"Let go"</b>" to seal a bubble."
      </p>
      <button class="launch" autofocus on.click={game.set_sail()}>"Set sail"</button>
      <small>"Touch, click or use the space bar. A voyage takes three minutes."</small>
    </footer>
  </section>
}
