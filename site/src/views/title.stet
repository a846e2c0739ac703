// The first screen, which lies over the pilot's voyage.
import ../game
import ../rules/sea { Sea }
import ../saved
import ../words
import ./rival_name { RivalName }

pub view Title() {
  <section class="title">
    <header>
      <h1>"The Bubble Raft"</h1>
      <p>
        "A violet sea snail can't swim. It hangs from a raft of its own bubbles, and goes where the wind takes it. How far can you sail in a day?"
      </p>
      if saved.best_meters > 0.0 {
        <p>"Your best is "<b>{words.kilometers(saved.best_meters)}</b>"."</p>
      }
    </header>
    <footer>
      match game.challenge {
        some(:offered(friend)) => <p class="challenge">
          <RivalName whose={:friend(friend.sender)} mention={:title}/>
          " challenges you to beat "
          <b>{words.kilometers(F64(friend.recording.end().meters))}</b>
          " on {words.sea_name(friend.recording.sea)}."
        </p>
        some(:unreadable) => <p class="challenge">
          "This challenge can't be read. You can sail without it."
        </p>
        none => {}
      }
      <p>
        <b>"Hold"</b>" as a wave lifts your foot. "<b>"Let go"</b>" to seal a bubble."
      </p>
      <div class="row">
        <h2>{words.sea_name(game.voyage.sea)}</h2>
        <button on.click={game.draw_new_sea()}>"New sea"</button>
        <button class="launch" autofocus on.click={game.set_sail()}>"Set sail"</button>
      </div>
      <small>"Touch, click or use the space bar. A voyage takes three minutes."</small>
    </footer>
    if not saved.sea_bests.latest_first.is_empty() { <KeptSeas/> }
  </section>
}

view KeptSeas() {
  <section class="seas">
    <h3>"Race your best"</h3>
    <ol>
      for best in saved.sea_bests.latest_first {
        sea = Sea { seed: best.seed }
        <li>
          <button aria-pressed={sea == game.voyage.sea} on.click={game.pick_sea(sea)}>
            "{words.sea_name(sea)} "<b>{words.kilometers(F64(best.meters))}</b>
          </button>
        </li>
      }
    </ol>
  </section>
}
