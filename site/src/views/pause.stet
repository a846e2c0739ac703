// The pause dialog, which is also where the rules are explained.
import widgets/dialog
import ../game
import ../keys { key_down }
import ../words

pub view Pause() {
  <dialog.Dialog aria-label="Paused" on.close={game.resume()} on.keydown={key_down(event)}>
    <hgroup><h2>"Paused"</h2><p>{words.sea_name(game.voyage.sea)}</p></hgroup>
    <ul>
      <li>
        <b>"Catch."</b>" Your foot fills while it's held above the water, and spills below it."
      </li>
      <li>
        <b>"Place."</b>" A bubble rolls the way that the raft tips. Small ones fit into gaps."
      </li>
      <li><b>"Sail."</b>" Large, high bubbles catch the wind. Small, wet ones last longest."</li>
      <li>
        <b>"Float."</b>" A wide raft rides high. With less than 1× your weight in air, you sink."
      </li>
      <li>
        <b>"Mend."</b>
        " A red bubble is about to pop. Those with dashed red rims will then drift off, unless you join them another way."
      </li>
    </ul>
    <footer>
      <button on.click={game.set_sail()}>"Start over"</button>
      <button class="primary" autofocus on.click={game.resume()}>"Sail on"</button>
    </footer>
  </dialog.Dialog>
}
