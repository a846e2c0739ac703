// The last screen: how far the snail sailed, and every raft that it had.
import browser
import widgets/toasts
import ../challenge { Sharing, challenge_link }
import ../game
import ../rules/logbook { Entry, totals_of }
import ../rules/names { name_in }
import ../rules/packing { Signed }
import ../rules/recording { Recording }
import ../rules/rival { Rival }
import ../rules/voyage { Voyage }
import ../saved
import ../words
import ./name_box { NameBox }
import ./plot { Plot }
import ./portrait { Extent, Portrait, extent_of }

pub view VoyageChart(voyage: Voyage, rival: Rival?) {
  var chosen = largest_raft(voyage.log)
  var uncopied_link: Text? = none
  live extent = extent_of(voyage.log)

  action challenge_friend() {
    restart if running

    link =
      challenge_link(Signed { recording: Recording(voyage), sender: name_in(saved.typed_name) })
    is_copied = (await Sharing.copy_link(link)) is :copied
    @uncopied_link = if is_copied { none } else { link }
    if is_copied {
      toasts.show("Link copied. Send it to a friend.", kind: :success)
    }
  }

  <article class="chart light">
    <div class="sheet">
      <header>
        if saved.has_failed {
          <p class="alert warning" role="alert">"Your changes couldn't be saved on this device."</p>
        }
        <hgroup>
          <p>{words.sea_name(voyage.sea)}</p>
          // The focus starts here, so that a late press of the space bar doesn't leave the chart.
          <h1 tabindex="-1" autofocus>"{words.kilometers(voyage.meters)} sailed"</h1>
          if rival is some(raced) {
            <p class="verdict">{words.verdict(raced.beaten_by(voyage))}</p>
          }
          <p>{words.outcome(voyage)}</p>
          <p>{words.sightings(voyage.meters)}</p>
        </hgroup>
        <div class="row">
          <button class="launch" on.click={game.set_sail()}>"Sail again"</button>
          <button on.click={game.draw_new_sea()}>"New sea"</button>
          <form on.submit={challenge_friend()}>
            <NameBox/>
            <button>"Challenge a friend"</button>
          </form>
        </div>
      </header>
      if @uncopied_link is some(link) { <LinkToCopy key={link} link={link}/> }
      <Totals voyage={voyage}/>
      <div class="panels">
        <Plot voyage={voyage} rival={rival} extent={@extent} chosen={edit @chosen}/>
        <Inspector log={voyage.log} extent={@extent} chosen={edit @chosen}/>
        <Gallery log={voyage.log} extent={@extent} chosen={edit @chosen}/>
      </div>
    </div>
    <toasts.ToastList/>
  </article>
}

view LinkToCopy(link: Str) {
  <label>
    "The browser wouldn't copy the link. Copy it from here, and send it to a friend."
    <input readonly autofocus value={link} on.mount={element.select()}/>
  </label>
}

fn largest_raft(log: [Entry]) -> Int {
  size = totals_of(log).largest_raft
  log.find_where(entry => entry.circles.size == size) else panic("a log is never empty")
}

view Totals(voyage: Voyage) {
  live totals = totals_of(voyage.log)

  <dl class="totals">
    <div><dt>"Time at sea"</dt><dd>{words.clock(voyage.ms)}</dd></div>
    <div><dt>"Bubbles sealed"</dt><dd>{@totals.sealed}</dd></div>
    <div><dt>"Popped"</dt><dd>{@totals.popped}</dd></div>
    <div><dt>"Drifted off"</dt><dd>{@totals.adrift}</dd></div>
    <div><dt>"Largest raft"</dt><dd>{@totals.largest_raft}</dd></div>
    <div class="best">
      <dt>
        if game.is_record { "A new best!" } else { "Your best" }
      </dt>
      <dd>{words.kilometers(saved.best_meters)}</dd>
    </div>
  </dl>
}

view Inspector(log: List<Entry>, extent: Extent, edit chosen: Int) {
  live entry = log[@chosen]

  <section class="inspector" aria-label="The chosen raft">
    <div class="picture"><Portrait entry={@entry} extent={extent}/></div>
    <div class="caption">
      <h2>"Raft {@chosen + 1} of {log.size}"</h2>
      <p class="where">{words.whereabouts(@entry)}</p>
      <p class="what">{words.change(@entry)}</p>
      <input
        type="range"
        aria-label="Raft"
        aria-valuetext="Raft {@chosen + 1}. {words.change(@entry)}"
        min="0"
        max={log.size - 1}
        value={edit @chosen}
      />
    </div>
  </section>
}

view Gallery(log: List<Entry>, extent: Extent, edit chosen: Int) {
  <section class="gallery">
    <header>
      <h2>"Every raft along the way"</h2>
      <p class="key">
        <span class="key-new">"sealed"</span>
        <span class="key-popped">"popped"</span>
        <span class="key-adrift">"drifted off"</span>
      </p>
    </header>
    <ol>
      for index, entry in log key index {
        <li>
          // The slider does this for the keyboard, without a hundred stops for Tab.
          <button
            class="plain"
            tabindex="-1"
            aria-label="Raft {index + 1}"
            aria-pressed={index == @chosen}
            on.click={@chosen = index}
          >
            <span class="picture"><Portrait entry={entry} extent={extent}/></span>
            <small>{words.kilometers(entry.meters)}</small>
          </button>
        </li>
      }
    </ol>
  </section>
}
