// What the page calls the rival, wherever it's named.
import ../rules/rival { Whose }

// In the title's offer, beside the gap, or on the chart's line.
pub type Mention = title | gap | chart

// A <bdi> keeps a friend's name from turning or covering the words around it.
pub view RivalName(whose: Whose, mention: Mention) {
  match (whose, mention) {
    (:own, :gap) => "vs. best"
    (:own, :title | :chart) => "Your previous best"
    (:friend(none), :title) => <bdi>"A friend"</bdi>
    (:friend(none), :gap) => "vs. friend"
    (:friend(none), :chart) => "Your friend"
    (:friend(some(name)), :gap) => { "vs. "<bdi>{name}</bdi> }
    (:friend(some(name)), :title | :chart) => <bdi>{name}</bdi>
  }
}
