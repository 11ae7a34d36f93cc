// The line above the river, which says what it's showing.
import icons { Icon }
import ../rules/fleet { Boat }
import ../rules/hundredths { show }
import ../state/selection { HeadToHead }
import ../state/shown
import ./paint { Bib }

pub view Caption() {
  <div class="strip">
    if selection.head_to_head is some(pair) {
      <h2 class="verdict"><Verdict pair={pair}/></h2>
      <button class="small" on.click={selection.clear()}>
        <Icon name={icons.x}/>"Back to the river"
      </button>
    } else {
      <h2>{shown.race.title}</h2>
      <span class="muted counts">
        "{shown.race.runs.size.with_noun("run", "runs")} · {shown.race.gates.with_noun("gate", "gates")}"
      </span>
    }
  </div>
}

view Verdict(pair: HeadToHead) {
  match (pair.first.total, pair.second.total) {
    (some(ours), some(theirs)) if ours == theirs => {
      <Named boat={pair.first}/> " and " <Named boat={pair.second}/> " tie on {show(ours)}"
    }
    (some(ours), some(theirs)) if ours < theirs => {
      <Named boat={pair.first}/> " beats " <Named boat={pair.second}/> " by {show(theirs - ours)} s"
    }
    (some(ours), some(theirs)) => {
      <Named boat={pair.second}/> " beats " <Named boat={pair.first}/> " by {show(ours - theirs)} s"
    }
    else => {
      <Named boat={pair.first}/> " and " <Named boat={pair.second}/> ", as far as both were timed"
    }
  }
}

view Named(boat: Boat) { <Bib crew={boat.crew}/> " {boat.name}" }
