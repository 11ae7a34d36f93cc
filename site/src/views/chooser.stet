// The controls for who races.
import ../state/shown
import ../state/water

pub view Chooser() {
  // Choosing changes nothing that's saved.
  claim never uses Storage.set

  <div class="chooser">
    <label for="who">"Who races"</label>
    <select id="who" value={water.option.id} on.change={water.choose(value)}>
      for option in water.options {
        if option.who is not :paddler(_, _) { <option value={option.id}>{option.label}</option> }
      }
      <optgroup label="One paddler">
        for option in water.options {
          if option.who is :paddler(_, _) { <option value={option.id}>{option.label}</option> }
        }
      </optgroup>
    </select>
    <div class="segmented" role="group" aria-label="Which runs">
      <button aria-pressed={not water.is_best_only} on.click={water.set_best_only(false)}>
        "All runs"
      </button>
      <button aria-pressed={water.is_best_only} on.click={water.set_best_only(true)}>
        "Best runs"
      </button>
    </div>
    <span class="muted afloat" role="status">
      "{water.race.runs.size} of {shown.race.runs.size.with_noun("run", "runs")} on the water"
    </span>
  </div>
}
