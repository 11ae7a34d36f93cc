// The boats, their eddies and the ghost's trail.
import ../geometry/motion
import ../geometry/point { Point, path_through }
import ../geometry/river { River }
import ../rules/fleet { Boat }
import ../rules/hundredths { show_short }
import ../rules/voyage { position_at }
import ../state/playback
import ../state/water
import ./paint { paint_of }

// All the eddies are drawn first, so that none hides a boat that's going past.
pub view Boats(boats: [Boat], lanes: [F64], river: River) {
  for i, boat in boats {
    if position_at(boat.legs, playback.clock) is :in_eddy(leg, elapsed) {
      <g class={paint_of(boat.crew)}>
        <Eddy
          at={motion.eddy_at(river, leg + 1, lanes[i])}
          elapsed={elapsed}
          penalty={boat.legs[leg].eddy}
        />
      </g>
    }
  }
  for i, boat in boats {
    <Kayak boat={boat} river={river} lane={lanes[i]}/>
  }
}

view Kayak(boat: Boat, river: River, lane: F64) {
  live bow = motion.bow(boat, playback.clock, river, lane)
  live is_paddling =
    playback.clock > 0 and position_at(boat.legs, playback.clock) is :paddling(_, _)

  // Adding the lane keeps the paddlers out of step with each other.
  live stroke = if @is_paddling {
    42.0 * (F64(playback.clock) / 32.0 + lane * 20.0).sin()
  } else {
    80.0
  }

  <g class="kayak {paint_of(boat.crew)}" class.ghostly={boat.crew is :ghost}>
    <g class="body" transform={@bow.transform()}>
      if @is_paddling { <path class="wake" d="M-4 0L-78-11L-58 0L-78 11Z"/> }
      <path class="hull" d="M0 0C-14-9-38-9-52 0C-38 9-14 9 0 0Z"/>
      <g transform="translate(-24 0) rotate({@stroke.to_fixed(0)})">
        <path class="shaft" d="M0-17V17"/>
        <path class="blades" d="M0-19V-14M0 14V19"/>
      </g>
    </g>
    <g transform="translate({motion.cockpit(@bow).pair()})">
      match boat.crew {
        :paddler(number) => {
          <circle class="helmet" r="8"/>
          <text class="digits">{number}</text>
        }
        :ghost => {
          <path class="sheet" d="M-8 9V-3A8 8 0 0 1 8-3V9L4 6L0 9L-4 6Z"/>
          <path class="eyes" d="M-3-4V-2M3-4V-2"/>
        }
      }
    </g>
  </g>
}

// The ring round the eddy runs out with the penalty.
view Eddy(at: Point, elapsed: Int, penalty: Int) {
  <g class="eddy" transform="translate({at.pair()})">
    <circle class="pool" r="34"/>
    for arm in 0..4 {
      <path
        class="swirl"
        d="M4 0A14 14 0 0 0-12-16A24 24 0 0 0-28 8"
        transform="rotate({(arm * 90 + elapsed) % 360})"
      />
    }
    <circle
      class="countdown"
      r="34"
      pathLength={penalty}
      stroke-dasharray="{penalty - elapsed} {penalty}"
      transform="rotate(-90)"
    />
    <text class="cost" y="-50">"+{show_short(penalty)} s"</text>
  </g>
}

// The ghost sews a thread down the river, in the color of whoever supplied each section.
pub view Thread(ghost: Boat, river: River) {
  live progress = ghost.progress(playback.clock)

  for i, section in water.ideal.sections key i {
    stitch = water.ideal.stitches[i] else continue
    if @progress <= F64(section.from) { continue }
    <Seam
      river={river}
      from={F64(section.from)}
      to={min(@progress, F64(section.to))}
      boat={water.chosen.runs[stitch.supplier].boat}
    />
  }
}

view Seam(river: River, from: F64, to: F64, boat: Int) {
  live points = river.line(river.step_at(from), river.step_at(to))

  <path class="seam {paint_of(:paddler(boat))}" d={path_through(@points)}/>
}
