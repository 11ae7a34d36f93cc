// The parts of the picture that don't race: the banks, the water and the gates.
import ../geometry/point { path_through }
import ../geometry/river { Frame, River }
import ../geometry/scenery
import ../geometry/signs { Sign }

pub view Woods(frame: Frame, river: River) {
  live trees = scenery.trees(frame, river)

  <rect class="ground" width={frame.width} height={frame.height}/>
  <path class="meadow" d={path_through(river.points)} stroke-width={river.width + 90.0}/>
  for i, tree in @trees key i {
    <g class="tree shade-{tree.shade}" transform={tree.transform()}>
      <circle class="shadow" cx="4" cy="5" r="19"/>
      <path d="M0-16A9 9 0 0 1 14-8A9 9 0 0 1 14 8A9 9 0 0 1 0 16A9 9 0 0 1-14 8A9 9 0 0 1-14-8A9 9 0 0 1 0-16"/>
      <circle class="moonlight" cx="-4" cy="-4" r="9"/>
    </g>
  }
}

pub view Rocks(river: River) {
  live rocks = scenery.rocks(river)

  for i, rock in @rocks key i {
    <path
      class="rock shade-{rock.shade}"
      d="M-9-2L-4-7L5-6L9 1L4 7L-6 5Z"
      transform={rock.transform()}
    />
  }
}

pub view Water(river: River) {
  live middle = path_through(river.points)

  <path class="shore" d={@middle} stroke-width={river.width * 1.14}/>
  <path class="shallows" d={@middle} stroke-width={river.width}/>
  for share in [0.86, 0.66, 0.42] key "{share}" {
    <path class="deep" d={@middle} stroke-width={river.width * share}/>
  }
  for i, across in [-0.36, -0.2, -0.07, 0.1, 0.24, 0.38] key i {
    <path
      class="current current-{i % 3}"
      d={path_through(river.line(F64(i), F64(river.points.size - 1), across: across))}
    />
  }
}

pub view Course(river: River, untimed: Set<Int>) {
  <Line river={river} gate={0} label="Start"/>
  for gate in 1..river.legs {
    <Gate river={river} gate={gate} is_timed={not untimed.has(gate)}/>
  }
  <Line river={river} gate={river.legs} label="Finish"/>
}

view Gate(river: River, gate: Int, is_timed: Bool) {
  live bank = signs.bank_for(river, gate)

  <g class="gate" class.untimed={not is_timed} transform={river.at_gate(gate).transform()}>
    <line class="wire" y1={river.width * 0.7 * @bank} y2={river.width * -0.6 * @bank}/>
    <circle class="pole" cy={river.width * -0.42} r="4"/>
    <circle class="pole" cy={river.width * 0.42} r="4"/>
  </g>
  <Board sign={signs.board(river, gate, @bank)} label="{gate}" class.untimed={not is_timed}/>
}

// The checkered line at the start or the finish.
view Line(river: River, gate: Int, label: Str) {
  live reach = river.width / 2.0

  <g class="checkers" transform={river.at_gate(gate).transform()}>
    <line x1="2" x2="2" y1={-@reach} y2={@reach}/>
    <line x1="6" x2="6" y1={4.0 - @reach} y2={@reach}/>
  </g>
  <Board sign={signs.banner(river, gate)} label={label} class="banner"/>
}

view Board(sign: Sign, label: Str, ...g) {
  <g class="board" transform="translate({sign.at.pair()})" ...>
    <rect
      x={sign.width / -2.0}
      y={sign.height / -2.0}
      width={sign.width}
      height={sign.height}
      rx="4"
    />
    <text>{label}</text>
  </g>
}
