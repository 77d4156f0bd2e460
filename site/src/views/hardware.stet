// The list of what's in the bag.
import ../rules/callouts { Callouts }
import ../rules/fasteners { Fastener }
import ../rules/options { Build }

pub view BagList(build: Build, callouts: Callouts) {
  <ul class="bag">
    for fastener in callouts.fasteners {
      count = fastener.packed(build)
      <li>
        <p>
          <span class="letter">{callouts.letter(fastener)}</span>" "
          <b>"{count}"</b>
          " {fastener.noun(count)}"
        </p>
        <Outline fastener={fastener}/>
      </li>
    }
  </ul>
}

// A unit here is a millimeter, so a reader can lay a screw on the printed page to tell which it is.
view Outline(fastener: Fastener) {
  (thickness, length) = (fastener.diameter, fastener.length)
  half = thickness / 2.0
  (width, height) = (max(length, thickness) + thickness + 2.0, 2.0 * thickness + 2.0)

  <svg
    viewBox="{-thickness - 1.0} {-height / 2.0} {width} {height}"
    style.width="{width}mm"
    aria-hidden="true"
  >
    match fastener.form {
      :nut => <path d="M1 0L.5 .87H-.5L-1 0L-.5 -.87H.5Z" transform="scale({thickness * 0.94})"/>
      :washer => <circle r={thickness}/>
      :pin => <circle cx={-half} r={half + 0.6} class="hole"/>
      :machine_screw => <path d="M0 -.9Q-.75 -.9 -.75 0T0 .9Z" transform="scale({thickness})"/>
      :wood_screw => <path d="M0 -1L.6 -.5V.5L0 1Z" transform="scale({thickness})"/>
      :bolt | :coach_screw => <path
        d="M0 -.9H-.66V.9H0ZM0 -.4H-.66M0 .4H-.66"
        transform="scale({thickness})"
      />
    }
    match fastener.form {
      :nut | :washer => <circle r={half} class="hole"/>
      :pin => <rect y={-half} width={length} height={thickness} rx="1.5"/>
      :bolt | :machine_screw => {
        <rect y={-half} width={length} height={thickness}/>
        <path d={thread(max(length - 24.0, 1.0), length, half)}/>
      }
      :wood_screw | :coach_screw => {
        <path d="M0 {-half}H{length - thickness}L{length} 0L{length - thickness} {half}H0Z"/>
        <path d={thread(length * 0.3, length - thickness, half + 0.5)}/>
      }
    }
  </svg>
}

const thread_pitch = 1.5

fn thread(from: F64, to: F64, reach: F64) -> Text {
  turns = ((to - from) / thread_pitch).to_int_clamped(0, 100)
  List
    .filled_by(turns, turn => "M{from + F64(turn) * thread_pitch} {-reach}l.8 {2.0 * reach}")
    .join("")
}
