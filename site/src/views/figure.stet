import ../drawing/balloons
import ../drawing/scene { Scene, Subject }
import ../rules/callouts { Callouts }
import ../rules/parts { Part }

pub view Figure(number: Int, title: Str, subject: Subject, callouts: Callouts) {
  <figure id="figure-{number}">
    <Drawing subject={subject} callouts={callouts} label="Figure {number}"/>
    <figcaption><b>"Figure {number}"</b>" {title}"</figcaption>
  </figure>
}

// `on.point` is told which part the pointer is on, and the `lit` part is highlighted.
pub view Drawing(
  subject: Subject,
  callouts: Callouts,
  label: Str,
  lit: Part? = none,
  on.point: Part?,
) {
  live laid_out = Scene.of(subject)

  <svg viewBox="0 0 {@laid_out.size.x} {@laid_out.size.y}" role="img" aria-label={label}>
    for at, shape in @laid_out.shapes key at {
      <g
        class="solid {shape.material.name}"
        class.fitted={subject.fitted.has(shape.part) and not subject.loose.is_empty()}
        class.lit={lit == shape.part}
        data-part={shape.part.name}
        on.pointerenter={on.point(shape.part)}
        on.pointerleave={on.point(none)}
      >
        for side, face in shape.faces key side {
          <path class="face-{face.shade.name}" d={face.path}/>
        }
      </g>
    }
    for outline in @laid_out.outlines key outline.part {
      <path class="outline" data-part={outline.part.name} d={outline.path} stroke-dasharray="3 2"/>
    }
    for at, guide in @laid_out.guides key at {
      <line class="guide" x1={guide.from.x} y1={guide.from.y} x2={guide.to.x} y2={guide.to.y}/>
    }
    for balloon in @laid_out.balloons {
      (center, target) = (balloon.center, balloon.target)
      <g
        class="balloon"
        class.lit={lit == balloon.part}
        data-part={balloon.part.name}
        on.pointerenter={on.point(balloon.part)}
        on.pointerleave={on.point(none)}
      >
        <line x1={center.x} y1={center.y} x2={target.x} y2={target.y}/>
        <circle class="tip" cx={target.x} cy={target.y} r="2"/>
        <circle class="ring" cx={center.x} cy={center.y} r={balloons.radius}/>
        <text x={center.x} y={center.y}>{callouts.number(balloon.part)}</text>
      </g>
    }
  </svg>
}
