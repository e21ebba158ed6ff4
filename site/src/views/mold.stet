// One half of a plaster mold, with gauges of its water and its wear.
import ../rules/molds { Mold, blurred_at, soft_at, wet_at }
import ./pot { Part, centered }

const block = "M-36 -42H36L42 -36V36L36 42H-36L-42 36V-36Z"

// `day` restarts the pouring animation.
pub view MoldPicture(mold: Mold, is_racked: Bool = false, day: Int = 0) {
  <svg class="picture" viewBox="-50 -52 100 102" aria-hidden="true">
    if is_racked { <Rack/> }
    <path d={block} transform="translate(2 2)" fill="#b9ad9a"/>
    <path d={block} fill="#fdfbf6"/>
    <path
      class="water"
      d={block}
      style.clip-path="inset({100 - mold.water * 100 / wet_at}% 0 0 0)"
    />
    <path d={block} fill="none" stroke="#a89b87"/>
    <g class="hollow" fill="currentColor">
      <path d="M-9 -42H9L2.5 -34V-29H-2.5V-34Z"/>
      for corner in 0..4 {
        <circle cx="33" cy="33" r="2.6" transform="rotate({corner * 90})" opacity="0.6"/>
      }
      <g transform={centered(mold.shape, 62.0)}>
        <Part shape={mold.shape} grade={mold.grade()}/>
        if mold.cast_today > 0 {
          <use key={day} class="slip" href="#outline-{mold.shape.name}"/>
        }
      </g>
    </g>
    if mold.cast_today > 0 { <path key={day} class="stream" d="M0 -54V-8"/> }
  </svg>
}

view Rack() {
  <g class="rack">
    <rect x="-48" y="-49" width="96" height="98" fill="#f8bd62"/>
    <path d="M-47.5 50V-52M47.5 50V-52M-50 -48H50M-50 47H50" stroke="#8a4b21" stroke-width="4.5"/>
  </g>
}

pub view Gauges(mold: Mold) {
  <span class="gauges">
    <svg viewBox="0 0 60 11" aria-hidden="true">
      for drop in 0..wet_at {
        <path
          class="drop"
          class.full={drop < mold.water}
          d="M{drop * 10 + 5} 0l3 5a3.6 3.6 0 1 1 -6 0Z"
        />
      }
    </svg>
    <span class="is-{mold.dampness().name}">{mold.dampness().name}</span>
    <svg class="is-{mold.grade().name}" viewBox="0 0 {blurred_at} 8" aria-hidden="true">
      <rect width={blurred_at} height="8" rx="3" fill="#ddd0ba"/>
      <rect
        class="detail-left"
        width={max(0, blurred_at - mold.wear)}
        height="8"
        rx="3"
        fill="currentColor"
      />
      <path d="M{blurred_at - soft_at} 0v8" stroke="#f5eddf" stroke-width="2"/>
    </svg>
    <span class="is-{mold.grade().name}">{mold.grade().name}</span>
  </span>
}
