// The route of the tour, on a map of the country.
import ../drawing/borders
import ../drawing/map { Frame }
import ../rules/review { Review, Status }
import ../rules/towns

// `pointed_at` is the id of the hearing whose pin stands out.
pub view TourMap(reviews: List<Review>, pointed_at: Int?) {
  live places = reviews.filter_map(review => towns.named(review.hearing.town))
  live frame = map.frame_for(@places)

  <figure class="map">
    <svg viewBox="0 0 {map.width} {map.height}" role="img" aria-label="Map of the tour">
      <polygon class="land" points={@frame.outline(borders.south_africa)}/>
      <polygon class="abroad" points={@frame.outline(borders.lesotho)}/>
      for town in towns.all key town.name {
        dot = @frame.point(town)
        <circle class="town" cx={dot.x} cy={dot.y} r="1.8"/>
      }
      for next in 1..reviews.size {
        <Road frame={@frame} from={reviews[next - 1]} to={reviews[next]}/>
      }
      // Where a town has several hearings, the pin on top is the one that most needs attention.
      for status in Status.all {
        for at, review in reviews key review.hearing.id {
          if review.status() == status {
            <Pin frame={@frame} number={at + 1} review={review} stands_out={false}/>
          }
        }
      }
      for label in @frame.labels(@places) key label.name {
        <text class="name" x={label.at.x} y={label.at.y}>{label.name}</text>
      }
      // It's drawn again on top, since another hearing's pin may be in the same place.
      for at, review in reviews key review.hearing.id {
        if review.hearing.id == pointed_at {
          <Pin frame={@frame} number={at + 1} review={review} stands_out={true}/>
        }
      }
    </svg>
    if @places.size < reviews.size {
      <figcaption>
        "{(reviews.size - @places.size).with_noun("hearing is", "hearings are")} in a town that isn't on this map."
      </figcaption>
    }
  </figure>
}

view Road(frame: Frame, from: Review, to: Review) {
  start = frame.point(towns.named(from.hearing.town) else return)
  end = frame.point(towns.named(to.hearing.town) else return)

  <line
    class="road"
    class.blocked={to.loses_anyone_to(from.hearing)}
    x1={start.x}
    y1={start.y}
    x2={end.x}
    y2={end.y}
  />
}

view Pin(frame: Frame, number: Int, review: Review, stands_out: Bool) {
  at = frame.point(towns.named(review.hearing.town) else return)

  <g class="pin" data-status={review.status()}>
    <circle cx={at.x} cy={at.y} r={if stands_out { 17 } else { 12 }}/>
    <text x={at.x} y={at.y}>"{number}"</text>
  </g>
}
