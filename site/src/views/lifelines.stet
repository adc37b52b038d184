// Draws the lives on a stone side by side, with every stretch in which a birth or a death could
// lie.
import ../records/timeline { Bar, Lane, timeline_of }
import ../state/desk
import ./colors { color_of }

pub view Lifelines() {
  live layout = timeline_of(desk.persons)

  if @layout is some(layout) {
    <figure class="lifelines" role="img" aria-label="A timeline of the dates that are listed below">
      <figcaption>
        <i class="birth"></i>"possible birth"<i class="death"></i>"possible death"
      </figcaption>
      for lane in layout.lanes { <Lifeline lane={lane}/> }
      <div class="axis">
        for tick in layout.ticks { <span style.left="{tick.left}%">"{tick.year}"</span> }
      </div>
    </figure>
  }
}

view Lifeline(lane: Lane) {
  <span class="name {color_of(lane.person)}">{lane.name}</span>
  <div class="lane {color_of(lane.person)}">
    <Stretch bar={lane.life} class="life" class.open-ended={lane.is_open_ended}/>
    for i, bar in lane.births key i { <Stretch bar={bar} class="birth"/> }
    for i, bar in lane.deaths key i { <Stretch bar={bar} class="death"/> }
  </div>
}

view Stretch(bar: Bar, ...i) {
  <i style.left="{bar.left.round_to(2)}%" style.width="{bar.width.round_to(2)}%" ...></i>
}
