// A cut along the length of the ladder, in the month and at the water that are in focus.
import extra/zoomable { Zoomable }
import ../geometry/section_layout { Layout, Reach, ground_bottom, width }
import ../rules/hydraulics { Channel }
import ../rules/passage { Obstacle }
import ../rules/wording
import ../state/focus
import ../state/project
import ./gauges { Gauges }
import ./swimmer { Swimmer }
import ./water { Churn, Jet, Water }

pub view Section() {
  live layout = Layout(Channel(project.ladder, project.river), project.flows)
  live reaches = @layout.reaches(focus.climb)

  <div class="frame">
    <Zoomable label="Section">
      <svg
        class="section"
        viewBox="0 0 {width} {ground_bottom + gauges.height}"
        role="img"
        aria-label="The ladder in {focus.month.label}{wording.at_water(focus.water)}. The concept sheet lists its figures."
      >
        <Backdrop reaches={@reaches}/>
        <Water reaches={@reaches}/>
        for i, pool in focus.climb.pools key i {
          <Churn reach={@reaches[i + 1]} churn={pool.churn}/>
        }
        <Ground reaches={@reaches}/>
        <Walls layout={@layout}/>
        for i, opening in focus.climb.openings key i {
          if focus.climb.is_flowing() and opening.drop > 0 and opening.speed > 0 {
            <Jet below={@reaches[i]} above={@reaches[i + 1]} speed={opening.speed}/>
          }
        }
        <Labels reaches={@reaches} font_size={@layout.font_size()}/>
        <Gauges layout={@layout}/>
        if focus.obstacle is some(found) { <Flag x={@layout.x(found.place)} obstacle={found}/> }
        if focus.species is some(fish) {
          <Swimmer
            key="{fish.id} {focus.month.name} {focus.water.name}"
            layout={@layout}
            shape={fish.shape}
          />
        }
      </svg>
    </Zoomable>
  </div>
}

// The sky, the far bank and the channel's far wall.
view Backdrop(reaches: [Reach]) {
  pools = reaches[1..reaches.size - 1]
  coping = pools.map(it => "{it.left.x},{it.left.top} {it.right.x},{it.right.top}").join(" ")

  <rect class="sky" width={width} height={ground_bottom}/>
  <path class="hills" d="M0 95Q110 35 250 72T520 48T800 30T1060 22V290H0Z"/>
  <path class="hills" d="M0 135Q140 88 300 112T640 78T1060 52V290H0Z"/>
  <polygon
    class="far-wall"
    points="{coping} {pools[pools.size - 1].right.x},{ground_bottom} {pools[0].left.x},{ground_bottom}"
  />
}

view Ground(reaches: [Reach]) {
  bed = reaches.map(it => "{it.left.x},{it.left.bed} {it.right.x},{it.right.bed}").join(" ")

  <polygon class="ground" points="{bed} {width},{ground_bottom} 0,{ground_bottom}"/>
  <polyline class="slab" points={bed}/>
  <polyline class="cobbles" points={bed}/>
}

// A wall is solid up to its sill, and seen through its opening above that.
view Walls(layout: Layout) {
  thickness = min(7.0, layout.pool_width / 7.0)

  for i, wall in layout.walls key i {
    sill = layout.y(focus.climb.openings[i].sill)
    <g class="wall" stroke-width={thickness}>
      <line class="open" x1={wall.x} x2={wall.x} y1={wall.top} y2={sill}/>
      <line x1={wall.x} x2={wall.x} y1={sill} y2={wall.bed}/>
    </g>
  }
}

view Labels(reaches: [Reach], font_size: F64) {
  <RiverLabel reach={reaches[0]} name="Downstream" level="{focus.climb.levels.downstream} m"/>
  <RiverLabel
    reach={reaches[reaches.size - 1]}
    name="Upstream"
    level="{focus.climb.levels.upstream} m"
  />
  <text class="note" x={width - 135.0} y={ground_bottom - 5.0}>"Unfolded, and not to scale"</text>
  for i, pool in focus.climb.pools key i {
    reach = reaches[i + 1]
    <text class="pool-number" x={reach.middle()} y={reach.bed() + 19.0} font-size={font_size}>
      "{i + 1}"
    </text>
    if pool.kind == :bend {
      <text class="bend-name" x={reach.middle()} y={reach.right.top - 4.0} font-size={font_size}>
        "Resting bend"
      </text>
    }
  }
}

view RiverLabel(reach: Reach, name: Str, level: Str) {
  <text class="river-name" x={reach.middle()} y={reach.surface - 26.0}>{name}</text>
  <text class="river-level" x={reach.middle()} y={reach.surface - 11.0}>{level}</text>
}

view Flag(x: F64, obstacle: Obstacle) {
  <g class="flag" transform="translate({x} 0)">
    <line y1="20" y2={ground_bottom}/>
    <rect x="-66" y="4" width="132" height="21" rx="10.5"/>
    <text y="19">
      "{wording.place_name(obstacle.place, project.ladder)}: {wording.keyword(obstacle.fault)}"
    </text>
  </g>
}
