// The choices that make up a ladder.
import ../rules/ladder { Dimension, OpeningKind, max_pools, size_step }
import ../rules/river { Month }
import ../rules/units { Meters }
import ../rules/wording
import ../state/project { Setting }

pub view Controls() {
  <PoolControls/>
  <OpeningControls/>
  <label>
    "Design month"
    <select
      aria-label="Design month"
      value={project.ladder.design_month}
      on.change={project.change(it => it.ladder.design_month = value)}
    >
      for month in Month.all { <option value={month.name}>{month.label}</option> }
    </select>
    <small>
      "The bed is set for equal drops, and the depth above, at this month's usual water."
    </small>
  </label>
  <Warnings/>
}

pub view Warnings() {
  for warning in wording.warnings(project.ladder, project.flows) {
    <p class="alert warning" role="alert">{warning}</p>
  }
}

view PoolControls() {
  built = project.ladder

  <fieldset>
    <legend>"Pools"</legend>
    <Slider
      setting={:pool_count}
      label="Pool count"
      shown="{built.pools.size}"
      amount={built.pools.size}
      least={1}
      most={max_pools}
    />
    <Slider
      setting={:bend_count}
      label="Resting bends"
      shown="{built.bend_count()}"
      amount={built.bend_count()}
      least={0}
      most={built.pools.size}
    />
    <SizeSlider dimension={:pool_length}/>
    <SizeSlider dimension={:pool_width}/>
    <SizeSlider dimension={:pool_depth}/>
  </fieldset>
}

view OpeningControls() {
  built = project.ladder

  <fieldset>
    <legend>"Openings"</legend>
    <div class="kinds">
      for kind in OpeningKind.all {
        <button
          aria-pressed={built.opening == kind}
          on.click={project.change(it => it.ladder.opening = kind)}
        >
          <svg viewBox="0 0 28 20" aria-hidden="true">
            <rect class="wet" y="7" width="28" height="13"/>
            <path
              d={
                if kind == :slot { "M0 0h16v20H0zM21 0h7v20h-7z" } else { "M0 0h9v13h10V0h9v20H0z" }
              }
            />
          </svg>
          {kind.plural}
        </button>
      }
    </div>
    <SizeSlider dimension={:opening_width}/>
    if built.opening == :notch {
      <SizeSlider dimension={:notch_sill}/>
    }
  </fieldset>
}

// The slider counts in centimeters.
view SizeSlider(dimension: Dimension) {
  size = project.ladder.size_of(dimension)

  <Slider
    setting={:size(dimension)}
    label={dimension.label}
    shown="{size} m"
    amount={size.units}
    least={dimension.least.units}
    most={dimension.most.units}
    step={size_step.units}
  />
}

view Slider(
  setting: Setting,
  label: Str,
  shown: Str,
  amount: Int,
  least: Int,
  most: Int,
  step: Int = 1,
) {
  <label class="slider">
    <span>{label}</span>
    <b>{shown}</b>
    <input
      type="range"
      aria-label={label}
      aria-valuetext={shown}
      min={least}
      max={most}
      step={step}
      value={amount}
      on.input={slide(setting, value)}
      on.change={let_go(setting)}
      on.pointerup={let_go(setting)}
      on.pointercancel={let_go(setting)}
    />
  </label>
}

fn slide(setting: Setting, amount: Int) {
  first_pools = copy project.before_adjusting(:slider(setting)).ladder.pools
  project.adjust(:slider(setting), it => match setting {
    :pool_count => {
      // A drag may pass a count that's too small for the bends, so each move starts afresh.
      it.ladder.pools = copy first_pools
      it.ladder.set_pool_count(amount)
    }
    :bend_count => it.ladder.set_bend_count(amount)
    :size(dimension) => it.ladder.resize(dimension, Meters.units(amount))
  })
}

fn let_go(setting: Setting) { project.finish_adjusting(:slider(setting)) }
