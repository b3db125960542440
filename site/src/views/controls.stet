// The choices that make up a ladder.
import ../rules/ladder { OpeningKind, PoolCount, max_pools }
import ../rules/river { Month }
import ../rules/units { Meters }
import ../rules/wording
import ../state/project { Control }

pub view Controls() {
  <PoolControls/>
  <OpeningControls/>
  <label>
    "Design month"
    <select
      aria-label="Design month"
      value={project.ladder.design_month}
      on.change={project.change(it => it.ladder.design_month = value)}
    >
      for month in Month.all { <option value={month.name}>{month.label}</option> }
    </select>
    <small>
      "The bed is set for equal drops, and the depth above, at this month's usual water."
    </small>
  </label>
  <Warnings/>
}

pub view Warnings() {
  for warning in wording.warnings(project.ladder, project.flows) {
    <p class="alert warning" role="alert">{warning}</p>
  }
}

// A drag may pass a count that's too small for the bends, so each move starts from where it began.
fn slide_pool_count(count: PoolCount) {
  pools = copy project.before_adjusting(:pool_count).ladder.pools
  project.adjust(:pool_count, it => {
    it.ladder.pools = copy pools
    it.ladder.set_pool_count(count)
  })
}

view PoolControls() {
  built = project.ladder

  <fieldset>
    <legend>"Pools"</legend>
    <Slider
      control={:pool_count}
      label="Pool count"
      shown="{built.pools.size}"
      amount={built.pools.size}
      least={1}
      most={max_pools}
      on.slide={slide_pool_count(value)}
    />
    <Slider
      control={:bend_count}
      label="Resting bends"
      shown="{built.bend_count()}"
      amount={built.bend_count()}
      least={0}
      most={built.pools.size}
      on.slide={project.adjust(:bend_count, it => it.ladder.set_bend_count(value))}
    />
    <Length
      control={:pool_length}
      label="Pool length"
      amount={built.pool_length}
      least={1}
      most={6}
      on.slide={project.adjust(:pool_length, it => it.ladder.pool_length = value)}
    />
    <Length
      control={:pool_width}
      label="Pool width"
      amount={built.pool_width}
      least={0.8}
      most={4}
      on.slide={project.adjust(:pool_width, it => it.ladder.pool_width = value)}
    />
    <Length
      control={:pool_depth}
      label="Pool depth"
      amount={built.pool_depth}
      least={0.4}
      most={2.5}
      on.slide={project.adjust(:pool_depth, it => it.ladder.pool_depth = value)}
    />
  </fieldset>
}

view OpeningControls() {
  built = project.ladder

  <fieldset>
    <legend>"Openings"</legend>
    <div class="kinds">
      for kind in OpeningKind.all {
        <button
          aria-pressed={built.opening == kind}
          on.click={project.change(it => it.ladder.opening = kind)}
        >
          <svg viewBox="0 0 28 20" aria-hidden="true">
            <rect class="wet" y="7" width="28" height="13"/>
            <path
              d={
                if kind == :slot { "M0 0h16v20H0zM21 0h7v20h-7z" } else { "M0 0h9v13h10V0h9v20H0z" }
              }
            />
          </svg>
          {kind.plural}
        </button>
      }
    </div>
    <Length
      control={:opening_width}
      label="Opening width"
      amount={built.opening_width}
      least={0.1}
      most={0.8}
      on.slide={project.adjust(:opening_width, it => it.ladder.opening_width = value)}
    />
    if built.opening == :notch {
      <Length
        control={:notch_sill}
        label="Sill height"
        amount={built.notch_sill}
        least={0.1}
        most={1.5}
        on.slide={project.adjust(:notch_sill, it => it.ladder.notch_sill = value)}
      />
    }
  </fieldset>
}

// The slider counts in centimeters.
view Length(
  control: Control,
  label: Str,
  amount: Meters,
  least: Meters,
  most: Meters,
  on.slide: Meters,
) {
  <Slider
    control={control}
    label={label}
    shown="{amount} m"
    amount={amount.units}
    least={least.units}
    most={most.units}
    step={5}
    on.slide={on.slide(Meters.units(value))}
  />
}

view Slider(
  control: Control,
  label: Str,
  shown: Str,
  amount: Int,
  least: Int,
  most: Int,
  step: Int = 1,
  on.slide: Int,
) {
  <label class="slider">
    <span>{label}</span>
    <b>{shown}</b>
    <input
      type="range"
      aria-label={label}
      aria-valuetext={shown}
      min={least}
      max={most}
      step={step}
      value={amount}
      on.input={on.slide(value)}
      on.change={project.finish_adjusting(control)}
      on.pointerup={project.finish_adjusting(control)}
      on.pointercancel={project.finish_adjusting(control)}
    />
  </label>
}
