// A designer for a ladder of pools that takes fish around a weir.
import icons { Icon }
import ./state/project
import ./views/workbench { Workbench }

view Page() {
  <div class="app">
    <header class="masthead dark">
      <h1><Icon name={icons.fish}/>"Fish Pass Designer"</h1>
      <input
        class="site-name"
        aria-label="Site name"
        placeholder="Name this site"
        value={project.current.site}
        on.input={project.change(it => it.site = copy value)}
      />
    </header>
    <main><Workbench/></main>
  </div>
}
