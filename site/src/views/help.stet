// What the plots mean, and how to move round them.
import icons { Icon }
import widgets/dialog
import widgets/shortcuts
import ./commands

pub view Help() {
  var is_open = false

  <button class="ghost icon" aria-label="Help" data-tip="Help" on.click={@is_open = true}>
    <Icon name={icons.info}/>
  </button>
  if @is_open {
    <dialog.Sheet side={:right} aria-label="How to read this" on.close={@is_open = false}>
      <div class="stack">
        <div class="row">
          <h2>"How to read this"</h2>
          <button class="end" on.click={@is_open = false}>"Close"</button>
        </div>
        <p>
          <b>"Coils. "</b>
          "A sequence is written along the image's read, phase and slice axes. The tilt shares those among the X, Y and Z coils, and it's the coils that are plotted and checked."
        </p>
        <p>
          <b>"Limits. "</b>
          "Dashed lines across a plot are limits, and red stripes are where a coil is over one. The limits that the page starts with are made up, so enter your own."
        </p>
        <p>
          <b>"Heating "</b>
          "is the root mean square of the strength, over the window that ends at each moment. The coils are at rest before the sequence starts."
        </p>
        <p>
          <b>"Cursors. "</b>
          "Click the plots to place one, and drag it to move it. It snaps to a nearby corner unless you hold Alt. The figures over each plot are read under the pointer, or else at the newest cursor in view."
        </p>
        <p>
          <b>"Area unit. "</b>
          "The Areas table and the Running area plot are in mT/m·ms, or in cycles/m, which is a distance in k-space. 1 mT/m·ms is 42.577478 cycles/m, as for hydrogen."
        </p>
        <shortcuts.Sheet commands={commands.all}/>
      </div>
    </dialog.Sheet>
  }
}
