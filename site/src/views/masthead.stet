// The bar across the top, where a sequence is chosen.
import icons { Icon }
import ../plot/wording
import ../rules/samples { Sample }
import ../state/bench
import ./editor
import ./help { Help }

pub view Masthead() {
  <header class="masthead">
    <h1><Icon name={icons.activity}/> "Gradient Waveform Viewer"</h1>
    <select aria-label="Sequence" value={bench.sample} on.change={bench.choose(value)}>
      for sample in Sample.all { <option value={sample.name}>{sample.title}</option> }
      if bench.own is some(own) { <option value="">"Yours: {own.name}"</option> }
    </select>
    <button on.click={editor.open()}><Icon name={icons.clipboard_paste}/> "Paste or edit"</button>
    <p class="about">
      <span>{wording.summary(bench.sequence)}</span>
      if bench.sample is some(sample) { <span class="muted">{sample.story}</span> }
    </p>
    <Help/>
  </header>
}
