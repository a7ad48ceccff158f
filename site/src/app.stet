import ./rules/samples { Sample }
import ./state/bench
import ./views/stage { Stage }

view Page() {
  <div class="app">
    <header class="masthead">
      <h1>"Gradient Waveform Viewer"</h1>
      <select aria-label="Sequence" value={bench.sample} on.change={bench.open_sample(value)}>
        for sample in Sample.all { <option value={sample.name}>{sample.title}</option> }
      </select>
    </header>
    <main><section class="scope dark" aria-label="Waveforms"><Stage/></section></main>
  </div>
}
