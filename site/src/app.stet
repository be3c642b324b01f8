// The page: the reef's canvas, and the panels that lie over it.
import browser
import ./reef

view Page() {
  <main class="dark">
    <canvas
      role="img"
      aria-label="A coral lagoon, where fish queue at the stations of cleaner wrasses."
      on.mount={reef.show_on(element)}
    ></canvas>
    if reef.has_gpu == false {
      <p class="alert no-gpu">"This page needs a browser that has WebGPU."</p>
    }
  </main>
}
