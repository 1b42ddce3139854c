// Colored paper, which falls once over the whole window and takes no clicks.
import shading { random }

const pieces = 90

pub view Confetti() {
  <div class="confetti" aria-hidden="true">
    for k in 0..pieces {
      <i
        style.left="{random(k) * 100}%"
        style.animation-delay="{random(k + pieces) * 3}s"
        style.background-color="hsl({k * 47 % 360} 90% 65%)"
      ></i>
    }
  </div>
}
