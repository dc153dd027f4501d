// The card for the bird that the viewer is following, with its breath as a bar.
import ./rules/diver { full_lungs }
import ./viewer/portrait { Portrait }

pub view Card(bird: Portrait) {
  <section class="portrait panel" aria-label="The bird you are following">
    <h2>{bird.name}</h2>
    <p>{bird.doing}</p>
    <p class="hint">{bird.plan}</p>
    if bird.chick is some(news) { <p class="chick">{news}</p> }
    <div class="breath" aria-hidden="true">
      for share in bird.shares {
        <span class={share.class} style.width="{F64(share.air) / F64(full_lungs) * 100.0}%"></span>
      }
    </div>
    <ul class="key">
      for share in bird.shares {
        <li class={share.class}>"{share.label} " <b>{share.air.with_commas()}</b></li>
      }
    </ul>
  </section>
}
