import ./views/ground { Ground }
import ./views/scenery { Floor, Stencils, Trees }

view Page() {
  <main>
    <h1>"Under the Right Tree"</h1>
    <p>"Every species here is invented. Never use this page to judge a real mushroom."</p>
    <Stencils/>
    <svg viewBox="800 500 1400 900" role="img" aria-label="The forest">
      <Ground/><Floor/><Trees/>
    </svg>
  </main>
}
