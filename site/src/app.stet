import ./lettering { Lettering }
import ./needlework { Thread }

const title = "And Finally, My Mother"

view Page() {
  <main class="light">
    <header>
      <h1>
        <svg viewBox="-3 -22 262 33" role="img" aria-label={title}>
          <Thread class="wool" d={Lettering(title).path()}/>
        </svg>
      </h1>
    </header>
  </main>
}
